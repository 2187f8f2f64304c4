// The bytes of a save: a line that says what it is, the progress, and a checksum of both.
import bytes
import crc
import ./progress { Progress }

const first_line = "Tea by Sandglass progress\n"
const checksum_size = 4

pub table Refusal | why: Str {
  empty           | "it's empty"
  not_a_save      | "it isn't a save of this game"
  damaged         | "it's cut short or damaged"
  impossible      | "it holds moves or a time that no play could reach"
}

pub fn encode(saved: Progress) -> List<u8> {
  var contents = concat([first_line, bytes.encode(saved)])
  contents.put_be32(crc.crc32(0, contents))
  contents
}

// This only reads the bytes. It doesn't check that the transcripts are possible.
pub fn decode(contents: [u8]) -> Progress {
  if contents.is_empty() { fail Refusal.empty }
  if not first_line.bytes.starts_with(contents.first_items(first_line.size)) {
    fail Refusal.not_a_save
  }

  end = contents.size - checksum_size
  if end < first_line.size or contents.be32(end) != crc.crc32(0, contents[..end]) {
    fail Refusal.damaged
  }

  bytes.try_decode<Progress>(contents[first_line.size..end]) else fail Refusal.damaged
}

pub proof fn reads_back(saved: Progress) { claim decode(encode(saved)) == saved }
