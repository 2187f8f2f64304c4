import ./progress { Entry }
import ./transcript { Transcript }

fn sample() -> List<u8> {
  transcript = Transcript { actions: [:make(:flip(0)), :restart] }
  encode(Progress { entries: Map.of_pairs([(3, Entry { transcript, at: Moment.epoch() })]) })
}

test "any progress reads back" (saved: Progress) { expect decode(encode(saved)) == saved }

test "an empty file and a shopping list are refused" {
  expect decode([]) fails Refusal.empty
  expect decode("milk\neggs\ntea\n") fails Refusal.not_a_save
}

test "a save is refused if it's cut anywhere, or has grown" {
  whole = sample()
  for size in 1..whole.size { expect decode(whole[..size]) fails Refusal.damaged }
  expect decode(whole + [0]) fails Refusal.damaged
}

test "a save is refused if any bit has changed" {
  for at in 0..sample().size {
    for bit in 0..8 {
      var changed = sample()
      changed[at] ^= u8(1 << bit)
      if at < first_line.size {
        expect decode(changed) fails Refusal.not_a_save
      } else {
        expect decode(changed) fails Refusal.damaged
      }
    }
  }
}
