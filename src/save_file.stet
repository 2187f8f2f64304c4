// Reads and writes the save, which other windows may be using too.
import cli
import io
import settings
import ./app { App }
import ./merge { Work, merged }
import ./progress { Progress }
import ./rounds { rounds }
import ./save_format { Refusal }

// The folder is given if it's the game's own, to be made when it's needed.
pub data SaveFile { path: Path, folder: Path? = none }

// Returns none if there's nowhere to save.
pub fn find(chosen: cli.File?) -> SaveFile? {
  if chosen is some(file) { return SaveFile { path: file.path() } }
  folder = settings.path("XDG_STATE_HOME/tea-by-sandglass")
    else try settings.path("HOME/.local/state/tea-by-sandglass")
  SaveFile { path: "{folder}/progress", folder }
}

// Returns the sitting as it was left, and the progress that it came from.
pub fn SaveFile.load(self) -> (App, Progress) {
  found = io.stat(@path) else return (App.new(), Progress {})

  // Reading a pipe or a device might never end.
  if found.kind is not :file { fail Refusal.not_a_save }

  saved = save_format.decode(io.read(@path))
  (App.resumed(saved) else fail Refusal.impossible, saved)
}

pub fn SaveFile.refusal(self, why: Str) -> Text {
  "can't use the save {@path.display()}: {why}. Moving it away starts a new game."
}

// Adds a window's work to the save, and returns all that it then holds.
pub fn SaveFile.add(self, work: Work) -> Progress {
  if @folder is some(folder) and not io.exists(@path) { io.make_folders(folder) }

  var written = Progress {}
  io.update(@path, contents => {
    found = if contents is some(saved) { save_format.decode(saved) } else { Progress {} }
    refuse_if_impossible(found, work.known)

    // The date is read in this window's turn, so that no other's change seems to be in the future.
    written = merged(found, work, Clock.now())
    save_format.encode(written)
  })

  written
}

// Fails if the game would refuse to start on what was found, so that it's never overwritten.
fn refuse_if_impossible(found: Progress, known: Progress) {
  for index, entry in found.entries {
    // A long round isn't checked again at every save.
    if known.entries.get(index)?.transcript == entry.transcript { continue }
    if not entry.transcript.is_possible(rounds[index].kitchen()) { fail Refusal.impossible }
  }
}
