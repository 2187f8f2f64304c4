// Keeps track of this window's changes until they're saved.
import cores
import io
import tasks
import ./game { Game }
import ./progress { Entry, Progress, Visit }
import ./rounds { RoundIndex }
import ./save_file { SaveFile }
import ./save_format { Refusal }
import ./transcript

// A save has failed if the disk or another window holds it up for this long.
const time_to_save = 10s

pub shared port Autosave = Ledger { note, unsaved, mark_saved }

// A view that's run with no save, as in a test, just collects its changes.
default Autosave = Ledger.new(Progress {})

// A game shares its past, so keeping one here takes constant time, however long it's been played.
data Change { game: Game, at: Moment, number: Size }

pub type Ledger {
  // What the save held when this window last read or wrote it.
  known: Progress,
  // Every change is also a visit to its round, so this is none just when everything is saved.
  visit: Visit? = none,
  changes: Map<RoundIndex, Change> = Map(),
  // Changes are numbered, to tell which of them came while a save was being written.
  last_number: Size = 0,
}

data Unsaved { changes: Progress, known: Progress, last_number: Size }

pub fn Ledger.new(known: Progress) -> Ledger { Ledger { known } }

// Notes that the player went to a round, or changed it into this game.
//
// Even if the date is set back, neither is dated before one that this window knows it follows.
fn Ledger.note(edit self, round: RoundIndex, changed: Game?, now: Moment) {
  @last_number += 1
  @visit = Visit { round, at: max(now, (@visit else @known.visit).at) }
  if changed is some(played) {
    previous = @changes.get(round)?.at else @known.entries.get(round)?.changed_at else now
    @changes[round] = Change { game: played, at: max(now, previous), number: @last_number }
  }
}

fn Ledger.unsaved(self) -> Unsaved? {
  var changes = Progress { visit: try @visit }
  for round, change in @changes {
    changes.entries[round] = Entry { transcript: transcript.of(change.game), changed_at: change.at }
  }

  Unsaved { changes, known: @known, last_number: @last_number }
}

fn Ledger.mark_saved(edit self, number: Size, take written: Progress) {
  @known = written
  @changes.retain((_, change) => change.number > number)
  if number == @last_number { @visit = none }
}

// Saves whatever is unsaved. If that fails, it returns why.
pub fn save(place: SaveFile?) -> Text? {
  unsaved = try Autosave.unsaved()
  file = place else return "there's nowhere to save it, so set HOME or use --save FILE"

  // A signal doesn't stop the save, and a disk that hangs doesn't stop the game.
  written = tasks.uncanceled(time_to_save, () => {
    cores.without_blocking(() => file.add(unsaved.changes, unsaved.known))
  }) catch e {
    return match e {
      io.Error(error) => error.unquoted()
      Refusal(refusal) => file.refusal(refusal.why)
      cores.Interrupted(_) => "{file.path.display()}: it took over {time_to_save} to write"
    }
  }

  Autosave.mark_saved(unsaved.last_number, written)
  none
}
