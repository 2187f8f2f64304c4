// Saves what the player does, in a task beside the view.
import cores
import io
import tasks
import ./app { App, Command, Effect }
import ./ledger { Unsaved }
import ./save_file { SaveFile }
import ./save_format { Refusal }

// A save has failed if the disk or another window holds it up for this long.
const time_to_save = 10s

// The changes of a held key are saved together, and still well within a second.
const time_between_saves = 200ms

const noted = tasks.Notify.new()

// This is woken after each try at saving, which may have raised the warning or cleared it.
pub const tried = tasks.Notify.new()

pub shared port Autosave = Status {
  hurry,
  is_hurried,
  mark_saved,
  mark_failed,
  is_failing,
  failure,
}

default Autosave = Status {}

// How saving is going.
pub type Status {
  // Why the last try at saving failed, if it did.
  failure: Text? = none,
  // Ctrl-Z is waiting for everything to be saved, or for a try at that to fail.
  is_hurried: Bool = false,
}

fn Status.hurry(edit self) { @is_hurried = true }

fn Status.is_hurried(self) -> Bool { @is_hurried }

fn Status.mark_saved(edit self, is_all_saved: Bool) {
  @failure = none
  if is_all_saved { @is_hurried = false }
}

fn Status.mark_failed(edit self, take why: Text) { (@failure, @is_hurried) = (why, false) }

fn Status.is_failing(self) -> Bool { @failure is not none }

fn Status.failure(self) -> Text? { @failure }

// Returns none if the failure has left nothing unsaved, or there's been none.
pub fn why_unsaved() -> Text? {
  if Unsaved.is_all_saved() { none } else { Autosave.failure() }
}

// Has the sitting obey a command, and notes whatever that leaves to be saved.
pub fn obey(edit sitting: App, command: Command) -> Effect {
  (earlier_try, was_helped) = (sitting.game.try_number, sitting.game.is_helped)
  effect = sitting.obey(command)
  round = sitting.round_index
  match effect {
    :nothing => return effect
    :went_to_round => Unsaved.note_visit(round, Clock.now())
    :helped => Unsaved.note_hint(round, sitting.game.try_number)
    :moved | :rewound => {
      Unsaved.note_change(round, sitting.game, Clock.now())

      // Undoing a restart ends the try that it began.
      if was_helped and sitting.game.try_number < earlier_try {
        Unsaved.note_undone_help(round, earlier_try)
      }
    }
  }

  noted.wake_all()
  effect
}

// Runs `play`, and saves its changes as they come and once more when it ends.
pub fn during<R>(place: SaveFile?, play: fn() -> R) -> R {
  file = place else {
    Autosave.mark_failed("there's nowhere to save it, so set HOME or use --save FILE")
    return play()
  }

  ending = tasks.cancel_when(play, () => save_each_change(file))
  save(file)
  ending
}

// Waits until everything is saved, or a try at that has failed. Returns false if it's canceled.
//
// The task that saves does the work, so none of its saves is left half done, holding the lock.
pub fn save_now() -> Bool {
  if not Unsaved.is_all_saved() { Autosave.hurry() }
  noted.wake_all()
  tried.wait_until(forever, () => not Autosave.is_hurried())
}

// A save that fails is tried again at the next change, or at Ctrl-Z.
fn save_each_change(file: SaveFile) {
  var seen = 0
  while noted.wait_until(forever, () => Unsaved.note_count() > seen or Autosave.is_hurried()) {
    seen = Unsaved.note_count()
    save(file)
    tried.wake_all()
    _ = noted.wait_until(time_between_saves, () => Autosave.is_hurried())
    if tasks.is_canceled() { return }
  }
}

fn save(file: SaveFile) {
  work = Unsaved.begin_save() else return

  // A signal doesn't stop the save, and a disk that hangs doesn't stop the game.
  written = tasks.uncanceled(time_to_save, () => {
    cores.without_blocking(() => file.add(work))
  }) catch e {
    return Autosave.mark_failed(match e {
      io.Error(error) => error.unquoted()
      Refusal(refusal) => file.refusal(refusal.why)
      cores.Interrupted(_) => "{file.path.display()}: it took over {time_to_save} to write"
    })
  }

  Unsaved.finish_save(written)
  Autosave.mark_saved(Unsaved.is_all_saved())
}
