// Keeps track of this window's changes, and saves them in a task beside the view.
import cores
import io
import screen_io { ScreenIo }
import tasks
import ./game { Game }
import ./lineage { Lineage, WindowId }
import ./merge { Hints, Tries }
import ./progress { Entry, Progress, Visit }
import ./rounds { RoundIndex }
import ./save_file { SaveFile }
import ./save_format { Refusal }
import ./stamp { Stamp }
import ./transcript

// A save has failed if the disk or another window holds it up for this long.
const time_to_save = 10s

// The changes of a held key are saved together, and still well within a second.
const time_between_saves = 200ms

const noted = tasks.Notify.new()

// This is woken after each try at saving, which may have raised the warning or cleared it.
pub const tried = tasks.Notify.new()

pub shared port Autosave = Ledger {
  note,
  note_hint,
  change_count,
  hurry,
  is_hurried,
  unsaved,
  mark_saved,
  mark_failed,
  is_failing,
  why_unsaved,
}

// A view that's run with no save, as in a test, just collects its changes.
default Autosave = Ledger.new(0, Progress {})

// A game shares its past, so keeping one here takes constant time, however long it's been played.
data Change { game: Game, stamp: Stamp, number: Size }

data NotedVisit { visit: Visit, number: Size }

data Try { round: RoundIndex, try_number: Size }

pub type Ledger {
  window: WindowId,
  // What the save held when this window last read or wrote it.
  known: Progress,
  // Every change sets this, and no hint does.
  visit: NotedVisit? = none,
  changes: Map<RoundIndex, Change> = Map(),
  // The tries that are helped in this window. The save may have others.
  helped: Set<Try>,
  // The tries that a hint has helped since the last save, and the helped ones that undo has ended.
  hints: Map<Try, Size> = Map(),
  undone: Map<Try, Size> = Map(),
  // Those and the changes are numbered, to tell which came while a save was being written.
  last_number: Size = 0,
  // Why the last try at saving failed, if it did.
  failure: Text? = none,
  // Ctrl-Z is waiting for everything to be saved, or for a try at that to fail.
  is_hurried: Bool = false,
}

// There are no changes if the window has only given hints.
pub data Unsaved { changes: Progress?, hints: Hints, known: Progress, last_number: Size }

pub fn Ledger.new(window: WindowId, known: Progress) -> Ledger {
  var helped = Set<Try>()
  for round, entry in known.entries {
    for try_number in entry.transcript.helped_tries() { helped.add(Try { round, try_number }) }
  }

  Ledger { window, known, helped }
}

// Notes that the player went to a round, or changed it into this game.
//
// Even if the date is set back, each replaces what this window has seen in the save.
fn Ledger.note(edit self, round: RoundIndex, changed: Game?, now: Moment) {
  @last_number += 1
  key = lineage.of(@window, @last_number)
  visit = Visit(round, Stamp { at: now, lineage: key.joined(@known.visit.lineage) })
  @visit = NotedVisit { visit, number: @last_number }
  if changed is some(played) {
    seen = @known.entries.get(round)?.lineage else Lineage {}
    stamp = Stamp { at: now, lineage: key.joined(seen) }
    @changes[round] = Change { game: played, stamp, number: @last_number }

    // A change ends at most one try, by undoing its restart.
    ended = Try { round, try_number: played.try_number + 1 }
    if @helped.has(ended) {
      @helped.swap_remove(ended)
      _ = @hints.swap_remove(ended)
      @undone[ended] = @last_number
    }
  }

  noted.wake_all()
}

// Notes that a hint made a try helped. That's no visit.
fn Ledger.note_hint(edit self, round: RoundIndex, try_number: Size) {
  @last_number += 1
  @helped.add(Try { round, try_number })
  @hints[Try { round, try_number }] = @last_number
  noted.wake_all()
}

fn Ledger.change_count(self) -> Size { @last_number }

fn Ledger.is_all_saved(self) -> Bool { @visit is none and @hints.is_empty() }

fn Ledger.hurry(edit self) {
  @is_hurried = not @is_all_saved()
  noted.wake_all()
}

fn Ledger.is_hurried(self) -> Bool { @is_hurried }

fn Ledger.unsaved_changes(self) -> Progress? {
  var changes = Progress { visit: (try @visit).visit }
  for round, change in @changes {
    changes.entries[round] = Entry(transcript.of(change.game), change.stamp)
  }

  changes
}

fn Ledger.unsaved(self) -> Unsaved? {
  if @is_all_saved() { return none }
  source = lineage.of(@window, @last_number)
  hints = Hints { given: by_round(@hints), undone: by_round(@undone), source }
  Unsaved { changes: @unsaved_changes(), hints, known: @known, last_number: @last_number }
}

fn by_round(noted_tries: Map<Try, Size>) -> Tries {
  var tries: Tries = Map()
  for at, _ in noted_tries { tries.get_or_insert(at.round, Set()).add(at.try_number) }
  tries
}

fn Ledger.mark_saved(edit self, number: Size, take written: Progress) {
  (@known, @failure) = (written, none)
  @changes.retain((_, change) => change.number > number)
  @hints.retain((_, noted_as) => noted_as > number)
  @undone.retain((_, noted_as) => noted_as > number)
  if @visit is some(last) and last.number <= number { @visit = none }
  if @is_all_saved() { @is_hurried = false }
}

fn Ledger.mark_failed(edit self, take why: Text) { (@failure, @is_hurried) = (why, false) }

fn Ledger.is_failing(self) -> Bool { @failure is not none }

// Returns none if the failure has left nothing unsaved, or there's been none.
fn Ledger.why_unsaved(self) -> Text? {
  if @is_all_saved() { none } else { @failure }
}

// Runs `play`, and saves its changes as they come and once more when it ends.
pub fn during<R>(place: SaveFile?, play: fn() -> R) -> R {
  file = place else {
    Autosave.mark_failed("there's nowhere to save it, so set HOME or use --save FILE")
    return play()
  }

  ending = tasks.cancel_when(play, () => save_each_change(file))
  save(file)
  ending
}

// Stands between the view and the terminal, to save before Ctrl-Z suspends the game.
pub data SavingScreen { can_save: Bool }

pub SavingScreen is ScreenIo {
  forward size, palette, is_full_screen, hold, release, draw, write, read, wait_for_resize

  // The task that saves does the work, so none of its saves is left half done, holding the lock.
  fn suspend(self) -> ScreenIo.suspend {
    if @can_save { Autosave.hurry() }
    if not tried.wait_until(forever, () => not Autosave.is_hurried()) { return :canceled }
    ScreenIo.suspend()
  }
}

// A save that fails is tried again at the next change, or at Ctrl-Z.
fn save_each_change(file: SaveFile) {
  var seen = 0
  while noted.wait_until(forever, () => Autosave.change_count() > seen or Autosave.is_hurried()) {
    seen = Autosave.change_count()
    save(file)
    tried.wake_all()
    _ = noted.wait_until(time_between_saves, () => Autosave.is_hurried())
    if tasks.is_canceled() { return }
  }
}

fn save(file: SaveFile) {
  unsaved = Autosave.unsaved() else return

  // A signal doesn't stop the save, and a disk that hangs doesn't stop the game.
  written = tasks.uncanceled(time_to_save, () => {
    cores.without_blocking(() => file.add(unsaved.changes, unsaved.known, unsaved.hints))
  }) catch e {
    return Autosave.mark_failed(match e {
      io.Error(error) => error.unquoted()
      Refusal(refusal) => file.refusal(refusal.why)
      cores.Interrupted(_) => "{file.path.display()}: it took over {time_to_save} to write"
    })
  }

  Autosave.mark_saved(unsaved.last_number, written)
}
