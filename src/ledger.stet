// Keeps track of what this window has done that the save doesn't have yet.
import ./game { Game }
import ./lineage { Lineage, WindowId }
import ./merge { Hints, Tries }
import ./progress { Entry, Progress, Visit }
import ./rounds { RoundIndex }
import ./stamp { Stamp }
import ./transcript

pub shared port Unsaved = Ledger { note, note_hint, note_count, is_all_saved, unsaved, mark_saved }

// A view that's run with no save, as in a test, just collects its changes.
default Unsaved = Ledger.new(0, Progress {})

// A game shares its past, so keeping one here takes constant time, however long it's been played.
data Change { game: Game, stamp: Stamp, number: Size }

data NotedVisit { visit: Visit, number: Size }

data Try { round: RoundIndex, try_number: Size }

pub type Ledger {
  window: WindowId,
  // What the save held when this window last read or wrote it.
  known: Progress,
  // Every change sets this, and no hint does.
  visit: NotedVisit? = none,
  changes: Map<RoundIndex, Change> = Map(),
  // The tries that are helped in this window. The save may have others.
  helped: Set<Try>,
  // The tries that a hint has helped since the last save, and the helped ones that undo has ended.
  hints: Map<Try, Size> = Map(),
  undone: Map<Try, Size> = Map(),
  // Those and the changes are numbered, to tell which came while a save was being written.
  last_number: Size = 0,
}

// There are no changes if the window has only given hints.
pub data Work { changes: Progress?, hints: Hints, known: Progress, last_number: Size }

pub fn Ledger.new(window: WindowId, known: Progress) -> Ledger {
  var helped = Set<Try>()
  for round, entry in known.entries {
    for try_number in entry.transcript.helped_tries() { helped.add(Try { round, try_number }) }
  }

  Ledger { window, known, helped }
}

// Notes that the player went to a round, or changed it into this game.
//
// Even if the date is set back, each replaces what this window has seen in the save.
fn Ledger.note(edit self, round: RoundIndex, changed: Game?, now: Moment) {
  @last_number += 1
  key = lineage.of(@window, @last_number)
  visit = Visit(round, Stamp { at: now, lineage: key.joined(@known.visit.lineage) })
  @visit = NotedVisit { visit, number: @last_number }
  if changed is some(played) {
    seen = @known.entries.get(round)?.lineage else Lineage {}
    stamp = Stamp { at: now, lineage: key.joined(seen) }
    @changes[round] = Change { game: played, stamp, number: @last_number }

    // A change ends at most one try, by undoing its restart.
    ended = Try { round, try_number: played.try_number + 1 }
    if @helped.has(ended) {
      @helped.swap_remove(ended)
      _ = @hints.swap_remove(ended)
      @undone[ended] = @last_number
    }
  }
}

// Notes that a hint made a try helped. That's no visit.
fn Ledger.note_hint(edit self, round: RoundIndex, try_number: Size) {
  @last_number += 1
  @helped.add(Try { round, try_number })
  @hints[Try { round, try_number }] = @last_number
}

fn Ledger.note_count(self) -> Size { @last_number }

fn Ledger.is_all_saved(self) -> Bool { @visit is none and @hints.is_empty() }

fn Ledger.unsaved_changes(self) -> Progress? {
  var changes = Progress { visit: (try @visit).visit }
  for round, change in @changes {
    changes.entries[round] = Entry(transcript.of(change.game), change.stamp)
  }

  changes
}

fn Ledger.unsaved(self) -> Work? {
  if @is_all_saved() { return none }
  source = lineage.of(@window, @last_number)
  hints = Hints { given: by_round(@hints), undone: by_round(@undone), source }
  Work { changes: @unsaved_changes(), hints, known: @known, last_number: @last_number }
}

fn by_round(noted_tries: Map<Try, Size>) -> Tries {
  var tries: Tries = Map()
  for at, _ in noted_tries { tries.get_or_insert(at.round, Set()).add(at.try_number) }
  tries
}

fn Ledger.mark_saved(edit self, number: Size, take written: Progress) {
  @known = written
  @changes.retain((_, change) => change.number > number)
  @hints.retain((_, noted_as) => noted_as > number)
  @undone.retain((_, noted_as) => noted_as > number)
  if @visit is some(last) and last.number <= number { @visit = none }
}
