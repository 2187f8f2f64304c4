// Keeps track of what this window has done that the save doesn't have yet.
import ./game { Game }
import ./lineage { Lineage, WindowId }
import ./merge { HelpNews, Work }
import ./progress { Entry, Progress, Visit }
import ./rounds { RoundIndex }
import ./stamp { Stamp }
import ./transcript

pub shared port Unsaved = Ledger {
  note_visit,
  note_change,
  note_hint,
  note_undone_help,
  note_count,
  is_all_saved,
  begin_save,
  finish_save,
}

// A view that's run with no save, as in a test, just collects its notes.
default Unsaved = Ledger.new(0, Progress {})

// A game shares its past, so keeping one here takes constant time, however long it's been played.
data Change { game: Game, stamp: Stamp }

// What the window did over some stretch of time.
data Batch {
  // Every change sets this, and no hint does.
  visit: Visit? = none,
  changed_rounds: Map<RoundIndex, Change> = Map(),
  help: Map<RoundIndex, HelpNews> = Map(),
}

fn Batch.is_empty(self) -> Bool { @visit is none and @help.is_empty() }

fn Batch.help_in(edit self, round: RoundIndex) -> edit HelpNews {
  @help.get_or_insert(round, HelpNews {})
}

fn Batch.append(edit self, later: Batch) {
  @visit = later.visit else @visit
  for round, change in later.changed_rounds { @changed_rounds[round] = change }
  for round, news in later.help { @help_in(round).append(news) }
}

// Returns none if the window has only given hints.
fn Batch.changes(self) -> Progress? {
  var changes = Progress { visit: try @visit }
  for round, change in @changed_rounds {
    changes.entries[round] = Entry(transcript.of(change.game), change.stamp)
  }

  changes
}

pub type Ledger {
  window: WindowId,
  // What the save held when this window last read or wrote it.
  known: Progress,
  // The visits, changes and hints so far. A lineage names each by its number.
  note_count: Size = 0,
  // What's being saved. If that fails, it stays here for the next try.
  saving: Batch = Batch {},
  // What has come since the last try at saving began.
  waiting: Batch = Batch {},
}

pub fn Ledger.new(window: WindowId, known: Progress) -> Ledger { Ledger { window, known } }

// Even if the date is set back, the last key replaces what this window has seen in the save.
fn Ledger.stamp_over(self, seen: Lineage, now: Moment) -> Stamp {
  Stamp { at: now, lineage: lineage.of(@window, @note_count).joined(seen) }
}

fn Ledger.note_visit(edit self, round: RoundIndex, now: Moment) {
  @note_count += 1
  @waiting.visit = Visit(round, @stamp_over(@known.visit.lineage, now))
}

// Changing a round counts as going to it.
fn Ledger.note_change(edit self, round: RoundIndex, game: Game, now: Moment) {
  @note_visit(round, now)
  stamp = @stamp_over(@known.entries.get(round)?.lineage else Lineage {}, now)
  @waiting.changed_rounds[round] = Change { game, stamp }
}

// Notes that a hint made a try helped.
fn Ledger.note_hint(edit self, round: RoundIndex, try_number: Size) {
  @note_count += 1
  @waiting.help_in(round).hinted.add(try_number)
}

// Notes that the last change ended a helped try.
fn Ledger.note_undone_help(edit self, round: RoundIndex, try_number: Size) {
  @waiting.help_in(round).append(HelpNews { undone: Set.of([try_number]) })
}

fn Ledger.note_count(self) -> Size { @note_count }

fn Ledger.is_all_saved(self) -> Bool { @saving.is_empty() and @waiting.is_empty() }

// Returns none if there's nothing to save.
fn Ledger.begin_save(edit self) -> Work? {
  if @is_all_saved() { return none }
  @saving.append(replace(edit @waiting, Batch {}))
  Work {
    known: @known,
    changes: @saving.changes(),
    help: @saving.help,
    hint_lineage: lineage.of(@window, @note_count),
  }
}

fn Ledger.finish_save(edit self, take written: Progress) { (@known, @saving) = (written, Batch {}) }
