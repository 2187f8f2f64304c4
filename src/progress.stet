// What a save holds, and how one window's changes are added to it.
import bytes { Bytes }
import ./game { Action, faster_of }
import ./lineage { Lineage, of_older_saves }
import ./rounds { RoundIndex, rounds }
import ./score { Score, better_of, is_better }
import ./stamp { Stamp }
import ./transcript { Transcript }

// The round that was last gone to or changed.
pub data Visit { round: RoundIndex = 0, at: Moment = Moment.epoch(), lineage: Lineage = Lineage {} }

// A round as its last change left it.
pub data Entry {
  transcript: Transcript,
  at: Moment,
  lineage: Lineage = Lineage {},
  // The hints that the help takes into account, even those whose help has lapsed.
  //
  // The default is for reading a save from before this field, whose help came from hints that no
  // lineage names. If it were empty, any later steps would seem to have taken those into account,
  // and that help would lapse. `Entry.new` starts with none, as a new entry has met no such hints.
  hint_lineage: Lineage = of_older_saves,
}

// The save's format keeps each stamp as two fields, and under these names.
pub Visit is Bytes { lineage as "visits" }

pub Entry is Bytes {
  at as "changed_at"
  lineage as "changes"
  hint_lineage as "hints"
}

pub fn Visit.new(round: RoundIndex, take stamp: Stamp) -> Visit {
  Visit { round, at: stamp.at, lineage: stamp.lineage }
}

pub fn Entry.new(take transcript: Transcript, take stamp: Stamp) -> Entry {
  Entry { transcript, at: stamp.at, lineage: stamp.lineage, hint_lineage: Lineage {} }
}

pub fn Visit.stamp(self) -> Stamp { Stamp { at: @at, lineage: @lineage } }

pub fn Entry.stamp(self) -> Stamp { Stamp { at: @at, lineage: @lineage } }

// A round that has never been changed or helped has no entry.
pub data Progress { visit: Visit = Visit {}, entries: Map<RoundIndex, Entry> = Map() }

pub Progress is Bytes { is_saved = true }

// The numbers of some tries in each round.
pub type Tries = Map<RoundIndex, Set<Size>>

// What one window has done to the help since it last saved.
pub data Hints {
  given: Tries = Map(),
  // Helped tries that it ended by undoing their restarts. Their numbers may now be new tries'.
  undone: Tries = Map(),
  source: Lineage = Lineage {},
}

pub spec fn Progress.time_in(self, index: RoundIndex) -> Size? {
  (try @entries.get(index)).transcript.time
}

pub spec fn Progress.score_in(self, index: RoundIndex) -> Score? {
  (try @entries.get(index)).transcript.score()
}

pub spec fn Progress.actions_in(self, index: RoundIndex) -> [Action] {
  if @entries.get(index) is some(entry) { entry.transcript.actions } else { [] }
}

// This has steps in the round that replaced the other's, or the other has none.
pub spec fn Progress.has_replaced(self, other: Progress, index: RoundIndex) -> Bool {
  theirs = other.entries.get(index) else return true
  @entries.get(index) is some(ours) and ours.lineage.has_replaced(theirs.lineage)
}

pub spec fn latest_actions(
  saved: Progress,
  changes: Progress,
  index: RoundIndex,
  now: Moment,
) -> [Action] {
  change = changes.entries.get(index) else return saved.actions_in(index)
  if saved.entries.get(index) is some(entry)
      and change.at < entry.at <= now
      and not change.lineage.has_replaced(entry.lineage) {
    entry.transcript.actions
  } else {
    change.transcript.actions
  }
}

// Adds a window's changes, except where another window has saved a later one. Each round keeps the
// better win either way.
pub fn Progress.add_changes(edit self, changes: Progress, now: Moment) {
  claim every index: RoundIndex {
    @time_in(index) == faster_of((old self).time_in(index), changes.time_in(index))
  }

  claim every index: RoundIndex {
    @score_in(index) == better_of((old self).score_in(index), changes.score_in(index))
  }

  // A round's steps come whole from one side, and stay as they were unless this window changed it.
  claim every index: RoundIndex {
    @actions_in(index) == latest_actions(old self, changes, index, now)
  }

  @visit = if changes.visit.stamp().is_overtaken_by(@visit.stamp(), now) {
    @visit.replacing(changes.visit)
  } else {
    Visit { ..changes.visit, at: min(changes.visit.at, now) }.replacing(@visit)
  }

  for index, change in changes.entries {
    invariant every other: RoundIndex {
      if _rest.has(other) {
        @entries.get(other) == (old @entries).get(other)
      } else {
        @actions_in(other) == latest_actions(old self, changes, other, now)
          and @score_in(other) == better_of((old self).score_in(other), changes.score_in(other))
      }
    }

    dated = Entry { ..change, at: min(change.at, now) }
    @entries[index] = match @entries.get(index) {
      none => dated
      some(saved) if change.stamp().is_overtaken_by(saved.stamp(), now) => saved.replacing(dated)
      some(saved) => dated.replacing(saved)
    }
  }
}

// A hint isn't a change. So it leaves a round's steps and their date, which may be another
// window's.
pub fn Progress.add_hints(edit self, hints: Hints) {
  claim @visit == old @visit
  claim every index: RoundIndex {
    @actions_in(index) == (old self).actions_in(index)
      and @score_in(index) == (old self).score_in(index)
  }

  unplayed = Entry(Transcript {}, Stamp {})
  for index, try_numbers in hints.given {
    edit entry = @entries.get_or_insert(index, unplayed)
    entry.transcript.add_help(try_numbers.keys(), rounds[index].kitchen())
    entry.hint_lineage = entry.hint_lineage.joined(hints.source)
  }
}

// The steps of whichever has a round's later change, out of a save and what was known of it.
pub spec fn restored_actions(
  found: Progress,
  known: Progress,
  index: RoundIndex,
  now: Moment,
) -> [Action] {
  entry = known.entries.get(index) else return found.actions_in(index)
  if found.entries.get(index) is some(saved)
      and not entry.stamp().is_later_than(saved.stamp(), now) {
    saved.transcript.actions
  } else {
    entry.transcript.actions
  }
}

// Puts back the visit, steps and wins that a window knows of and this save lacks, as it does if the
// file was moved away or replaced.
pub fn Progress.restore_from(edit self, known: Progress, now: Moment) {
  claim every index: RoundIndex {
    @time_in(index) == faster_of((old self).time_in(index), known.time_in(index))
  }

  claim every index: RoundIndex {
    @score_in(index) == better_of((old self).score_in(index), known.score_in(index))
  }

  claim every index: RoundIndex {
    @actions_in(index) == restored_actions(old self, known, index, now)
  }

  @visit = if known.visit.stamp().is_later_than(@visit.stamp(), now) {
    known.visit.replacing(@visit)
  } else {
    @visit.replacing(known.visit)
  }

  for index, entry in known.entries {
    invariant every other: RoundIndex {
      if _rest.has(other) {
        @entries.get(other) == (old @entries).get(other)
      } else {
        @actions_in(other) == restored_actions(old self, known, other, now)
          and @score_in(other) == better_of((old self).score_in(other), known.score_in(other))
      }
    }

    @entries[index] = match @entries.get(index) {
      none => entry
      some(saved) if entry.stamp().is_later_than(saved.stamp(), now) => entry.replacing(saved)
      some(saved) => saved.replacing(entry)
    }
  }
}

// Adds the help from the file and from what a window knew of it, apart from the tries that the
// window has undone. This comes once the steps are chosen, so that no others can make help lapse.
pub fn Progress.keep_help(edit self, found: Progress, known: Progress, undone: Tries) {
  claim @visit == old @visit
  claim every index: RoundIndex {
    @actions_in(index) == (old self).actions_in(index)
      and @score_in(index) == (old self).score_in(index)
  }

  for index in 0..rounds.size {
    edit entry = @entries.get(index) else continue
    helped = found.standing_help(known, index) + known.standing_help(found, index)
    kept = helped.filter(number => undone.get(index)?.has(number) != true)
    entry.transcript.add_help(kept, rounds[index].kitchen())
  }
}

// Returns a round's helped tries. But if the other's steps replaced these, after every hint that
// they'd had, then whatever help the other lacks has lapsed, and none is returned.
fn Progress.standing_help(self, other: Progress, index: RoundIndex) -> List<Size> {
  ours = @entries.get(index) else return []
  if other.entries.get(index) is some(theirs)
      and theirs.lineage.has_replaced(ours.lineage)
      and theirs.hint_lineage.includes(ours.hint_lineage) {
    return []
  }

  ours.transcript.helped_tries()
}

fn Visit.replacing(take self, other: Visit) -> Visit {
  Visit { ..self, lineage: @lineage.joined(other.lineage) }
}

// Keeps these steps in place of the other's, and the better win of the two.
fn Entry.replacing(self, other: Entry) -> Entry {
  Transcript { actions, help, .. } = @transcript
  winner = if is_better(other.transcript.score(), @transcript.score()) { other } else { self }
  Entry {
    ..self,
    transcript: Transcript { ..winner.transcript, actions, help },
    lineage: @lineage.joined(other.lineage),
    hint_lineage: @hint_lineage.joined(other.hint_lineage),
  }
}
