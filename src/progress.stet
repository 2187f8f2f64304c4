// What a save holds, and how one window's changes are added to it.
import bytes { Bytes }
import ./game { Action, faster_of }
import ./rounds { RoundIndex, rounds }
import ./score { Score, better_of, is_better }
import ./transcript { Transcript }

// The round that was last gone to or changed.
pub data Visit { round: RoundIndex = 0, at: Moment = Moment.epoch() }

pub data Entry { transcript: Transcript, changed_at: Moment }

// A round that has never been changed or helped has no entry.
pub data Progress { visit: Visit = Visit {}, entries: Map<RoundIndex, Entry> = Map() }

pub Progress is Bytes { is_saved = true }

// For each round, the number of a try that a hint has helped.
pub type Hints = Map<RoundIndex, Size>

pub spec fn Progress.time_in(self, index: RoundIndex) -> Size? {
  (try @entries.get(index)).transcript.time
}

pub spec fn Progress.score_in(self, index: RoundIndex) -> Score? {
  (try @entries.get(index)).transcript.score()
}

pub spec fn Progress.actions_in(self, index: RoundIndex) -> [Action] {
  if @entries.get(index) is some(entry) { entry.transcript.actions } else { [] }
}

pub spec fn latest_actions(
  saved: Progress,
  changes: Progress,
  index: RoundIndex,
  now: Moment,
) -> [Action] {
  change = changes.entries.get(index) else return saved.actions_in(index)
  if saved.entries.get(index) is some(entry) and change.changed_at < entry.changed_at <= now {
    entry.transcript.actions
  } else {
    change.transcript.actions
  }
}

// Adds a window's changes, except where another window has saved a later one. Each round keeps the
// better win either way.
pub fn Progress.add_changes(edit self, changes: Progress, now: Moment) {
  claim every index: RoundIndex {
    @time_in(index) == faster_of((old self).time_in(index), changes.time_in(index))
  }

  claim every index: RoundIndex {
    @score_in(index) == better_of((old self).score_in(index), changes.score_in(index))
  }

  // A round's steps come whole from one side, and stay as they were unless this window changed it.
  claim every index: RoundIndex {
    @actions_in(index) == latest_actions(old self, changes, index, now)
  }

  if not is_overtaken(changes.visit.at, @visit.at, now) {
    @visit = Visit { ..changes.visit, at: min(changes.visit.at, now) }
  }

  for index, change in changes.entries {
    invariant every other: RoundIndex {
      if _rest.has(other) {
        @entries.get(other) == (old @entries).get(other)
      } else {
        @actions_in(other) == latest_actions(old self, changes, other, now)
          and @score_in(other) == better_of((old self).score_in(other), changes.score_in(other))
      }
    }

    dated = Entry { ..change, changed_at: min(change.changed_at, now) }
    @entries[index] = match @entries.get(index) {
      none => dated
      some(saved) if is_overtaken(change.changed_at, saved.changed_at, now) =>
        saved.with_better_win(dated)
      some(saved) => dated.with_better_win(saved)
    }
  }
}

// A hint isn't a change. So it leaves a round's steps and their date, which may be another
// window's.
pub fn Progress.add_hints(edit self, hints: Hints) {
  claim @visit == old @visit
  claim every index: RoundIndex {
    @actions_in(index) == (old self).actions_in(index)
      and @score_in(index) == (old self).score_in(index)
  }

  for index, try_number in hints {
    unplayed = Entry { transcript: Transcript {}, changed_at: Moment.epoch() }
    edit entry = @entries.get_or_insert(index, unplayed)
    entry.transcript.add_help(try_number, rounds[index].kitchen())
  }
}

// A save that's dated in the future was made before the date was set back, so it isn't later.
fn is_overtaken(changed_at: Moment, saved_at: Moment, now: Moment) -> Bool {
  changed_at < saved_at <= now
}

// Puts back the rounds and times of an earlier save that this one lacks, as it does if the file was
// moved away or replaced.
pub fn Progress.restore_from(edit self, earlier: Progress) {
  claim every index: RoundIndex {
    @time_in(index) == faster_of((old self).time_in(index), earlier.time_in(index))
  }

  claim every index: RoundIndex {
    @score_in(index) == better_of((old self).score_in(index), earlier.score_in(index))
  }

  claim every index, _ in old @entries { @actions_in(index) == (old self).actions_in(index) }

  for index, entry in earlier.entries {
    invariant every kept, _ in old @entries {
      @entries.has(kept) and @actions_in(kept) == (old self).actions_in(kept)
    }

    @entries[index] = @entries.get(index)?.with_better_win(entry) else entry
  }
}

fn Entry.with_better_win(self, other: Entry) -> Entry {
  if not is_better(other.transcript.score(), @transcript.score()) { return self }
  Transcript { actions, help, .. } = @transcript
  Entry { ..self, transcript: Transcript { ..other.transcript, actions, help } }
}
