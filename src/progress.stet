// What a save holds, and how one window's changes are added to it.
import bytes { Bytes }
import ./game { is_faster }
import ./rounds { RoundIndex }
import ./transcript { Transcript }

// The round that was last gone to or changed.
pub data Visit { round: RoundIndex = 0, at: Moment = Moment.epoch() }

pub data Entry { transcript: Transcript, changed_at: Moment }

// A round that has never been changed has no entry.
pub data Progress { visit: Visit = Visit {}, entries: Map<RoundIndex, Entry> = Map() }

pub Progress is Bytes { is_saved = true }

// Adds a window's changes, except where another window has saved a later one. Each round keeps the
// faster time either way.
pub fn Progress.add_changes(edit self, changes: Progress, now: Moment) {
  if not is_overtaken(changes.visit.at, @visit.at, now) {
    @visit = Visit { ..changes.visit, at: min(changes.visit.at, now) }
  }

  for index, change in changes.entries {
    dated = Entry { ..change, changed_at: min(change.changed_at, now) }
    @entries[index] = match @entries.get(index) {
      none => dated
      some(saved) if is_overtaken(change.changed_at, saved.changed_at, now) =>
        saved.with_faster_win(dated)
      some(saved) => dated.with_faster_win(saved)
    }
  }
}

// A save that's dated in the future was made before the date was set back, so it isn't later.
fn is_overtaken(changed_at: Moment, saved_at: Moment, now: Moment) -> Bool {
  changed_at < saved_at <= now
}

// Puts back the rounds and times of an earlier save that this one lacks, as it does if the file was
// moved away or replaced.
pub fn Progress.restore_from(edit self, earlier: Progress) {
  for index, entry in earlier.entries {
    @entries[index] = @entries.get(index)?.with_faster_win(entry) else entry
  }
}

fn Entry.with_faster_win(self, other: Entry) -> Entry {
  if not is_faster(other.transcript.time, @transcript.time) { return self }
  Entry { ..self, transcript: Transcript { ..other.transcript, actions: @transcript.actions } }
}
