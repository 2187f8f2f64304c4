// Merges one window's work into the save, which other windows may have changed meanwhile.
//
// A merge starts from what's `found` in the file, and makes four passes over it, in this order.
//
// 1. It puts back what the window has `known` the save to hold, wherever that's later than what was
//    found, as it may be if the file was moved away or replaced.
// 2. It adds the window's changes, unless another window has saved later ones. This follows the
//    first pass so that a change is weighed against the latest steps, and not against stale ones.
// 3. It gives the steps that were chosen the help that was found or known. Help only goes to a try
//    that the steps have and haven't won. So if this came sooner, help could lapse for steps that
//    are then replaced.
// 4. It adds the window's new hints, which wait for the chosen steps for the same reason.
//
// So a round's steps come whole from one side, and its best win and its help from any.
import ./game { Action }
import ./lineage { Lineage }
import ./progress { Entry, Progress, Visit }
import ./rounds { RoundIndex, rounds }
import ./score { better_of }
import ./stamp { Stamp }
import ./transcript { Transcript, Tries }

// What a window has done to one round's help since it last saved.
pub data HelpNews {
  // The tries that a hint has made helped.
  hinted: Tries = Set(),
  // The helped tries that it ended by undoing their restarts. Their numbers may now be new tries'.
  undone: Tries = Set(),
}

pub fn HelpNews.append(edit self, later: HelpNews) {
  for number in later.undone { _ = @hinted.swap_remove(number) }
  @hinted.add_all(later.hinted)
  @undone.add_all(later.undone)
}

// All that one window brings to a merge.
pub data Work {
  // What the save held when the window last read or wrote it.
  known: Progress = Progress {},
  // Its last visit and the rounds that it has changed since, or none if it has only given hints.
  changes: Progress? = none,
  help: Map<RoundIndex, HelpNews> = Map(),
  // This stands for every hint that the window has given so far.
  hint_lineage: Lineage = Lineage {},
}

pub fn merged(found: Progress, work: Work, now: Moment) -> Progress {
  spec known = work.known
  spec changes = work.changes

  // No time gets worse, whether it's in the file, was seen there earlier or is this window's own.
  claim every index: RoundIndex {
    every source in [found, known, changes else known] {
      if source.time_in(index) is some(time) {
        result.time_in(index) is some(kept) and kept <= time
      }
    }
  }

  // Each round has the best of those scores, so no star is hollowed, or filled in for nothing.
  claim every index: RoundIndex {
    result.score_in(index) == better_of(
      better_of(found.score_in(index), known.score_in(index)),
      changes?.score_in(index),
    )
  }

  // A window that has no change to save in a round takes no step from it. Whatever the date, it
  // never puts back steps that the others have replaced.
  claim every index: RoundIndex {
    if changes?.entries.has(index) != true {
      result.actions_in(index) == restored_actions(found, known, index, now)
        and (not found.has_replaced(known, index)
          or result.actions_in(index) == found.actions_in(index))
        and (not known.has_replaced(found, index)
          or result.actions_in(index) == known.actions_in(index))
    }
  }

  var saved = copy found
  keep_later(edit saved, work.known, :known, now)
  if work.changes is some(made) { keep_later(edit saved, made, :changed, now) }
  keep_help(edit saved, found, work)
  add_hints(edit saved, work)
  saved
}

// Whether a window knew something from an earlier save, or has changed it since.
type Origin = known | changed

// What was known has to be shown to be later. A change is taken to be, unless it's been overtaken.
fn replaces(own: Stamp, origin: Origin, saved: Stamp, now: Moment) -> Bool {
  match origin {
    :known => own.is_later_than(saved, now)
    :changed => not own.is_overtaken_by(saved, now)
  }
}

// A change is never saved with a date in the future, as it would be if the date was just set back.
fn date_to_save(at: Moment, origin: Origin, now: Moment) -> Moment {
  if origin is :changed { min(at, now) } else { at }
}

// The steps of whichever has a round's later change, out of a save and what was known of it.
spec fn restored_actions(
  found: Progress,
  known: Progress,
  index: RoundIndex,
  now: Moment,
) -> [Action] {
  entry = known.entries.get(index) else return found.actions_in(index)
  if found.entries.get(index) is some(saved)
      and not entry.stamp().is_later_than(saved.stamp(), now) {
    saved.transcript.actions
  } else {
    entry.transcript.actions
  }
}

// The steps of a window's change, unless another window has saved a later one.
spec fn latest_actions(
  saved: Progress,
  changes: Progress,
  index: RoundIndex,
  now: Moment,
) -> [Action] {
  change = changes.entries.get(index) else return saved.actions_in(index)
  if saved.entries.get(index) is some(entry)
      and change.at < entry.at <= now
      and not change.lineage.has_replaced(entry.lineage) {
    entry.transcript.actions
  } else {
    change.transcript.actions
  }
}

spec fn later_actions(
  saved: Progress,
  own: Progress,
  origin: Origin,
  index: RoundIndex,
  now: Moment,
) -> [Action] {
  match origin {
    :known => restored_actions(saved, own, index, now)
    :changed => latest_actions(saved, own, index, now)
  }
}

// Keeps the later visit and each round's later steps, out of the save's and a window's own. Each
// round keeps the better win either way.
fn keep_later(edit saved: Progress, own: Progress, origin: Origin, now: Moment) {
  claim every index: RoundIndex {
    saved.score_in(index) == better_of((old saved).score_in(index), own.score_in(index))
  }

  // A round's steps come whole from one side, and stay as they were unless the window has some.
  claim every index: RoundIndex {
    saved.actions_in(index) == later_actions(old saved, own, origin, index, now)
  }

  saved.visit = if replaces(own.visit.stamp(), origin, saved.visit.stamp(), now) {
    Visit { ..own.visit, at: date_to_save(own.visit.at, origin, now) }.replacing(saved.visit)
  } else {
    saved.visit.replacing(own.visit)
  }

  for index, entry in own.entries {
    invariant every other: RoundIndex {
      if _rest.has(other) {
        saved.entries.get(other) == (old saved.entries).get(other)
      } else {
        saved.actions_in(other) == later_actions(old saved, own, origin, other, now)
          and saved.score_in(other) == better_of((old saved).score_in(other), own.score_in(other))
      }
    }

    at = date_to_save(entry.at, origin, now)
    saved.entries[index] = match saved.entries.get(index) {
      none => Entry { ..entry, at }
      some(theirs) if replaces(entry.stamp(), origin, theirs.stamp(), now) => Entry {
        ..entry.replacing(theirs),
        at,
      }
      some(theirs) => theirs.replacing(entry)
    }
  }
}

// Adds the help from the file and from what a window knew of it, apart from the tries that the
// window has undone.
fn keep_help(edit saved: Progress, found: Progress, work: Work) {
  claim saved.visit == old saved.visit
  claim every index: RoundIndex {
    saved.actions_in(index) == (old saved).actions_in(index)
      and saved.score_in(index) == (old saved).score_in(index)
  }

  for index in 0..rounds.size {
    edit entry = saved.entries.get(index) else continue
    helped = standing_help(found, work.known, index).union(standing_help(work.known, found, index))
    kept = if work.help.get(index) is some(news) { helped.difference(news.undone) } else { helped }
    entry.transcript.add_help(kept, rounds[index].kitchen())
  }
}

// Returns a round's helped tries on one side. But if the other's steps replaced these, after every
// hint that they'd had, then whatever help the other lacks has lapsed, and none is returned.
fn standing_help(side: Progress, other: Progress, index: RoundIndex) -> Tries {
  ours = side.entries.get(index) else return Set()
  if other.entries.get(index) is some(theirs)
      and theirs.lineage.has_replaced(ours.lineage)
      and theirs.hint_lineage.includes(ours.hint_lineage) {
    return Set()
  }

  ours.transcript.helped_tries()
}

// A hint isn't a change. So it leaves a round's steps and their stamp, which may be another
// window's.
fn add_hints(edit saved: Progress, work: Work) {
  claim saved.visit == old saved.visit
  claim every index: RoundIndex {
    saved.actions_in(index) == (old saved).actions_in(index)
      and saved.score_in(index) == (old saved).score_in(index)
  }

  unplayed = Entry(Transcript {}, Stamp {})
  for index, news in work.help {
    if news.hinted.is_empty() { continue }
    edit entry = saved.entries.get_or_insert(index, unplayed)
    entry.transcript.add_help(news.hinted, rounds[index].kitchen())
    entry.hint_lineage = entry.hint_lineage.joined(work.hint_lineage)
  }
}
