const now = Moment.from_seconds(100)

// One round, which is known by the glass that was flipped. Its win is known by its number of moves.
fn changed(round: RoundIndex, glass: Size, second: u8, time: Size? = none) -> Progress {
  at = Moment.from_seconds(second)
  transcript = Transcript {
    actions: [:make(:flip(glass))],
    time,
    winning_moves: List.filled(time else 0, :wait),
  }

  Progress {
    visit: Visit { round, at },
    entries: Map.of_pairs([(round, Entry { transcript, at })]),
  }
}

fn added(found: Progress, changes: Progress, undone: Tries = Set()) -> Progress {
  help: Map<RoundIndex, HelpNews> = Map.of_pairs([(0, HelpNews { undone })])
  merged(found, Work { known: found, changes, help }, now)
}

test "a round keeps the later steps and the faster win, whichever is saved first" {
  times: List<(Size?, Size?, Size?)> = [
    (none, none, none),
    (3, none, 3),
    (none, 6, 6),
    (3, 6, 3),
    (6, 3, 3),
    (6, 6, 6),
  ]
  (early_time, late_time, faster) = each(times)
  (early, late) = (changed(4, 0, 10, early_time), changed(4, 1, 20, late_time))
  expect added(early, late) == changed(4, 1, 20, faster)
  expect added(late, early) == changed(4, 1, 20, faster)
}

test "changes to different rounds are both kept, and the game opens on the later" {
  (early, late) = (changed(7, 0, 10), changed(2, 1, 20))
  both = added(early, late)
  expect both == added(late, early) and both.visit.round == 2
  expect both.entries[7] == early.entries[7] and both.entries[2] == late.entries[2]
}

test "of two changes at one instant, the one that's saved last is kept" {
  expect added(changed(0, 0, 10), changed(0, 1, 10)) == changed(0, 1, 10)
}

test "a save that's dated in the future doesn't hold back a change, or pass its date on" {
  expect added(changed(0, 0, 250), changed(0, 1, 10)) == changed(0, 1, 10)
  expect added(changed(0, 0, 250), changed(0, 1, 250)) == changed(0, 1, 100)
}

fn restored(found: Progress, known: Progress) -> Map<RoundIndex, Entry> {
  merged(found, Work { known }, now).entries
}

test "what a window knew gives back lost rounds, times and later steps" {
  expect restored(Progress {}, changed(0, 1, 20, 6)) == changed(0, 1, 20, 6).entries
  expect restored(changed(0, 1, 20, 6), changed(0, 0, 10, 3)) == changed(0, 1, 20, 3).entries
  expect restored(changed(0, 1, 20, 3), changed(0, 0, 30, 6)) == changed(0, 0, 30, 3).entries
}

fn by_window(window: Int, take change: Progress) -> Progress {
  change.entries[0].lineage = lineage.of(window, 1)
  change
}

test "steps that replaced others are the later, whatever their dates" {
  early = by_window(1, changed(0, 0, each(10, 90, 250)))
  work = Work { known: early, changes: by_window(2, changed(0, 1, 20)) }
  late = merged(early, work, Moment.from_seconds(20))
  expect restored(early, late) == late.entries and restored(late, early) == late.entries
}

test "of steps that went to separate files, those dated in the future are the earlier" {
  (early_at, late_at) = each((u8(10), u8(20)), (250, 20), (240, 250))
  (early, late) = (by_window(1, changed(0, 0, early_at)), by_window(2, changed(0, 1, late_at)))
  expect restored(early, late) == restored(late, early)
  expect restored(early, late)[0].transcript == late.entries[0].transcript
}

test "a round's saved help stays with its try, unless the window has undone that" {
  var saved = changed(0, 0, 10, 3), change = changed(0, 1, 20)
  (is_saved_helped, is_change_helped) = (each(false, true), each(false, true))
  saved.entries[0].transcript.help = [is_saved_helped]
  change.entries[0].transcript.help = [is_change_helped]
  expect added(saved, change).entries[0].transcript.help == [is_saved_helped or is_change_helped]

  undone: Tries = Set.of([0])
  expect added(saved, change, undone).entries[0].transcript.help == [is_change_helped]

  // A change that's overtaken takes no help from the steps that stay.
  expect added(change, saved, undone).entries[0].transcript.help == [is_change_helped]
}

test "help from before there were lineages is kept, even by a game that began afresh" {
  var known = changed(0, 0, 10), afresh = by_window(1, changed(0, 1, 20))
  known.entries[0].transcript.help = [true]
  afresh.entries[0].hint_lineage = Lineage {}
  expect restored(each(changed(0, 0, 10), afresh), known)[0].transcript.help == [true]
}

test "a change replaces what its window had seen, though that's dated later" {
  saved = by_window(1, changed(0, 0, 90))
  var change = by_window(2, changed(0, 1, 20))
  expect added(saved, change).entries[0].transcript == saved.entries[0].transcript
  change.entries[0].lineage = change.entries[0].lineage.joined(saved.entries[0].lineage)
  expect added(saved, change).entries[0].transcript == change.entries[0].transcript
}
