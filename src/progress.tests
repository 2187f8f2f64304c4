const now = Moment.from_seconds(100)

// One round, which is known by the glass that was flipped. Its win is known by its number of moves.
fn changed(round: RoundIndex, glass: Size, second: u8, time: Size? = none) -> Progress {
  at = Moment.from_seconds(second)
  transcript = Transcript {
    actions: [:make(:flip(glass))],
    time,
    winning_moves: List.filled(time else 0, :wait),
  }

  Progress {
    visit: Visit { round, at },
    entries: Map.of_pairs([(round, Entry { transcript, changed_at: at })]),
  }
}

fn added(take saved: Progress, changes: Progress) -> Progress {
  saved.add_changes(changes, now)
  saved
}

test "a round keeps the later steps and the faster win, whichever is saved first" {
  times: List<(Size?, Size?, Size?)> = [
    (none, none, none),
    (3, none, 3),
    (none, 6, 6),
    (3, 6, 3),
    (6, 3, 3),
    (6, 6, 6),
  ]
  (early_time, late_time, faster) = each(times)
  (early, late) = (changed(4, 0, 10, early_time), changed(4, 1, 20, late_time))
  expect added(early, late) == changed(4, 1, 20, faster)
  expect added(late, early) == changed(4, 1, 20, faster)
}

test "changes to different rounds are both kept, and the game opens on the later" {
  (early, late) = (changed(7, 0, 10), changed(2, 1, 20))
  both = added(early, late)
  expect both == added(late, early) and both.visit.round == 2
  expect both.entries[7] == early.entries[7] and both.entries[2] == late.entries[2]
}

test "of two changes at one instant, the one that's saved last is kept" {
  expect added(changed(0, 0, 10), changed(0, 1, 10)) == changed(0, 1, 10)
}

test "a save that's dated in the future doesn't hold back a change, or pass its date on" {
  expect added(changed(0, 0, 250), changed(0, 1, 10)) == changed(0, 1, 10)
  expect added(changed(0, 0, 250), changed(0, 1, 250)) == changed(0, 1, 100)
}

test "an earlier save gives back lost rounds and times, but not its steps" {
  var saved = Progress {}
  saved.restore_from(changed(0, 1, 20, 6))
  expect saved.entries == changed(0, 1, 20, 6).entries
  saved.restore_from(changed(0, 0, 30, 3))
  expect saved.entries == changed(0, 1, 20, 3).entries
}

test "a round's help goes with its steps, and not with its faster win" {
  var early = changed(0, 0, 10, 3), late = changed(0, 1, 20)
  is_late_helped = each(false, true)
  early.entries[0].transcript.help = [not is_late_helped]
  late.entries[0].transcript.help = [is_late_helped]
  expect added(early, late).entries[0].transcript.help == [is_late_helped]
  expect added(late, early).entries[0].transcript.help == [is_late_helped]
}
