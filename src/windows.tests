// Three windows of the real program share a save, which is also moved away and replaced. A model
// that knows the true order of events says what the save has to hold after each key.
import server/scenarios {
  HostProcess, move_clock, read_file_bytes, remove_file, set_disk_fault, wait, write_file,
}
import ./game { Action }
import ./machine {
  at_home, ctrl_z, open, quit, real_save, saved_help, usual_save, wait_for_suspension,
}

// Flips can't win a round, or put its best time out of reach.
type Key = flip | undo | restart | hint | other_round
type Seat = Size where it < 3

type Step =
  | press(Seat, Key)
  | come_back(Seat)
  | move_away
  | take_copy
  | put_copy_back
  | set_date_back
  | wait_two_hours

// A try's help, as it was saved after one key. Keys are numbered in the order they were pressed.
data Help { key: Size, try_number: Size }

// The key that left a round's steps, or chose the round that the game opens on.
data Cause {
  key: Size = 0,
  // The date that it was saved with. This only tells it from another that left the same thing.
  at: Moment = Moment.epoch(),
  replaced: Set<Size> = Set.of([0]),
}

// A round as one change left it.
data Version {
  actions: List<Action> = [],
  cause: Cause = Cause {},
  help: Set<Help> = Set(),
  // The help whose try has since been missing from the steps.
  lapsed: Set<Help> = Set(),
}

// The round that the game opens on.
data Visit { round: Size = 0, cause: Cause = Cause {} }

// Only the first two rounds are played.
data Save { rounds: List<Version> = [Version {}, Version {}], visit: Visit = Visit {} }

// A round as a window shows it, with the numbers of its helped tries.
data Table { actions: List<Action>, helped: Set<Size> }

data Window { process: HostProcess, round: Size, tables: List<Table>, known: Save }

data World {
  windows: List<Window>,
  file: Save = Save {},
  backup: (List<u8>, Save)? = none,
  key_count: Size = 0,
  was_date_set_back: Bool = false,
  was_save_replaced: Bool = false,
}

fn opened_on(file: Save) -> Window {
  Window {
    process: open(),
    round: real_save().visit.round,
    tables: List.filled_by(2, at => Table {
      actions: real_actions(at),
      helped: helped_in_save(at),
    }),
    known: file,
  }
}

fn real_actions(round: Size) -> List<Action> {
  real_save().entries.get(round)?.transcript.actions else []
}

fn real_date(round: Size) -> Moment { real_save().entries.get(round)?.at else Moment.epoch() }

fn helped_in_save(round: Size) -> Set<Size> {
  var helped = Set<Size>()
  for number, is_helped in saved_help(round) {
    if is_helped { helped.add(number) }
  }

  helped
}

fn last_try(actions: [Action]) -> Size { actions.count(action => action is :restart) }

// Once the date has been set back, no program could order two keys that went to separate files. So
// there the model takes whichever the game kept, as it does if two saves chose differently.
fn World.later(self, one: Cause, other: Cause, kept_at: Moment) -> Cause {
  (early, late) = if one.key < other.key { (one, other) } else { (other, one) }
  is_unknown =
    @was_date_set_back and (not late.replaced.has(early.key) or early.replaced.has(late.key))
  kept = if is_unknown and kept_at != late.at { early } else { late }
  Cause { ..kept, replaced: one.replaced.union(other.replaced) }
}

fn Cause.replaced_by(self, key: Size, at: Moment) -> Cause {
  Cause { key, at, replaced: @replaced.union(Set.of([key])) }
}

// Gives the file whatever a window knew that's later, and all the help that it knew of.
fn World.put_back(edit self, known: Save) {
  for round, theirs in known.rounds {
    ours = @file.rounds[round]
    cause = @later(ours.cause, theirs.cause, real_date(round))
    @file.rounds[round] = Version {
      actions: if cause.key == ours.cause.key { ours.actions } else { theirs.actions },
      cause,
      help: ours.help.union(theirs.help),
      lapsed: ours.lapsed.union(theirs.lapsed),
    }
  }

  cause = @later(@file.visit.cause, known.visit.cause, real_save().visit.at)
  if cause.key != @file.visit.cause.key { @file.visit.round = known.visit.round }
  @file.visit.cause = cause
}

fn Version.let_help_lapse(edit self) {
  for help in @help {
    if help.try_number > last_try(@actions) { @lapsed.add(help) }
  }
}

fn Version.helped(self) -> Set<Size> {
  Set.of(@help.difference(@lapsed).map(help => help.try_number))
}

fn Window.press(edit self, key: Key) {
  @process.type_text(match key {
    :flip => "1"
    :undo => "u"
    :restart => "r"
    :hint => "h"
    :other_round => if @round == 0 { "n" } else { "p" }
  })

  edit shown = @tables[@round]
  try_number = last_try(shown.actions)
  match key {
    :flip => shown.actions.push(:make(:flip(0)))
    :undo => if shown.actions.pop() == :restart { shown.helped.swap_remove(try_number) }
    :restart => if shown.actions.last() is some(:make(_)) { shown.actions.push(:restart) }
    :hint => shown.helped.add(try_number)
    :other_round => @round = 1 - @round
  }
}

fn World.press(edit self, seat: Seat, key: Key) {
  @key_count += 1
  round = @windows[seat].round
  before = copy @windows[seat].tables[round]
  @windows[seat].press(key)
  wait(1s)
  after = copy @windows[seat].tables[round]
  if after == before and key is not :other_round { return }

  @put_back(@windows[seat].known)
  if key is not :hint {
    cause = @file.visit.cause.replaced_by(@key_count, real_save().visit.at)
    @file.visit = Visit { round: @windows[seat].round, cause }
  }

  edit version = @file.rounds[round]
  if key is :hint {
    version.help.add(Help { key: @key_count, try_number: last_try(after.actions) })
  }

  if after.actions != before.actions {
    version.actions = after.actions
    version.cause = version.cause.replaced_by(@key_count, real_date(round))
    for try_number in after.helped { version.help.add(Help { key: @key_count, try_number }) }
  }

  for edit saved in @file.rounds { saved.let_help_lapse() }
  @windows[seat].known = @file
}

fn World.follow(edit self, step: Step) {
  match step {
    :press(seat, key) => @press(seat, key)
    :come_back(seat) => {
      quit(@windows[seat].process)
      @windows[seat] = opened_on(@file)
    }
    :move_away => if read_file_bytes(usual_save) is not none {
      remove_file(usual_save)
      (@file, @was_save_replaced) = (Save {}, true)
    }
    :take_copy => if read_file_bytes(usual_save) is some(contents) { @backup = (contents, @file) }
    :put_copy_back => if @backup is some((contents, file)) {
      write_file(usual_save, contents)
      (@file, @was_save_replaced) = (file, true)
    }
    :set_date_back => {
      move_clock(0s - 1h)
      @was_date_set_back = true
    }
    :wait_two_hours => move_clock(2h)
  }
}

// Steps of every kind are drawn equally often, so each of these has a key too.
data Turn { step: Step, seat: Seat, key: Key }

type Turns = List<Turn> where it.size <= 25

fn expect_to_match_model(steps: [Step]) {
  at_home(() => {
    var world = World { windows: List.filled_by(3, _ => opened_on(Save {})) }
    for step in steps {
      world.follow(step)
      expect real_save().visit.round == world.file.visit.round
      for round, version in world.file.rounds {
        expect real_actions(round) == version.actions
        expect helped_in_save(round).has_all(version.helped())

        // Help that has lapsed in one file may come back from another.
        if not world.was_save_replaced { expect helped_in_save(round) == version.helped() }
      }
    }
  })
}

test "the save has the latest round, steps and help that a window or the file had" (turns: Turns)
    with scenarios {
  set_time_limit(120s)
  expect_to_match_model(turns.flat_map(turn => [turn.step, :press(turn.seat, turn.key)]))
}

test "the same steps from two windows are two changes" with scenarios {
  expect_to_match_model([
    :press(2, :flip),
    :come_back(0),
    :press(2, :restart),
    :move_away,
    :press(0, :hint),
    :set_date_back,
    :press(0, :restart),
    :move_away,
    :press(1, :other_round),
    :move_away,
    :press(0, :other_round),
    :set_date_back,
    :press(1, :other_round),
    :set_date_back,
    :press(2, :other_round),
    :move_away,
    :press(1, :flip),
    :set_date_back,
    :press(2, :other_round),
  ])
}

test "two saves may order the same changes differently, once the date has caught up"
    with scenarios {
  expect_to_match_model([
    :press(0, :flip),
    :press(2, :other_round),
    :set_date_back,
    :move_away,
    :press(1, :flip),
    :press(2, :other_round),
    :move_away,
    :press(1, :other_round),
    :wait_two_hours,
    :press(0, :other_round),
    :press(2, :other_round),
  ])
}

type Presses = List<(Key, Bool)> where it.size <= 40

test "one window's save has just its own help, however its keys fall into saves" (presses: Presses)
    with scenarios {
  set_time_limit(120s)
  at_home(() => {
    var window = opened_on(Save {})
    for (key, pauses) in [(Key.flip, false), (:restart, false), (:hint, true)] + presses {
      window.press(key)
      if not pauses { continue }
      wait(1s)
      for round, shown in window.tables { expect helped_in_save(round) == shown.helped }
    }
  })
}

type Leaving = suspend | quit | interrupt | terminate | hang_up

// What comes between two keys.
type Gap = nothing | moment | second | disk_stalls | disk_fills | disk_recovers

type Typing = List<(Gap, Key)> where it.size <= 8

test "every key is saved by the time that the shell has the terminal back" (
  typing: Typing,
  leaving: Leaving,
) with scenarios {
  set_time_limit(120s)
  at_home(() => {
    write_file("/home/notes", "A disk can only stall at a folder that exists.")
    var window = opened_on(Save {})
    for (gap, key) in typing {
      match gap {
        :nothing => {}
        :moment => wait(50ms)
        :second => wait(1s)
        :disk_stalls => set_disk_fault(:stalled("/home"))
        :disk_fills => set_disk_fault(:full)
        :disk_recovers => set_disk_fault(:ok)
      }

      window.press(key)
    }

    // A signal could overtake a key that the game hasn't yet read.
    wait(20ms)
    set_disk_fault(:ok)
    match leaving {
      :suspend => window.process.type_text(ctrl_z)
      :quit => window.process.type_text("q")
      :interrupt => window.process.type_text("\x03")
      :terminate => window.process.signal(:term)
      :hang_up => window.process.signal(:hup)
    }

    if leaving is :suspend {
      wait_for_suspension(window.process, 1s)
    } else {
      expect window.process.wait_for_exit(1s) is not none
    }

    expect real_save().visit.round == window.round
    for round, shown in window.tables {
      expect Table { actions: real_actions(round), helped: helped_in_save(round) } == shown
    }
  })
}
