// Three windows of the real program share a save, which is also moved away and replaced. A model
// that knows the true order of events says what the save has to hold after each key.
import server/scenarios { HostProcess, move_clock, read_file_bytes, remove_file, wait, write_file }
import ./game { Action }
import ./progress { Progress }
import ./save_format
import ./saving { at_home, open, play, quit, usual_save }

// Flips can't win a round, or put its best time out of reach.
type Key = flip | undo | restart | hint | other_round
type Seat = Size where it < 3

type Step =
  | press(Seat, Key)
  | come_back(Seat)
  | move_away
  | take_copy
  | put_copy_back
  | set_date_back
  | wait_two_hours

// A round as one change left it. The changes are numbered in the order that they were made.
data Version { actions: List<Action> = [], number: Size = 0, replaced: Set<Size> = Set.of([0]) }

// Only the first two rounds are played.
data Save { rounds: List<Version> = [Version {}, Version {}] }

data Window { process: HostProcess, round: Size, on_table: List<List<Action>>, known: Save }

data World {
  windows: List<Window>,
  file: Save = Save {},
  backup: (List<u8>, Save)? = none,
  key_count: Size = 0,
  was_date_set_back: Bool = false,
}

fn real_save() -> Progress {
  contents = read_file_bytes(usual_save) else return Progress {}
  save_format.decode(contents) catch _ { panic("it's refused") }
}

fn opened_on(file: Save) -> Window {
  Window {
    process: open(),
    round: real_save().visit.round,
    on_table: file.rounds.map(version => version.actions),
    known: file,
  }
}

fn real_actions(round: Size) -> List<Action> {
  real_save().entries.get(round)?.transcript.actions else []
}

// Once the date has been set back, no program could order two changes that went to separate files.
// So there the model takes whichever the game kept.
fn World.later(self, one: Version, other: Version, round: Size) -> Version {
  (early, late) = if one.number < other.number { (one, other) } else { (other, one) }
  is_unknown = @was_date_set_back and not late.replaced.has(early.number)
  kept = if is_unknown and real_actions(round) != late.actions { early } else { late }
  Version { ..kept, replaced: one.replaced.union(other.replaced) }
}

fn World.press(edit self, seat: Seat, key: Key) {
  @key_count += 1
  edit window = @windows[seat]
  round = window.round
  before = copy window.on_table[round]
  edit actions = window.on_table[round]
  match key {
    :flip => actions.push(:make(:flip(0)))
    :undo => _ = actions.pop()
    :restart => if actions.last() is some(:make(_)) { actions.push(:restart) }
    :hint => {}
    :other_round => window.round = 1 - round
  }

  was = read_file_bytes(usual_save)
  play(window.process, match key {
    :flip => "1"
    :undo => "u"
    :restart => "r"
    :hint => "h"
    :other_round => if round == 0 { "n" } else { "p" }
  })

  is_changed = window.on_table[round] != before
  has_saved = is_changed or key is :other_round or read_file_bytes(usual_save) != was
  if not has_saved { return }
  for at in 0..2 {
    @file.rounds[at] = @later(@file.rounds[at], @windows[seat].known.rounds[at], at)
  }

  if is_changed {
    edit version = @file.rounds[round]
    (version.actions, version.number) = (@windows[seat].on_table[round], @key_count)
    version.replaced.add(@key_count)
  }

  @windows[seat].known = @file
}

fn World.follow(edit self, step: Step) {
  match step {
    :press(seat, key) => @press(seat, key)
    :come_back(seat) => {
      quit(@windows[seat].process)
      @windows[seat] = opened_on(@file)
    }
    :move_away => if read_file_bytes(usual_save) is not none {
      remove_file(usual_save)
      @file = Save {}
    }
    :take_copy => if read_file_bytes(usual_save) is some(contents) { @backup = (contents, @file) }
    :put_copy_back => if @backup is some((contents, file)) {
      write_file(usual_save, contents)
      @file = file
    }
    :set_date_back => {
      move_clock(0s - 1h)
      @was_date_set_back = true
    }
    :wait_two_hours => move_clock(2h)
  }
}

// Steps of every kind are drawn equally often, so each of these has a key too.
data Turn { step: Step, seat: Seat, key: Key }

type Turns = List<Turn> where it.size <= 25

test "the save has the latest steps that a window or the file had" (turns: Turns) with scenarios {
  set_time_limit(120s)
  at_home(() => {
    var world = World { windows: List.filled_by(3, _ => opened_on(Save {})) }
    for step in turns.flat_map(turn => [turn.step, :press(turn.seat, turn.key)]) {
      world.follow(step)
      for round, version in world.file.rounds { expect real_actions(round) == version.actions }
    }
  })
}
