// Plays generated keys on the game and on a plain model, and compares the screens.
//
// The model is written from SPEC.md and NOTES.md, and its moves share only the list of rounds with
// the game. It drops the sand a minute at a time, and times the pots by the clock. To judge what a
// remark says is still possible, it asks the solver, which is proved.
import extra/term_ui as ui
import extra/tui
import ./app { App }
import ./fake_screen { Sitting }
import ./kitchen { Glass, Kitchen, Pot }
import ./ledger { Unsaved }
import ./merge { Work, merged }
import ./progress { Progress }
import ./reading { squeezed }
import ./rounds { Round, rounds }
import ./save_format
import ./solver
import ./tone { Tone }
import ./view

// solver.tests checks the solver's times against another model.
const best_times = [3, 5, 8, 9, 7, 11, 11, 11, 13, 14, 17, 19, 27]

data Teapot { title: Text, needs: Int, started: Int? = none, poured: Int? = none }
data Sandglass { above: Int = 0, below: Int }
data Counter { glasses: List<Sandglass>, pots: List<Teapot>, clock: Int = 0 }

fn Counter.new(round: Round) -> Counter {
  Counter {
    glasses: round.capacities.map(below => Sandglass { below }),
    pots: round.teas.map(tea => Teapot { title: tea.title, needs: tea.minutes }),
  }
}

fn Counter.is_won(self) -> Bool {
  @pots.all(pot => pot.started is some(started) and pot.poured == started + pot.needs)
}

// Returns none if the key makes no move.
fn Counter.after(self, key: Char) -> Counter? {
  if @is_won() { return none }
  var next = copy self
  if "123".char_list().find(key) is some(at) {
    glass = try @glasses.get(at)
    next.glasses[at] = Sandglass { above: glass.below, below: glass.above }
  } else if "abcd".char_list().find(key) is some(at) {
    pot = try @pots.get(at)
    if pot.poured is not none { return none }
    if pot.started is none { next.pots[at].started = @clock } else { next.pots[at].poured = @clock }
  } else {
    running = @glasses.count(glass => glass.above > 0)
    if key != ' ' or running == 0 { return none }
    while next.glasses.count(glass => glass.above > 0) == running {
      next.clock += 1
      for edit glass in next.glasses {
        if glass.above > 0 {
          glass = Sandglass { above: glass.above - 1, below: glass.below + 1 }
        }
      }
    }
  }

  next
}

fn Teapot.state(self, clock: Int) -> Text {
  started = @started else return "waiting"
  steeped = (@poured else clock) - started
  if steeped > @needs { return "bitter at {steeped}" }
  if steeped == @needs {
    return if @poured is none { "ready!" } else { "perfect" }
  }

  if @poured is none { "steeped {steeped}" } else { "weak at {steeped}" }
}

data Label { name: Text, state: Text, key: Char, action: Text? }

// The words under each glass and pot, from left to right.
fn Counter.labels(self) -> List<Label> {
  var labels = List<Label>()
  for at, glass in @glasses {
    (name, state) = ("{glass.above + glass.below} min", "▲{glass.above} ▼{glass.below}")
    labels.push(Label { name, state, key: "123".char_list()[at], action: "flip" })
  }

  for at, pot in @pots {
    (name, state) = ("{pot.title} {pot.needs} min", pot.state(@clock))
    action: Text? = if pot.started is none {
      "steep"
    } else if pot.poured is none {
      "pour"
    } else {
      none
    }

    labels.push(Label { name, state, key: "abcd".char_list()[at], action })
  }

  labels
}

// A counter is fresh at the start of its round and just after a restart.
data Step { counter: Counter, is_fresh: Bool, try_name: Size }

fn Step.fresh(round: Round, try_name: Size) -> Step {
  Step { counter: Counter.new(round), is_fresh: true, try_name }
}

// Each round has every step since its start, with the present one last. Every try that's ever begun
// has a name of its own, and a round's first is named by the round's position.
data Model {
  round: Size = 0,
  pasts: List<List<Step>>,
  times: List<Int?>,
  tries_begun: Size = rounds.size,
  helped_tries: Set<Size> = Set(),
  solid_stars: Set<Size> = Set(),
}

fn Model.new() -> Model {
  Model {
    pasts: List.filled_by(rounds.size, at => [Step.fresh(rounds[at], at)]),
    times: List.filled(rounds.size, none),
  }
}

fn Model.marks(self) -> List<Text> {
  List.filled_by(rounds.size, at => match @times[at] {
    none => "·"
    some(time) if time > best_times[at] => "•"
    some(_) => if @solid_stars.has(at) { "★" } else { "☆" }
  })
}

fn Model.step(self) -> Step { @pasts[@round][@pasts[@round].size - 1] }

fn Model.counter(self) -> Counter { @step().counter }

fn Model.is_helped(self) -> Bool { @helped_tries.has(@step().try_name) }

fn Model.has_every_star(self) -> Bool { @marks().all(mark => mark is "★" | "☆") }

fn Model.press(edit self, key: Char) {
  if key == 'n' or (key == '\r' and @counter().is_won()) {
    @round = (@round + 1) % rounds.size
  } else if key == 'p' {
    @round = (@round + rounds.size - 1) % rounds.size
  } else if key == 'u' {
    if @pasts[@round].size > 1 { _ = @pasts[@round].pop() }
  } else if key == 'r' {
    if @step().is_fresh { return }
    @pasts[@round].push(Step.fresh(rounds[@round], @tries_begun))
    @tries_begun += 1
  } else if key == 'h' {
    can_match = @counter().earliest_win(rounds[@round]) == best_times[@round]
    if can_match and not @counter().is_won() { @helped_tries.add(@step().try_name) }
  } else if @counter().after(key) is some(next) {
    if next.is_won() {
      @times[@round] = min(next.clock, @times[@round] else next.clock)
      if next.clock == best_times[@round] and not @is_helped() { @solid_stars.add(@round) }
    }

    @pasts[@round].push(Step { counter: next, is_fresh: false, try_name: @step().try_name })
  }
}

fn expect_to_match(screen: Str, model: Model, has_pictures: Bool) {
  lines = screen.lines().map(line => squeezed(line))
  expect lines[0]
    == "Round {model.round + 1} of 13: {rounds[model.round].title} {model.marks().join("")}"
  yours = if model.times[model.round] is some(time) { " Yours {time} min" } else { "" }
  expect lines[1] == "Clock {model.counter().clock} min Best {best_times[model.round]} min{yours}"
  labels = model.counter().labels()
  if has_pictures {
    row = lines.find(labels.map(label => label.name).join(" ")) else panic("no names in {screen}")
    expect lines[row + 1] == labels.map(label => label.state).join(" ")
    expect lines[row + 2]
      == labels.filter_map(label => "[{label.key}] {try label.action}").join(" ")
  } else {
    for at, label in labels {
      expect lines[2 + at] == "[{label.key}] {label.name} {label.state}"
    }
  }
}

// The clock at the earliest win that can follow, or none if none can.
fn Counter.earliest_win(self, round: Round) -> Int? {
  var kitchen = Kitchen {
    glasses: @glasses.map(glass => Glass { capacity: glass.above + glass.below, top: glass.above }),
    pots: round.teas.map(tea => Pot { tea }),
  }

  for at, pot in @pots {
    started = pot.started else continue
    kitchen.pots[at].stage = if pot.poured is none { :steeping } else { :poured }
    kitchen.pots[at].steeped = (pot.poured else @clock) - started
  }

  @clock + (try solver.fastest(kitchen)).clock
}

// Returns none if one of the keys makes no move.
fn Counter.after_hint(self, hint: Str) -> Counter? {
  var next = copy self
  for key in hint.replace(", then ", "").replace("Space", " ").chars { next = try next.after(key) }
  next
}

fn minutes(count: Int) -> Text {
  if count == 1 { "1 minute" } else { "{count} minutes" }
}

// One sentence about the taste may come between the two ends.
fn is_tasting(said: Str, beginning: Str, end: Str) -> Bool {
  said.strip_prefix(beginning)?.strip_suffix(end) is some(taste) and taste.count(".") == 1
}

fn Teapot.bears_out(self, said: Str, clock: Int) -> Bool {
  started = @started else return false
  extra = (@poured else clock) - started - @needs
  name = if @title == "Chai" { "The chai" } else { "The {@title.lower_ascii()} tea" }
  undo = " Press u to undo."
  if extra > 0 {
    return is_tasting(said, "{name} is bitter, {minutes(extra)} over. ", undo)
  }

  if @poured is none {
    return extra == 0 and said == "{name} is ready. Pour it before any more sand falls."
  }

  if extra == 0 { return is_tasting(said, "{@title}, just right. ", "") }
  if @poured == started {
    return said == "{name} never steeped. That's a cup of hot water.{undo}"
  }

  is_tasting(said, "{name} is weak, {minutes(-extra)} short. ", undo)
}

// This judges the whole remark, and rejects one that it doesn't know. So a new or longer remark
// needs a line here that says when it's true.
fn Model.bears_out(self, said: Str) -> Bool {
  (round, counter, best) = (rounds[@round], @counter(), best_times[@round])
  if said.strip_prefix("Hint: press ")?.strip_suffix(".") is some(hint) {
    return counter.after_hint(hint)?.earliest_win(round) == best
  }

  if said.strip_prefix("Served in {minutes(counter.clock)}, ") is some(verdict) {
    return counter.is_won() and match verdict {
      "and nobody could do it faster. Press Enter to go on." => counter.clock == best
      "and that's the best time in every round. Sit down and have a cup yourself." =>
        counter.clock == best and @has_every_star()
      "the best time, with a hint. Press r to try without, or Enter to go on." =>
        counter.clock == best and @is_helped()
      else => counter.clock > best
        and verdict == "but it can be done in {best}. Press r to try again, or Enter to go on."
    }
  }

  match said {
    "No sand is running. Flip a glass first." => counter.glasses.all(glass => glass.above == 0)
    "That pot has been poured. Press u to undo." => counter.pots.any(pot => pot.poured is not none)
    "The best time can't be matched from here. Undo, and ask again." =>
      counter.earliest_win(round) != best
    "The best time has gone by, but a slower win counts too." => counter.clock > best
    else => said == round.intro or counter.pots.any(pot => pot.bears_out(said, counter.clock))
  }
}

// The remark has the three rows above the list of keys.
fn remark_on(screen: Str) -> Text {
  lines = screen.lines()
  end = lines.find_where(line => line.contains("Space let it fall")) else panic("no list of keys")
  squeezed(lines[end - 3..end].join(" "))
}

// Whatever the game chooses to say has to be true, and a win or a spoiled pot can't go unsaid.
fn expect_true_remark(screen: Str, model: Model, has_just_moved: Bool) {
  said = remark_on(screen)
  expect model.bears_out(said)

  (counter, best) = (model.counter(), best_times[model.round])
  states = counter.pots.map(pot => pot.state(counter.clock))
  is_spoiled = states.any(state => state.starts_with("weak") or state.starts_with("bitter"))
  is_best = counter.is_won() and counter.clock == best
  (is_unaided_best, has_every_star) = (is_best and not model.is_helped(), model.has_every_star())

  expect said.contains("Served in {counter.clock} minutes") == counter.is_won()
  expect said.contains("but it can be done in {best}.") == (counter.is_won() and not is_best)
  expect said.contains("with a hint") == (is_best and model.is_helped())
  expect said.contains("nobody could do it faster") == (is_unaided_best and not has_every_star)
  expect said.contains("the best time in every round") == (is_unaided_best and has_every_star)
  if has_just_moved {
    expect [" is weak,", " is bitter,", " never steeped."].any(words => said.contains(words))
      == is_spoiled
  }
}

// This is one frame of a move that's still being seen, and `counter` is where that move ends. A pot
// is ready just when time stands still and pouring it would make it perfect.
fn expect_true_readiness(frame: tui.Frame, counter: Counter) {
  screen = frame.text()
  is_falling = screen.contains("The sand falls")
  ready = counter.pots.count(pot => {
    pot.poured is none and Teapot { ..pot, poured: counter.clock }.state(counter.clock) == "perfect"
  })

  expect screen.count("ready!") == if is_falling { 0 } else { ready }
  for runs in frame.runs() {
    for run in runs {
      if run.text.trim().starts_with("steeped") { expect run.style == Tone.active.style }
    }
  }
}

// Returns the sitting that a new game would open with, once the changes so far had been saved.
fn after_coming_back() -> App {
  saved = merged(Progress {}, Unsaved.begin_save() else Work {}, Clock.now())
  App.resumed(save_format.decode(save_format.encode(saved))) else panic("the save was refused")
}

// A q quits and comes back, which makes no difference to the model.
fn play_on_both(keys: Str, has_pictures: Bool) {
  var model = Model.new()
  var sitting = Sitting { session: ui.Session.new(if has_pictures { (80, 24) } else { (60, 16) }) }
  for key in keys.chars {
    is_move = model.counter().after(key) is not none
    model.press(key)
    if key == 'q' {
      sitting.state = view.State { app: after_coming_back() }
    } else {
      sitting.session.send_keys("{key}")
    }

    var frame = sitting.frame()

    // This is often enough to see every minute go by, and both halves of a turn.
    while sitting.session.next_timeout() is not none {
      expect_true_readiness(frame, model.counter())
      sitting.session.advance(200ms)
      frame = sitting.frame()
    }

    sitting.session.advance(10s)
    frame = sitting.frame()
    expect_to_match(frame.text(), model, has_pictures)
    expect_true_remark(frame.text(), model, is_move)
  }
}

// Single keys seldom win, so some choices are whole solutions to the first two rounds.
table Choice    | keys: Str {
  flip_first    | "1"
  flip_second   | "2"
  flip_third    | "3"
  pot_a         | "a"
  pot_b         | "b"
  pot_c         | "c"
  pot_d         | "d"
  wait          | " "
  flip_and_wait | "12 "
  undo          | "u"
  restart       | "r"
  hint          | "h"
  next          | "n"
  previous      | "p"
  enter         | "\r"
  come_back     | "q"
  win_first     | "r1a a"
  helped_first  | "rh1a a"
  finish_first  | "a a"
  slow_first    | "r2 1a a"
  win_second    | "r12 a a"
  slow_second   | "r12 1 1a a"
}

type Choices = List<Choice> where it.size <= 30

test "the screen agrees with the model after every key" (choices: Choices, has_pictures: Bool) {
  set_time_limit(120s)
  play_on_both(choices.map(choice => choice.keys).join(""), has_pictures)
}

// Generated keys seldom get far from the first round.
test "every round agrees with the model as it's spoiled, left, won and undone" {
  spoiled = "123abcd a 1b 2 cd".repeat(2) + "n"
  won = rounds.map(round => "ur{round.solution}1u{round.solution.last_bytes(1)}\r")
  play_on_both(spoiled.repeat(rounds.size) + won.join(""), each(true, false))
}

test "undo retraces every move and restart, back to the start of the round" (choices: Choices) {
  set_time_limit(120s)
  keys = choices
    .filter(choice => choice is not :next | :previous | :enter)
    .map(choice => choice.keys)
    .join("")
  play_on_both("{keys}np{"u".repeat(keys.size)}", false)
}

test "a win that's a minute slow isn't called the best, and holds back the last remark" {
  var solutions = rounds.map(round => round.solution)
  solutions[3] = "12 1b 2a 12 1b a"
  play_on_both(solutions.join("\r") + "nnnnr{rounds[3].solution}", true)
}

test "the best time hasn't gone by until the clock is past it" { play_on_both("1 2 ", true) }

test "every round is the same after coming back, with its win and its restart to undo" {
  set_time_limit(120s)
  played = rounds.map(round => "{round.solution}r12a n").join("")
  play_on_both("{played}q{"uuuuuun".repeat(rounds.size)}", false)
}

// Choices among all the keys seldom bring a hint, an undo, a restart and a win together.
table TryChoice | keys: Str {
  flip          | "1"
  finish        | "a a"
  win           | "1a a"
  hint          | "h"
  undo          | "u"
  undo_win      | "uuuu"
  restart       | "r"
  come_back     | "q"
}

type TryChoices = List<TryChoice> where it.size <= 20

test "the stars agree with the model through hints, undos and restarts" (choices: TryChoices) {
  set_time_limit(120s)
  play_on_both(choices.map(choice => choice.keys).join(""), false)
}

test "either star counts toward the best time in every round" {
  set_time_limit(120s)
  helped = rounds.map(round => "h{round.solution}").join("\r")
  play_on_both("{helped}qr{rounds[12].solution}", true)
}
