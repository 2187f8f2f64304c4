// A round as it's written down: what the player did, and not where that led.
//
// It's read back by playing it again under the game's own rules. So whatever one says, it can't
// give a position or a time that no play could reach.
import ./game { Action, Game }
import ./kitchen { Kitchen, Move }
import ./play { Play }
import ./score { Score, is_better, is_faster }
import ./trail {
  Trail, as_actions, is_best_of, is_step, is_trail, is_unbeaten, is_win, restarted, score_of,
  step_has_one_outcome, tries_of,
}

pub data Transcript {
  // The steps that undo can take back, from the first.
  actions: List<Action> = [],
  // Whether each try was helped, from the first. One that isn't listed wasn't.
  help: List<Bool> = [],
  // The time of the fastest win, and the moves that show that it can be done.
  time: Size? = none,
  winning_moves: List<Move> = [],
  is_win_helped: Bool = false,
}

pub fn Transcript.score(self) -> Score? {
  claim result?.time == @time

  score.of(@time, @is_win_helped)
}

pub spec fn Transcript.is_of(self, played: Game) -> Bool {
  @actions == played.history()
    and @help == played.help()
    and @time == played.fastest_win?.clock
    and @is_win_helped == played.is_win_helped
    and if played.fastest_win is some(win) {
      @winning_moves == win.history()
    } else {
      @winning_moves.is_empty()
    }
}

spec fn winning_trail(played: Game) -> [Play] {
  if played.fastest_win is some(win) { win.past() + [win] } else { [Play.new(played.play.start())] }
}

spec fn Transcript.has_trails(self, played: Game) -> Bool {
  is_trail(winning_trail(played), as_actions(@winning_moves), played.play.start())
    and is_unbeaten(@time, winning_trail(played))
    and is_trail(played.past() + [played.play], @actions, played.play.start())
    and is_unbeaten(@time, played.past() + [played.play])
}

proof fn trails_of(written: Transcript, played: Game) {
  require written.is_of(played)
  claim written.has_trails(played)
}

pub fn of(played: Game) -> Transcript {
  claim result.is_of(played)

  Transcript {
    actions: played.actions(),
    help: played.help_by_try(),
    time: played.own_time(),
    winning_moves: played.fastest_win?.moves() else [],
    is_win_helped: played.is_win_helped,
  }
}

// Returns whether this can have happened as it says, in a round that starts with this kitchen. It
// needs no search, so it's quick enough to ask during play.
pub fn Transcript.is_possible(self, start: Kitchen) -> Bool {
  require not start.is_served()

  // What was really played is never refused.
  claim every played: Game {
    if @is_of(played) and played.play.start() == start { result }
  }

  won = follow(start, @winning_actions(), @time)
  reached = follow(start, @actions, @time)
  prove every played: Game {
    if @is_of(played) and played.play.start() == start {
      won?.last() == (played.fastest_win else Play.new(start))
        and reached is some(ends)
        and ends == played.tries()
    }
  } by {
    trails_of(self, played)
  }

  win = won?.last() else return false
  tries = reached else return false
  time: Size? = if win.kitchen.is_served() { win.clock } else { none }
  time == @time and @is_help_possible(tries)
}

// Only a try or a win that there was can have been helped, and no try did better than the score.
fn Transcript.is_help_possible(self, tries: [Play]) -> Bool {
  claim if @help.size <= tries.size
      and (@time is not none or not @is_win_helped)
      and is_best_of(@score(), tries, @help)
      and every last in tries { is_win(last) == last.kitchen.is_served() } {
    result
  }

  if @help.size > tries.size or (@is_win_helped and @time is none) { return false }
  for number, last in tries {
    earned = Score { time: last.clock, is_helped: @help.get(number) == true }
    if last.kitchen.is_served() and is_better(earned, @score()) { return false }
  }

  true
}

// Some of a round's tries, by their numbers.
pub type Tries = Set<Size>

pub fn Transcript.helped_tries(self) -> Tries {
  var numbers: Tries = Set()
  for number, is_helped in @help {
    if is_helped { numbers.add(number) }
  }

  numbers
}

// Marks each of these tries as helped, unless there's no such try or it's past helping.
pub fn Transcript.add_help(edit self, try_numbers: Tries, start: Kitchen) {
  claim self == Transcript { ..old self, help: @help }
  claim every number, is_helped in old @help {
    if is_helped { @help.get(number) == true }
  }

  // A long round isn't played again for nothing.
  if try_numbers.all(number => @help.get(number) == true) { return }

  tries = follow(start, @actions, @time) else return
  for number in try_numbers {
    if tries.get(number) is some(last) and not last.kitchen.is_served() {
      @help.grow_to(number + 1, false)
      @help[number] = true
    }
  }
}

fn Transcript.winning_actions(self) -> List<Action> {
  claim result == as_actions(@winning_moves)

  @winning_moves.map(move => Action.make(move))
}

// Returns where these actions leave each try. Returns none if one of them can't be taken, or if it
// wins faster than the player's time.
fn follow(start: Kitchen, actions: [Action], time: Size?) -> List<Play>? {
  claim every way: Trail {
    if way.is_of(actions, start) and is_unbeaten(time, way.plays) {
      result is some(tries)
        and tries == tries_of(way.plays[..actions.size], actions, way.plays[actions.size])
    }
  }

  claim if result is some(tries) {
    every last in tries { last.start() == start }
  }

  var ended = List<Play>(), reached = Play.new(start)
  for at, action in actions {
    invariant every way: Trail {
      if way.is_of(actions, start) {
        reached == way.plays[at] and ended == restarted(way.plays[..at], actions[..at])
      }
    }

    spec before = reached
    reached = match action {
      :make(move) if reached.kitchen.allows(move) and not reached.kitchen.is_served() =>
        reached.after(move)
      :restart if reached.last_step is not none => {
        ended.push(reached)
        Play.new(start)
      }
      else => return none
    }

    proof step_has_one_outcome(before, action, reached)
    if reached.kitchen.is_served() and is_faster(reached.clock, time) { return none }
  }

  ended + [reached]
}

// Whatever game of its round this was written from, `replay` has the same position and score,
// the same steps to undo, and the same help in each try.
pub spec fn Transcript.is_replayed_by(self, replay: Game) -> Bool {
  every played: Game {
    if @is_of(played) and played.play.start() == replay.play.start() {
      replay.play == played.play
        and replay.past() == played.past()
        and replay.own_score() == played.own_score()
        and replay.help() == played.help()
    }
  }
}

// Plays this on a new game. The fastest win comes first, and leaves its score when it's cleared.
pub fn Transcript.replayed(self, take replay: Game) -> Game {
  proved require replay.past().is_empty()
    and replay.own_time() is none
    and not replay.is_helped
    and not replay.is_won()
  claim result.play.start() == (old replay).play.start()
  claim @is_replayed_by(result)

  take_all(edit replay, @winning_actions(), [@is_win_helped])
  spec won = replay
  prove every played: Game {
    if @is_of(played) and played.play.start() == won.play.start() { won.own_score() == @score() }
  } by {
    trails_of(self, played)
  }

  replay.clear_tries()
  take_all(edit replay, @actions, @help)
  prove every played: Game {
    if @is_of(played) and played.play.start() == won.play.start() {
      replay.play == played.play
        and replay.past() == played.past()
        and replay.own_score() == @score()
        and replay.help() == @help
    }
  } by {
    trails_of(self, played)
    prove Trail { plays: played.past() + [played.play] }.is_of(@actions, won.play.start())
  }

  replay
}

spec fn is_helped_as_listed(played: Game, help: [Bool]) -> Bool {
  every number, is_helped in played.help() { is_helped == (help.get(number) == true) }
}

spec fn is_earned_by_a_try(played: Game) -> Bool {
  any number, last in played.tries() {
    is_win(last) and played.own_score() == score_of(last, number, played.help())
  }
}

fn take_all(edit replay: Game, actions: [Action], help: [Bool]) {
  proved require replay.past().is_empty() and not replay.is_helped and not replay.is_won()

  spec start = (old replay).play.start()
  spec had = (old replay).own_score()
  claim replay.play.start() == start and not is_better(had, replay.own_score())
  claim every way: Trail {
    if way.is_of(actions, start) {
      replay.past() + [replay.play] == way.plays and replay.history() == actions
    }
  }

  claim is_helped_as_listed(replay, help)
  claim replay.own_score() == had or is_earned_by_a_try(replay)

  help_if_listed(edit replay, help)
  for at, action in actions {
    invariant every way: Trail {
      if way.is_of(actions, start) {
        replay.past() == way.plays[..at]
          and replay.play == way.plays[at]
          and replay.history() == actions[..at]
      }
    }

    invariant is_helped_as_listed(replay, help)

    take_one(edit replay, action, help)
  }
}

fn take_one(edit replay: Game, action: Action, help: [Bool]) {
  proved require not replay.play.start().is_served() and is_helped_as_listed(replay, help)

  spec was = old replay
  claim replay.play.start() == was.play.start()
    and not is_better(was.own_score(), replay.own_score())
  claim is_helped_as_listed(replay, help)
  claim every after: Play {
    if is_step(was.play, action, after) {
      replay.play == after
        and replay.is_one_step_after(was)
        and replay.history() == was.history() + [action]
    }
  }

  claim if is_earned_by_a_try(was) or replay.own_score() != was.own_score() {
    is_earned_by_a_try(replay)
  }

  match action {
    :make(move) => {
      _ = replay.make(move)
      prove replay.tries()[..replay.try_number] == was.tries()[..was.try_number]
      prove replay.tries()[replay.try_number] == replay.play
        and replay.help()[replay.try_number] == replay.is_helped
      prove every number, last in was.tries() {
        if is_win(last) {
          replay.tries()[number] == last and replay.help()[number] == was.help()[number]
        }
      }
    }
    :restart => {
      replay.restart()
      help_if_listed(edit replay, help)
      prove every number, last in was.tries() {
        if is_win(last) {
          replay.tries()[number] == last and replay.help()[number] == was.help()[number]
        }
      }
    }
  }
}

// This is done as each try begins, so that its help comes before any win.
fn help_if_listed(edit replay: Game, help: [Bool]) {
  spec was = old replay
  claim replay.play == was.play
    and replay.past() == was.past()
    and replay.history() == was.history()
  claim replay.own_score() == was.own_score() and replay.try_number == was.try_number
  claim replay.help()
    == was.help()[..was.try_number]
      + [was.is_helped or (help.get(was.try_number) == true and not was.is_won())]

  if help.get(replay.try_number) == true { replay.mark_helped() }
}
