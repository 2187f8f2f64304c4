// One round in progress: what the player has done, and the best that could be done.
import ./kitchen { Kitchen, Move }
import ./play { Play }
import ./score { Score, better_of, is_better }
import ./solver { solves }
import ./trail { as_actions, is_best_of, is_trail, is_unbeaten, is_win, stops_at_win, tries_of }

// One step that undo can take back.
pub type Action = make(Move) | restart

pub type Game {
  pub readonly play: Play,
  solution: Play,
  // A try runs from the start or a restart to the next restart. They're numbered from 0.
  pub readonly try_number: Size = 0,
  // Whether a hint has named keys to press in this try.
  pub readonly is_helped: Bool = false,
  // The player's own best, which neither undo nor restart takes away.
  pub readonly fastest_win: Play? = none,
  // Whether every win in that time was helped.
  pub readonly is_win_helped: Bool = false,
  // The game as the last restart found it. It's shared, as a play's past is.
  before_restart: Frozen<Game>? = none,
}
  // The best time can be matched.
  claim solves(@solution, @play.start())

  // It can't be beaten.
  claim every other: Play {
    if solves(other, @play.start()) { other.clock >= @solution.clock }
  }

  // The player's own time is that of a real win.
  claim if @fastest_win is some(win) { solves(win, @play.start()) }

  // Undoing a restart stays in the same round.
  claim if @before_restart is some(earlier) { earlier.play.start() == @play.start() }

  // The rules allow every step that's kept, and none of them wins faster than the player's time.
  claim is_trail(@past() + [@play], @history(), @play.start())
  claim is_unbeaten(@fastest_win?.clock, @past() + [@play])
  claim stops_at_win(@play)
  claim if @fastest_win is some(win) { is_win(win) and stops_at_win(win) }

  // No try that's kept has done better than the player's score, and only a win can be helped.
  claim @tries().size == @try_number + 1 and @help().size == @try_number + 1
  claim is_best_of(score.of(@fastest_win?.clock, @is_win_helped), @tries(), @help())
  claim if @is_win_helped { @fastest_win is not none }

// The moves and restarts that led here, from the first.
pub spec fn Game.history(self) -> [Action] {
  earlier = @before_restart else return as_actions(@play.history())
  earlier.history() + [Action.restart] + as_actions(@play.history())
}

// What undo can go back to: the play from before each move and each restart, from the first.
pub spec fn Game.past(self) -> [Play] {
  earlier = @before_restart else return @play.past()
  earlier.past() + [earlier.play] + @play.past()
}

// Where each try stands, from the first to this one.
pub spec fn Game.tries(self) -> [Play] { tries_of(@past(), @history(), @play) }

// Whether each try was helped, from the first to this one.
pub spec fn Game.help(self) -> [Bool] { earlier_help(@before_restart) + [@is_helped] }

spec fn earlier_help(before_restart: Frozen<Game>?) -> [Bool] {
  earlier = before_restart else return []
  earlier_help(earlier.before_restart) + [earlier.is_helped]
}

// This is `before` with one more step, so nothing that undo could go back to is lost.
pub spec fn Game.is_one_step_after(self, before: Game) -> Bool {
  @past() == before.past() + [before.play]
}

// Returns none if the round can't be solved.
pub fn Game.new(start: Kitchen) -> Game? {
  claim if result is some(game) { game.play == Play.new(start) and game.past().is_empty() }
  claim if result is some(game) { game.own_time() is none and game.help() == [false] }
  claim every play: Play {
    if solves(play, start) { result is not none }
  }

  Game { play: Play.new(start), solution: try solver.fastest(start) }
}

pub fn Game.is_won(self) -> Bool {
  claim result
    == every pot in @play.kitchen.pots { pot.stage is :poured and pot.steeped == pot.tea.minutes }

  @play.kitchen.is_served()
}

pub fn Game.best_time(self) -> Size {
  claim any play: Play { solves(play, @play.start()) and play.clock == result }
  claim every play: Play {
    if solves(play, @play.start()) { play.clock >= result }
  }

  // Nobody ever finishes ahead of the time that they were told was the best.
  claim if @is_won() { @play.clock >= result }

  @solution.clock
}

// Returns the time of the player's fastest win, or none before the first.
pub fn Game.own_time(self) -> Size? {
  claim result == @own_score()?.time
  claim if result is some(time) { time >= @best_time() }

  @fastest_win?.clock
}

pub fn Game.own_score(self) -> Score? { score.of(@fastest_win?.clock, @is_win_helped) }

// What this try has earned, if it's won.
pub spec fn Game.winning_score(self) -> Score? {
  if @is_won() { Score { time: @play.clock, is_helped: @is_helped } } else { none }
}

// Returns false if the move isn't possible. A win stops the clock, so no move follows one.
pub fn Game.make(edit self, move: Move) -> Bool {
  claim result == ((old @play).kitchen.allows(move) and not (old self).is_won())
  claim if result {
    @play.follows(old @play, move) and @is_one_step_after(old self)
  } else {
    self == old self
  }

  // A win is scored by the help of its own try, which no move changes.
  claim @own_score()
    == better_of((old self).own_score(), if result { @winning_score() } else { none })
  claim @help() == (old self).help() and @is_helped == old @is_helped

  if @is_won() or not @play.kitchen.allows(move) { return false }
  next = @play.after(move)
  earned = Score { time: next.clock, is_helped: @is_helped }
  if next.kitchen.is_served() and is_better(earned, @own_score()) {
    (@fastest_win, @is_win_helped) = (next, @is_helped)
  }

  @play = next
  true
}

pub fn Game.can_undo(self) -> Bool {
  claim result == not @past().is_empty()

  @play.last_step is not none or @before_restart is not none
}

// Takes back the last move or restart.
pub fn Game.undo(edit self) {
  claim if (old self).past().is_empty() {
    self == old self
  } else {
    (old self).is_one_step_after(self)
  }

  claim @play.start() == (old @play).start() and @own_score() == (old self).own_score()

  // Undoing a restart drops the try that it began, and no other undo takes help away.
  spec help = (old self).help()
  claim @help()
    == if (old self).history().last() == :restart { help[..help.size - 1] } else { help }

  // The steps only run out at the start of the round.
  claim if @past().is_empty() { @play == Play.new(@play.start()) }

  if @play.last_step is none and @before_restart is some(earlier) {
    (@try_number, @is_helped) = (earlier.try_number, earlier.is_helped)
    (@play, @before_restart) = (copy earlier.play, earlier.before_restart)
  } else {
    @play = @play.undone()
  }
}

pub fn Game.restart(edit self) {
  claim @play == Play.new((old @play).start()) and @own_score() == (old self).own_score()
  claim @help() == (old self).help() + if (old @play).last_step is none { [] } else { [false] }
  claim if (old @play).last_step is none { self == old self } else { @is_one_step_after(old self) }

  if @play.last_step is none { return }
  @before_restart = Frozen.of(copy self)
  (@try_number, @is_helped) = (@try_number + 1, false)
  while @play.last_step is not none { @play = @play.undone() }
}

// A try that's won is past helping.
pub fn Game.mark_helped(edit self) {
  claim self == Game { ..old self, is_helped: old @is_helped or not @is_won() }

  if not @is_won() { @is_helped = true }
}

// Begins the round afresh, with no steps and no help. Only the player's own best stays.
pub fn Game.clear_tries(edit self) {
  claim @play.start() == (old @play).start() and @past().is_empty() and not @is_helped
  claim @own_score() == (old self).own_score()

  while @can_undo() { @undo() }
  @is_helped = false
}

pub fn Game.help_by_try(self) -> List<Bool> {
  claim result == @help()

  var backward = List<Bool>(), rest = self
  loop {
    invariant rest.help() + backward.reversed() == @help()

    backward.push(rest.is_helped)
    earlier = rest.before_restart else return backward.reversed()
    rest = earlier.value
  }
}

pub fn Game.actions(self) -> List<Action> {
  claim result == @history()

  var backward = List<Action>(), rest = self
  loop {
    invariant rest.history() + backward.reversed() == @history()

    backward.append(rest.play.moves().map(move => Action.make(move)).reversed())
    earlier = rest.before_restart else return backward.reversed()
    backward.push(:restart)
    rest = earlier.value
  }
}

// Going on from here as `rest` does would serve the tea within the best time.
pub spec fn Game.is_matched_by(self, rest: Play) -> Bool {
  solves(rest, @play.kitchen) and @play.clock + rest.clock <= @solution.clock
}

pub spec fn Game.can_match_best(self) -> Bool {
  any rest: Play { @is_matched_by(rest) }
}

// These moves begin a way to match the best time, and go as far as its next wait or its end.
pub spec fn Game.is_good_hint(self, moves: [Move]) -> Bool {
  any rest: Play {
    @is_matched_by(rest)
      and moves.is_prefix_of(rest.history())
      and (moves.last() == :wait or moves == rest.history())
  }
}

// Returns the next moves toward the best time, up to and including a wait. Returns none if the best
// time can no longer be matched from here.
pub fn Game.hint(self) -> List<Move>? {
  claim (result is not none) == @can_match_best()
  claim if result is some(moves) { @is_good_hint(moves) }

  rest = try solver.fastest(@play.kitchen)
  if @play.clock + rest.clock > @best_time() { return none }
  moves = rest.moves()
  if moves.find(:wait) is some(at) { copy moves[..at + 1] } else { moves }
}
