// Says when a series of plays is one that the rules allow. None of this runs in the game.
import ./game { Action }
import ./kitchen { Kitchen, Move }
import ./play { Play }
import ./score { Score, is_better }

// The action is allowed, and this is where it leads.
pub spec fn is_step(before: Play, action: Action, after: Play) -> Bool {
  match action {
    :make(move) => not before.kitchen.is_served() and after.follows(before, move)
    :restart => before.last_step is not none and after == Play.new(before.start())
  }
}

// A claim about every Trail covers series of any length, where one about every list wouldn't.
pub spec data Trail { plays: List<Play> }

// These actions lead from the start of a round through each of these plays in turn.
pub spec fn is_trail(plays: [Play], actions: [Action], start: Kitchen) -> Bool {
  plays.size == actions.size + 1
    and plays[0] == Play.new(start)
    and every at, action in actions { is_step(plays[at], action, plays[at + 1]) }
}

pub spec fn Trail.is_of(self, actions: [Action], start: Kitchen) -> Bool {
  is_trail(@plays, actions, start)
}

pub spec fn as_actions(moves: [Move]) -> [Action] { moves.map(move => Action.make(move)) }

// Where each try of a trail stands: at the play before each restart, and at the last play.
pub spec fn tries_of(past: [Play], actions: [Action], last: Play) -> [Play] {
  restarted(past, actions) + [last]
}

pub spec fn restarted(past: [Play], actions: [Action]) -> [Play] {
  (some(before), some(action)) = (past.last(), actions.last()) else return []
  earlier = restarted(past[..past.size - 1], actions[..actions.size - 1])
  if action is :restart { earlier + [before] } else { earlier }
}

// Its own moves make a trail, so none of them follows a win.
pub spec fn stops_at_win(last: Play) -> Bool {
  is_trail(last.past() + [last], as_actions(last.history()), last.start())
}

// A kitchen with no pots is served from the start, but it takes a move to win.
pub spec fn is_win(reached: Play) -> Bool {
  reached.kitchen.is_served() and reached.last_step is not none
}

// None of these plays wins faster than this time, or wins at all if there's no time.
pub spec fn is_unbeaten(time: Size?, plays: [Play]) -> Bool {
  every reached in plays {
    if is_win(reached) { time is some(minutes) and minutes <= reached.clock }
  }
}

// None of these tries is won with a better score than this one.
pub spec fn is_best_of(best: Score?, tries: [Play], help: [Bool]) -> Bool {
  every number, last in tries {
    if is_win(last) { not is_better(score_of(last, number, help), best) }
  }
}

pub spec fn score_of(win: Play, try_number: Int, help: [Bool]) -> Score {
  Score { time: win.clock, is_helped: help.get(try_number) == true }
}

pub proof fn step_has_one_outcome(before: Play, action: Action, after: Play) {
  require is_step(before, action, after)
  claim every other: Play {
    if is_step(before, action, other) { other == after }
  }
}
