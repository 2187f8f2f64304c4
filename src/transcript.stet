// A round as it's written down: what the player did, and not where that led.
//
// It's read back by playing it again under the game's own rules. So whatever one says, it can't
// give a position or a time that no play could reach.
import ./game { Action, Game, is_faster }
import ./kitchen { Kitchen, Move }
import ./play { Play }

pub data Transcript {
  // The steps that undo can take back, from the first.
  actions: List<Action> = [],
  // The time of the fastest win, and the moves that show that it can be done.
  time: Size? = none,
  winning_moves: List<Move> = [],
}

pub fn of(played: Game) -> Transcript {
  Transcript {
    actions: played.actions(),
    time: played.own_time(),
    winning_moves: played.winning_moves(),
  }
}

// Returns whether this can have happened as it says, in a round that starts with this kitchen. It
// needs no search, so it's quick enough to ask during play.
pub fn Transcript.is_possible(self, start: Kitchen) -> Bool {
  win = follow(start, @winning_moves.map(move => Action.make(move)), @time) else return false
  time: Size? = if win.kitchen.is_served() { win.clock } else { none }
  time == @time and follow(start, @actions, @time) is not none
}

// Returns where these actions lead. Returns none if one of them can't be taken, or if it wins
// faster than the player's time.
fn follow(start: Kitchen, actions: [Action], time: Size?) -> Play? {
  var reached = Play.new(start)
  for action in actions {
    reached = match action {
      :make(move) if reached.kitchen.allows(move) and not reached.kitchen.is_served() =>
        reached.after(move)
      :restart if reached.last_step is not none => Play.new(start)
      else => return none
    }

    if reached.kitchen.is_served() and is_faster(reached.clock, time) { return none }
  }

  reached
}

// Plays this on a new game. The fastest win comes first, and leaves its time when it's undone.
pub fn Transcript.replayed(self, take replay: Game) -> Game {
  claim result.play.start() == (old replay).play.start()

  for move in @winning_moves { _ = replay.make(move) }
  while replay.can_undo() { replay.undo() }

  for action in @actions {
    match action {
      :make(move) => _ = replay.make(move)
      :restart => replay.restart()
    }
  }

  replay
}
