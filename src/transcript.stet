// A round as it's written down: what the player did, and not where that led.
//
// It's read back by playing it again under the game's own rules. So whatever one says, it can't
// give a position or a time that no play could reach.
import ./game { Action, Game }
import ./kitchen { Move }

pub data Transcript {
  // The steps that undo can take back, from the first.
  actions: List<Action> = [],
  // The time of the fastest win, and the moves that show that it can be done.
  time: Size? = none,
  winning_moves: List<Move> = [],
}

pub fn of(played: Game) -> Transcript {
  Transcript {
    actions: played.actions(),
    time: played.own_time(),
    winning_moves: played.winning_moves(),
  }
}

// Plays this on a new game. Returns none if it can't have happened as it says.
pub fn Transcript.replayed(self, take replay: Game) -> Game? {
  for move in @winning_moves {
    if not replay.make(move) { return none }
  }

  if replay.own_time() != @time { return none }
  for _ in @winning_moves { replay.undo() }

  for action in @actions {
    match action {
      :make(move) => if not replay.make(move) { return none }
      :restart if replay.play.last_step is none => return none
      :restart => replay.restart()
    }
  }

  // A faster win among the steps would have been the player's time.
  if replay.own_time() != @time { return none }
  replay
}
