// A sitting: which round is on the table, and how the others were left. It knows nothing about
// the screen.
import ./game { Game }
import ./kitchen { Move, Pot }
import ./play { Play }
import ./rounds { Round, RoundIndex, rounds }
import ./solvable { every_round_can_be_solved }

// The best that the player has done in a round, from worst to best.
pub type Medal = unserved | served | matched_best

pub type Command = make(Move) | undo | restart | hint | next_round | previous_round

// Something to tell the player about the last key, other than what it did to the kitchen.
pub type Notice = refused(Move) | hint(List<Move>) | best_out_of_reach

pub type App {
  pub readonly round_index: RoundIndex = 0,
  pub readonly game: Game,
  pub readonly medals: List<Medal>,
  pub readonly notice: Notice? = none,
  set_aside: Map<RoundIndex, Game> = Map(),
}

fn new_game(index: RoundIndex) -> Game {
  // The two exceptions add up minutes, and nothing shows that those stay below 2^56.
  claim never panics except [Play.after, Pot.aged]

  proof every_round_can_be_solved(index)
  Game.new(rounds[index].kitchen()) else never
}

pub fn App.new() -> App {
  App { game: new_game(0), medals: List.filled(rounds.size, Medal.unserved) }
}

pub fn App.round(self) -> Round { rounds[@round_index] }

// Returns whether that made a move.
pub fn App.obey(edit self, command: Command) -> Bool {
  @notice = none
  match command {
    :make(move) => return @make(move)
    :undo => @game.undo()
    :restart => @game.restart()
    :hint => @notice = if @game.hint() is some(moves) { :hint(moves) } else { :best_out_of_reach }
    :next_round => @change_round(1)
    :previous_round => @change_round(-1)
  }

  false
}

fn App.make(edit self, move: Move) -> Bool {
  if not @game.make(move) {
    @notice = :refused(move)
    return false
  }

  if @game.is_won() and @medals[@round_index] is not :matched_best {
    @medals[@round_index] = if @game.play.clock == @game.best_time() {
      :matched_best
    } else {
      :served
    }
  }

  true
}

// Moves through the rounds, which form a circle. The round that's left stays as it is.
fn App.change_round(edit self, by: Int) {
  @set_aside[@round_index] = @game
  @round_index = (@round_index + by).floor_mod(rounds.size)
  @game = @set_aside.swap_remove(@round_index) else new_game(@round_index)
}
