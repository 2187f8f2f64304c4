// A sitting: which round is on the table, and how the others were left. It knows nothing about
// the screen.
import ./game { Game }
import ./kitchen { Move }
import ./rounds { Round, rounds }

pub type RoundIndex = Size where it < rounds.size

// The best that the player has done in a round, from worst to best.
pub type Medal = unserved | served | matched_best

// Something to tell the player about the last key, other than what it did to the kitchen.
pub type Notice = refused(Move)

pub type App {
  pub readonly round_index: RoundIndex = 0,
  pub readonly game: Game,
  pub readonly medals: List<Medal>,
  pub readonly notice: Notice? = none,
  set_aside: Map<RoundIndex, Game> = Map(),
}

fn new_game(round: Round) -> Game {
  Game.new(round.kitchen()) else panic("the tests solve every round")
}

pub fn App.new() -> App {
  App { game: new_game(rounds[0]), medals: List.filled(rounds.size, Medal.unserved) }
}

pub fn App.round(self) -> Round { rounds[@round_index] }

pub fn App.make(edit self, move: Move) {
  @notice = if @game.make(move) { none } else { :refused(move) }
  if not @game.is_won() { return }
  if @game.play.clock == @game.best_time() {
    @medals[@round_index] = :matched_best
  } else if @medals[@round_index] is :unserved {
    @medals[@round_index] = :served
  }
}

// One key both starts a pot and pours it.
pub fn App.tend_pot(edit self, at: Size) {
  @make(if @game.play.kitchen.allows(:steep(at)) { :steep(at) } else { :pour(at) })
}

pub fn App.undo(edit self) {
  @notice = none
  @game.undo()
}

pub fn App.restart(edit self) {
  @notice = none
  @game.restart()
}

// Moves through the rounds, which form a circle. The round that's left stays as it is.
pub fn App.change_round(edit self, by: Int) {
  @notice = none
  @set_aside[@round_index] = @game
  @round_index = (@round_index + by).floor_mod(rounds.size)
  @game = @set_aside.swap_remove(@round_index) else new_game(@round())
}
