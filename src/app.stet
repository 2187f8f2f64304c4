// A sitting: which round is on the table, and how the others were left. It knows nothing about
// the screen.
import ./game { Game }
import ./kitchen { Move, Pot }
import ./play { Play }
import ./progress { Progress }
import ./rounds { Round, RoundIndex, round_after, round_before, rounds }
import ./score { Score, better_of }
import ./solvable { every_round_can_be_solved }
import ./solver { solves }

// The best that the player has done in a round, from worst to best.
pub type Mark = unserved | served | matched_with_help | matched_best

pub type Command =
  | make(Move)
  | undo
  | restart
  | hint
  | next_round
  | previous_round
  | go_to(RoundIndex)

// What a command did. A round is rewound by an undo or a restart that has something to take back.
// It's helped by the first hint that names keys in a try.
pub type Effect = nothing | moved | rewound | helped | went_to_round

// Something to tell the player about the last key, other than what it did to the kitchen.
pub type Notice = refused(Move) | hint(List<Move>) | best_out_of_reach

pub type App {
  pub readonly round_index: RoundIndex = 0,
  pub readonly game: Game,
  pub readonly notice: Notice? = none,
  set_aside: Map<RoundIndex, Game> = Map(),
}
  // Each game is of its own round, so its best time is that round's.
  claim @game.play.start() == rounds[@round_index].kitchen()
  claim every index, left in @set_aside { left.play.start() == rounds[index].kitchen() }

  // What the player is told about the best time is true of the game as it stands.
  claim if @notice is some(:hint(moves)) { @game.is_good_hint(moves) }
  claim if @notice is some(:best_out_of_reach) { not @game.can_match_best() }

  // Nobody is told what to press in a try that could still earn a solid star.
  claim if @notice is some(:hint(_)) { @game.is_helped or @game.is_won() }

  // Nothing makes the player's score in a round worse, so nothing takes a time or a mark away.
  claim every method {
    every index: RoundIndex {
      @score_in(index) == better_of(@score_in(index), (old self).score_in(index))
    }
  }

// What a win deserves. Either star is for a time that no play could beat.
pub spec fn mark_for(best_win: Score?, index: RoundIndex) -> Mark {
  win = best_win else return :unserved
  is_unbeaten = every other: Play {
    if solves(other, rounds[index].kitchen()) { other.clock >= win.time }
  }

  if not is_unbeaten { :served } else if win.is_helped { :matched_with_help } else { :matched_best }
}

// Where the player has got to in any round, whether or not it's on the table.
pub spec fn App.play_in(self, index: RoundIndex) -> Play {
  if index == @round_index { return @game.play }
  if @set_aside.get(index) is some(left) { left.play } else { Play.new(rounds[index].kitchen()) }
}

// What undo can go back to in any round.
pub spec fn App.past_in(self, index: RoundIndex) -> [Play] {
  if index == @round_index { return @game.past() }
  if @set_aside.get(index) is some(left) { left.past() } else { [] }
}

// Whether each try was helped in any round.
pub spec fn App.help_in(self, index: RoundIndex) -> [Bool] { @game_in(index)?.help() else [false] }

fn new_game(index: RoundIndex) -> Game {
  // The two exceptions add up minutes, and nothing shows that those stay below 2^56.
  claim never panics except [Play.after, Pot.aged]
  claim result.play == Play.new(rounds[index].kitchen()) and result.past().is_empty()
  claim result.own_time() is none and result.help() == [false]

  proof every_round_can_be_solved(index)
  Game.new(rounds[index].kitchen()) else never
}

pub fn App.new() -> App {
  claim result.round_index == 0 and every index: RoundIndex { result.own_time(index) is none }
  claim every index: RoundIndex {
    result.play_in(index) == Play.new(rounds[index].kitchen()) and result.past_in(index).is_empty()
  }

  App { game: new_game(0) }
}

// Returns the sitting that was saved, or none if no play could reach it.
pub fn App.resumed(saved: Progress) -> App? {
  claim (result is not none)
    == every index, entry in saved.entries { entry.transcript.is_possible(rounds[index].kitchen()) }
  claim if result is some(sitting) {
    sitting.round_index == saved.visit.round and every index, entry in saved.entries {
      sitting.game_in(index) is some(found) and entry.transcript.is_replayed_by(found)
    }
  }

  var set_aside = Map<RoundIndex, Game>()
  for index, entry in saved.entries {
    invariant every at, left in set_aside { left.play.start() == rounds[at].kitchen() }
    invariant every at, done in saved.entries {
      _rest.has(at)
        or (done.transcript.is_possible(rounds[at].kitchen())
          and set_aside.get(at) is some(found)
          and done.transcript.is_replayed_by(found))
    }

    if not entry.transcript.is_possible(rounds[index].kitchen()) { return none }
    set_aside[index] = entry.transcript.replayed(new_game(index))
  }

  round_index = saved.visit.round
  on_table = set_aside.swap_remove(round_index) else new_game(round_index)
  App { round_index, game: on_table, set_aside }
}

pub fn App.round(self) -> Round { rounds[@round_index] }

// The round on the table can be served in this time, and no sooner.
pub fn App.best_time(self) -> Size {
  claim any play: Play { solves(play, @round().kitchen()) and play.clock == result }
  claim every play: Play {
    if solves(play, @round().kitchen()) { play.clock >= result }
  }

  @game.best_time()
}

// Returns none for a round that hasn't been opened.
fn App.game_in(self, index: RoundIndex) -> read Game? {
  if index == @round_index { @game } else { @set_aside.get(index) }
}

// Returns the time of the player's fastest win in any round.
pub fn App.own_time(self, index: RoundIndex) -> Size? {
  claim result == @score_in(index)?.time

  // Some play serves the round in just that time, so it's never under the best.
  claim if result is some(time) {
    any play: Play { solves(play, rounds[index].kitchen()) and play.clock == time }
  }

  (try @game_in(index)).own_time()
}

pub spec fn App.score_in(self, index: RoundIndex) -> Score? { (try @game_in(index)).own_score() }

pub fn App.mark(self, index: RoundIndex) -> Mark {
  claim result == mark_for(@score_in(index), index)

  opened = @game_in(index) else return :unserved
  time = opened.own_time() else return :unserved
  if time > opened.best_time() { return :served }
  if opened.is_win_helped { :matched_with_help } else { :matched_best }
}

pub fn App.marks(self) -> List<Mark> { List.filled_by(rounds.size, index => @mark(index)) }

// The round isn't won, and has a move standing since its start or its last restart.
pub fn App.is_under_way(self, index: RoundIndex) -> Bool {
  @game_in(index) is some(opened) and not opened.is_won() and opened.play.last_step is not none
}

pub fn App.obey(edit self, command: Command) -> Effect {
  spec index = old @round_index
  spec was = old @game.play
  spec past = (old @game).past()
  spec help = (old @game).help()

  // A move is made whenever the rules allow it, until the round is won.
  claim (result is :moved)
    == (command is :make(move) and was.kitchen.allows(move) and not was.kitchen.is_served())

  // Every change is reported, so that it can be saved, and just looking at a round is no change.
  claim (result is :moved | :rewound) == (@past_in(index) != past or @play_in(index) != was)
  claim (result is :helped) == (command is :hint and @help_in(index) != help)
  claim (result is :went_to_round) == (command is :next_round | :previous_round | :go_to(_))

  // Nothing but a move, undo or restart changes a round, so time stands still otherwise.
  claim match command {
    :make(move) if result is :moved => @game.play.follows(was, move)
    :undo => @game.play == (past.last() else was)
    :restart => @game.play == Play.new(rounds[index].kitchen())
    else => @play_in(index) == was
  }

  // No work is lost. A move or a restart adds one step to undo, and only undo takes one away.
  claim @past_in(index) == match command {
    :make(_) if result is :moved => past + [was]
    :restart if was.last_step is not none => past + [was]
    :undo if not past.is_empty() => past[..past.size - 1]
    else => past
  }

  // A hint that names keys helps its try. Only a restart begins another, and only undo ends that.
  claim @help_in(index) == match command {
    :hint if @notice is some(:hint(_)) and not was.kitchen.is_served() =>
      help[..help.size - 1] + [true]
    :restart if was.last_step is not none => help + [false]
    :undo if (old @game).history().last() == :restart => help[..help.size - 1]
    else => help
  }

  claim every other: RoundIndex {
    other == index
      or (@play_in(other) == (old self).play_in(other)
        and @past_in(other) == (old self).past_in(other)
        and @help_in(other) == (old self).help_in(other))
  }

  claim @round_index == match command {
    :next_round => if index == rounds.size - 1 { 0 } else { index + 1 }
    :previous_round => if index == 0 { rounds.size - 1 } else { index - 1 }
    :go_to(chosen) => chosen
    else => index
  }

  // Asking for a hint always gets an answer.
  claim if command is :hint { @notice is some(:hint(_) | :best_out_of_reach) }

  // A search is slower than a held key repeats, so none is made for an answer that's known.
  claim before solver.fastest(_) {
    match command {
      :hint => old @notice is not some(:hint(_) | :best_out_of_reach)
      :next_round => not (old @set_aside).has((index + 1) % rounds.size)
      :previous_round => not (old @set_aside).has((index - 1).floor_mod(rounds.size))
      :go_to(chosen) => chosen != index and not (old @set_aside).has(chosen)
      else => false
    }
  }

  // The player's score only changes when a move wins its round faster, or as fast and without help.
  claim every at: RoundIndex {
    earned = if result is :moved and at == index { @game.winning_score() } else { none }
    @score_in(at) == better_of((old self).score_in(at), earned)
  }

  // A helped try never earns a solid star, in its own round or any other.
  claim every at: RoundIndex {
    if mark_for(@score_in(at), at) is :matched_best and (at != index or help.last() == true) {
      mark_for((old self).score_in(at), at) is :matched_best
    }
  }

  // Any other command clears the answer, so one that's still here is still true.
  if command is :hint and @notice is some(:hint(_) | :best_out_of_reach) { return :nothing }

  @notice = none
  match command {
    :make(move) => @make(move)
    :undo if @game.can_undo() => {
      @game.undo()
      :rewound
    }
    :restart if @game.play.last_step is not none => {
      @game.restart()
      :rewound
    }
    :undo | :restart => :nothing
    :hint => @give_hint()
    :next_round => @go_to(round_after(@round_index))
    :previous_round => @go_to(round_before(@round_index))
    :go_to(chosen) => @go_to(chosen)
  }
}

fn App.make(edit self, move: Move) -> Effect {
  proved require @notice is none

  if not @game.make(move) {
    @notice = :refused(move)
    return :nothing
  }

  :moved
}

fn App.give_hint(edit self) -> Effect {
  @notice = if @game.hint() is some(moves) { :hint(moves) } else { :best_out_of_reach }
  if @notice is some(:best_out_of_reach) or @game.is_won() or @game.is_helped { return :nothing }
  @game.mark_helped()
  :helped
}

// The round that's left stays as it is.
fn App.go_to(edit self, index: RoundIndex) -> Effect {
  proved require @notice is none

  @set_aside[@round_index] = @game
  @round_index = index
  @game = @set_aside.swap_remove(@round_index) else new_game(@round_index)
  :went_to_round
}
