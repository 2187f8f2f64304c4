fn green_and_black() -> Game {
  Game.new(Kitchen.new([4, 7], [:green, :black])) else panic("it has a solution")
}

test "a round with no solution isn't offered" {
  expect Game.new(Kitchen.new([4, 6], [:green])) is none
}

test "a slower solution wins too, and then the clock stops" {
  var game = green_and_black()
  green: List<Move> = [:flip(0), :flip(1), :wait, :flip(0), :steep(0), :wait, :pour(0)]
  black: List<Move> = [:steep(1), :wait, :flip(0), :wait, :pour(1)]
  for move in green + black { expect game.make(move) }
  expect game.is_won() and game.play.clock == 12 and game.best_time() == 9
  expect not game.make(:flip(0))
}

test "an impossible move changes nothing" {
  var game = green_and_black()
  expect not game.make(each(Move.wait, Move.pour(0), Move.flip(2), Move.steep(2)))
  expect game == green_and_black()
}

test "undo retraces any play, and restart goes back to its beginning" (moves: List<Move>) {
  var game = green_and_black(), past = List<Game>()
  for move in moves {
    before = game
    if game.make(move) { past.push(before) }
  }

  var restarted = copy game
  restarted.restart()
  expect restarted.play == green_and_black().play
  restarted.undo()
  expect restarted == game
  for earlier in past.reversed() {
    game.undo()
    expect game == Game { ..earlier, fastest_win: restarted.fastest_win }
  }
}

test "a hint is given just when the best time can still be matched" {
  var game = green_and_black()
  expect game.hint() == [:flip(0), :flip(1), :wait]
  for move in [Move.flip(0), Move.wait] { expect game.make(move) }
  expect game.hint() is none
}

test "hints lead to the best time from wherever one is given" (moves: List<Move>) {
  var game = green_and_black()
  for move in moves { _ = game.make(move) }
  while game.hint() is none { game.undo() }
  while not game.is_won() {
    hint = game.hint() else panic("the hints gave out")
    for move in hint { expect game.make(move) }
  }

  expect game.play.clock == 9
}
