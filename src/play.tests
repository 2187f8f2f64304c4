fn played(moves: [Move]) -> Play {
  var play = Play.new(Kitchen.new([4, 7], [:green, :black]))
  for move in moves { play = play.after(move) }
  play
}

test "only waiting moves the clock" {
  expect played([:flip(0), :flip(1), :steep(0), :pour(0)]).clock == 0
  expect played([:flip(0), :flip(1), :wait, :flip(1), :wait]).clock == 8
}

test "a play remembers its moves" {
  expect played([:flip(1), :steep(0), :wait]).moves() == [:flip(1), :steep(0), :wait]
}

test "undo takes back one move and its time, and does nothing at the start" {
  expect played([:flip(1), :steep(0), :wait]).undone() == played([:flip(1), :steep(0)])
  expect played([]).undone() == played([])
}

test "a very long play can be listed and dropped" {
  expect played(List.filled(300_000, Move.flip(0))).moves().size == 300_000
}
