fn after_moves(moves: [Move]) -> Kitchen {
  var kitchen = Kitchen.new([4, 7], [:green, :black])
  for move in moves { kitchen = kitchen.after(move) }
  kitchen
}

fn tops(moves: [Move]) -> List<Size> { after_moves(moves).glasses.map(glass => glass.top) }

test "waiting stops when the first glass runs out" {
  expect tops([:flip(0), :flip(1), :wait]) == [0, 3]
  expect tops([:flip(1), :wait]) == [0, 0]
}

test "a half-drained glass that's flipped runs for as long as it had run" {
  expect tops([:flip(0), :flip(1), :wait, :flip(1)]) == [0, 4]
  expect after_moves([:flip(0), :flip(1), :wait, :flip(1)]).minutes_for(:wait) == 4
}

test "flipping a glass twice changes nothing" {
  expect tops([:flip(0), :flip(1), :wait, :flip(1), :flip(1)]) == [0, 3]
}

test "time can't pass unless a glass is running" {
  expect not after_moves([]).allows(:wait) and not after_moves([:flip(0), :wait]).allows(:wait)
}

test "a pot is started once and poured once" {
  expect not after_moves([]).allows(:pour(0))
  expect not after_moves([:steep(0)]).allows(:steep(0))
  poured = after_moves([:steep(0), :pour(0)])
  expect not poured.allows(:steep(0)) and not poured.allows(:pour(0))
}

test "only a pot that's steeping gets stronger" {
  kitchen = after_moves([:flip(0), :flip(1), :wait, :steep(0), :wait, :pour(0), :flip(0), :wait])
  expect kitchen.pots == [Pot { tea: :green, stage: :poured, steeped: 3 }, Pot { tea: :black }]
  expect not kitchen.is_spoiled() and not kitchen.is_served()
}

test "a pot is spoiled if it's poured early or left too long" {
  expect not after_moves([:flip(0), :steep(1), :wait]).is_spoiled()
  expect after_moves([:flip(0), :steep(1), :wait, :pour(1)]).is_spoiled()
  expect after_moves([:flip(0), :steep(0), :wait]).is_spoiled()
}
