const start = Kitchen.new([3, 5], [:green])

fn first_cup() -> Game { Game.new(start) else panic("it has a solution") }

const in_three: List<Move> = [:flip(0), :steep(0), :wait, :pour(0)]
const in_six: List<Move> = [:flip(0), :wait, :flip(0), :steep(0), :wait, :pour(0)]

// Single moves seldom win.
type Choice = make(Move) | undo | restart | help | win_fast | win_slowly

test "any game is played back with its position, its time, its help and all its steps" (
  choices: List<Choice>,
) {
  var played = first_cup()
  for choice in choices {
    match choice {
      :make(move) => _ = played.make(move)
      :undo => played.undo()
      :restart => played.restart()
      :help => played.mark_helped()
      :win_fast | :win_slowly => {
        played.restart()
        for move in if choice is :win_fast { in_three } else { in_six } { expect played.make(move) }
      }
    }
  }

  expect of(played).is_possible(start)

  // Another window's hint can name any try, and mustn't get the save refused.
  var hinted = of(played)
  for try_number in reverse 0..played.try_number + 2 {
    hinted.add_help(Set.of([try_number]), start)
    expect hinted.is_possible(start)
  }

  var replay = of(played).replayed(first_cup())
  for _ in 0..=(in_six.size + 1) * choices.size {
    expect replay.play == played.play and replay.own_score() == played.own_score()
    expect replay.is_helped == played.is_helped
    replay.undo()
    played.undo()
  }
}

test "what no play could reach is refused" {
  for impossible in [
    Transcript { actions: [:make(:flip(2))] },
    Transcript { actions: [:make(:wait)] },
    Transcript { actions: [:make(:pour(0))] },
    Transcript { actions: [:restart] },
    Transcript { actions: [:make(:flip(0)), :restart, :restart] },
    Transcript { help: [false, true] },
    Transcript { is_win_helped: true },
    Transcript { time: 3 },
    Transcript { time: 2, winning_moves: in_three },
    // Four minutes is over the best, but no win takes that long.
    Transcript { time: 4, winning_moves: in_three },
    Transcript { time: 3, winning_moves: in_three[..3] },
  ] {
    expect not impossible.is_possible(start)
  }
}

test "steps that win need a time that's as fast, and can't go on" {
  won = in_three.map(move => Action.make(move))
  for impossible in [
    Transcript { actions: won },
    Transcript { actions: won, time: 3 },
    Transcript { actions: won, time: 6, winning_moves: in_six },
    Transcript { actions: won + [:make(:flip(0))], time: 3, winning_moves: in_three },
  ] {
    expect not impossible.is_possible(start)
  }
}

test "a hollow star is refused if a try has won in the best time without help" {
  won = in_three.map(move => Action.make(move))
  hollow = Transcript {
    actions: each(won, won + [:restart]),
    time: 3,
    winning_moves: in_three,
    is_win_helped: true,
  }

  expect not hollow.is_possible(start) and Transcript { ..hollow, help: [true] }.is_possible(start)
}
