// The game as a whole, from its keys to its screen.
import ./fake_screen { Sitting, screen_after, to_green_and_black }
import ./kitchen { Move }
import ./rounds { rounds }
import ./solver

test "the screen shows the clock, the best time, the sand and the tea" {
  screen = screen_after("{to_green_and_black}12 b")
  for text in [
    "Round 4 of 13", "Clock 4 min", "Best 9 min", "▲0 ▼4", "▲3 ▼4", "Black 5 min", "steeped 0",
  ] {
    expect screen.contains(text)
  }
}

fn key_for(move: Move) -> Char {
  match move {
    :flip(at) => "123".char_list()[at]
    :steep(at) | :pour(at) => "abcd".char_list()[at]
    :wait => ' '
  }
}

test "every round's best time can be matched from the keyboard" {
  var sitting = Sitting {}
  for index, round in rounds {
    best = solver.fastest(round.kitchen()) else panic("it has a solution")
    screen = sitting.press(best.moves().map(move => "{key_for(move)}").join(""))
    expect screen.contains("Clock {best.clock} min   Best {best.clock} min")
    expect sitting.state.app.mark(index) == :matched_best
    expect screen.contains("best time in every round") == (index == rounds.size - 1)
    _ = sitting.press("\r")
  }

  expect sitting.state.app.round_index == 0
}

test "no keys break the game, or win it ahead of the best time" (choices: List<u8>) {
  var sitting = Sitting {}
  _ = sitting.press("")
  for choice in choices.first_items(60) {
    events = sitting.session.active_events()
    sitting.session.send_event(events[choice % events.size])
    _ = sitting.watch(Duration.from_ms(choice))
    game = sitting.state.app.game
    expect not game.is_won() or game.play.clock >= game.best_time()
  }
}
