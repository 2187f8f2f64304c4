// What the keys do in play.
import ./fake_screen { Sitting, screen_after, to_green_and_black }
import ./reading { expect_to_show }
import ./view

test "undo and restart put the screen back" {
  expect screen_after(each("12a u", "12a \x7f", "12a \x08")) == screen_after("12a")
  expect screen_after("12a r") == screen_after("") and screen_after("u") == screen_after("")
}

test "undo takes a restart back, and then the moves before it" {
  var sitting = Sitting {}
  expect sitting.press("{to_green_and_black}12 ar").contains("Clock 0 min")
  expect_to_show(sitting.press("u"), ["Clock 4 min", "▲0 ▼4", "▲3 ▼4", "steeped 0"])
  screen = sitting.press("u")
  expect screen.contains("Clock 4 min") and screen.count("waiting") == 2
}

test "undoing a restart gives a win back, even after the round was left" {
  var sitting = Sitting {}
  _ = sitting.press("1a a")
  for key in "rr2npuu".chars { expect sitting.press("{key}").contains("★············") }
  expect_to_show(sitting.press(""), ["Served in 3 minutes", "Clock 3 min", "perfect"])
}

test "undo goes through earlier moves and restarts one at a time" {
  var sitting = Sitting {}
  _ = sitting.press("1r2r")
  for (small, large) in [(0, 5), (0, 0), (3, 0), (0, 0), (0, 0)] {
    expect_to_show(sitting.press("u"), ["▲{small} ▼{3 - small}", "▲{large} ▼{5 - large}"])
  }
}

test "a restart is a step even if the moves before it changed nothing" {
  expect screen_after("11ruu") == screen_after("1")
}

test "a win can be undone too, and its mark and time stay" {
  expect screen_after("12a auu")
    == screen_after("12a")
      .replace("·············", "★············")
      .replace("Best 3 min", "Best 3 min   Yours 3 min")
}

test "Enter moves on only after a win" {
  expect screen_after("1a \r").contains("Round 1 of")
    and screen_after("1a a\r").contains("Round 2 of")
}

test "a round is found as it was left" {
  expect screen_after("12a npu") == screen_after("12a")
  expect screen_after("p").contains("Round 13 of")
}

test "the key of a glass or pot that isn't there does nothing" {
  expect screen_after("3bcd") == screen_after("")
}

test "the game can be played with Caps Lock on" {
  var sitting = Sitting {}
  expect sitting.press("1A A").contains("★············")
  expect sitting.press("\x08").contains("ready!")
  expect sitting.press("N").contains("Round 2 of")
  expect sitting.press("H").contains("Hint: press")
  expect sitting.press("?").contains("Press Esc to go back.")
  _ = sitting.press("Q")
  expect sitting.session.has_quit()
}

// Returns the screen after one more key, and whether that key quit.
fn outcome(state: view.State, key: Char) -> (Text, Bool) {
  var sitting = Sitting { state }
  screen = sitting.press("{key}")
  (screen, sitting.session.has_quit())
}

// This tries the whole alphabet, so it covers a key that's added later.
test "a key does the same however the terminal sends it" {
  var sitting = Sitting {}

  // These lead to a round with a key for every pot, a spoiled pot, a win, the menu and the help.
  for keys in ["p", "12ab a", "n1a a", "m", "m?"] {
    _ = sitting.press(keys)
    for letter in "abcdefghijklmnopqrstuvwxyz".chars {
      expect outcome(sitting.state, letter.upper_ascii()) == outcome(sitting.state, letter)
    }

    expect outcome(sitting.state, '\x08') == outcome(sitting.state, '\x7f')
  }
}
