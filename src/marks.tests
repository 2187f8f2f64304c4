// The mark that a win earns, with help or without.
import extra/term_ui as ui
import ./fake_screen { Sitting, in_nine, in_twelve, menu_rows, screen_after, to_green_and_black }
import ./reading { expect_to_show, squeezed }
import ./rounds { rounds }

test "a weak or a bitter pot earns nothing" {
  expect screen_after("aa").contains("weak at 0") and screen_after("2a a").contains("bitter at 5")
  expect screen_after(each("aa\r", "2a a\r")).contains("·············")
}

test "a slow win earns less, and doesn't take a better mark away" {
  expect screen_after("{to_green_and_black}{in_twelve}").contains("···•·")
  expect screen_after("{to_green_and_black}{in_twelve}r{in_nine}").contains("···★·")
  expect screen_after("{to_green_and_black}{in_nine}r{in_twelve}").contains("···★·")
}

test "a win that's only a little slow earns no star" {
  for (keys, served, marks) in [
    ("n12 1 1a a", "Clock 7 min   Best 5 min", "·•···········"),
    ("{to_green_and_black}12 1b 2a 12 1b a", "Clock 10 min   Best 9 min", "···•·········"),
  ] {
    screen = screen_after(keys)
    expect screen.contains(served) and screen.contains(marks)
  }
}

test "a try is helped once a hint has named keys in it, until a restart begins another" {
  for (keys, is_helped) in [
    ("h", true),
    ("1hu", true),
    ("hr", true),
    ("h1ur", true),
    ("h1r", false),
    ("1hru", true),
    ("1rhu", false),
    ("1rhur", false),
    ("2a h", false),
    ("1a ahu", false),
    ("1a auh", true),
    ("hn", false),
    ("hnp", true),
    ("mhm?h?", false),
  ] {
    var sitting = Sitting {}
    _ = sitting.press(keys)
    expect sitting.state.app.game.is_helped == is_helped
  }
}

test "a hint that there's no room to show still helps its try" {
  var sitting = Sitting { session: ui.Session.new((80, 5)) }
  before = sitting.press("")
  expect sitting.press("h") == before
  expect sitting.press("1a a").contains("☆············")
}

// The words on the screen, as if no line had wrapped.
fn words_after(keys: Str) -> Text { squeezed(screen_after(keys)) }

test "a helped win in the best time earns a hollow star, in the header and the menu" {
  expect_to_show(words_after("h1a a"), [
    "☆············",
    "Yours 3 min",
    "Served in 3 minutes, the best time, with a hint. Press r to try without, or Enter to go on.",
  ])
  expect menu_rows(screen_after("h1a am"))[0] == "☆ 1 First cup 3 min"
}

test "a win without help fills the star, and no later hint hollows it" {
  expect_to_show(words_after("h1a ar1a a"), [
    "★············",
    "Served in 3 minutes, and nobody could do it faster. Press Enter to go on.",
  ])
  expect_to_show(words_after("1a arh1a a"), ["★············", "with a hint"])
}

test "a slower win gets its dot, with help or without" {
  expect_to_show(words_after("h1 1a a"), [
    "•············",
    "Yours 6 min",
    "Served in 6 minutes, but it can be done in 3. Press r to try again, or Enter to go on.",
  ])
  expect screen_after(each("h1a ar1 1a a", "1 1a arh1a a")).contains("☆············")
}

test "the star is that of the try that won" {
  for (keys, marks) in [
    ("1hu1a a", "☆·"),
    ("2a huuu1a a", "★·"),
    ("1hrua a", "☆·"),
    ("1rhua a", "★·"),
    ("hn12 a a", "·★"),
    ("hn12 a ap1a a", "☆★"),
    ("hr1a a", "☆·"),
    ("h1a aua", "☆·"),
  ] {
    expect screen_after(keys).contains("{marks}···········")
  }
}

test "typing what the hints say earns a hollow star in every round" {
  var sitting = Sitting {}
  for _ in rounds {
    var screen = sitting.press("h")
    for _ in 0..20 {
      hint = screen.cut_text("Hint: press ").1 else break
      typed = hint.cut('.').0
        .replace("\n", "")
        .replace(" ", "")
        .replace(",then", "")
        .replace("Space", " ")
      screen = sitting.press("{typed}h")
    }

    _ = sitting.press("n")
  }

  expect sitting.press("").contains("☆".repeat(rounds.size))
}
