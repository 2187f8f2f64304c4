// The round, the times and the warning at the top of the screen.
import extra/term_ui as ui
import ./autosave { Autosave }
import ./fake_screen { Sitting, screen_after }
import ./reading { expect_to_show }

test "the best time stays as it is when the clock goes past it" {
  expect screen_after("2 ").contains("Clock 5 min   Best 3 min")
}

test "the round on the table is the one that's highlighted" {
  var sitting = Sitting {}
  expect sitting.press("1a an12 1 1a a").contains("★•·")
  for (keys, mark) in [("", "•"), ("p", "★"), ("p", "·")] {
    _ = sitting.press(keys)
    expect ui.highlighted_text(sitting.frame()) == mark
  }
}

test "only a faster win changes my time" {
  var sitting = Sitting {}
  expect not sitting.press("1a ").contains("Yours")
  for (keys, time, mark) in [
    ("r1 1a a", 6, "•"),
    ("r2 1a a", 6, "•"),
    ("r1a a", 3, "★"),
    ("uuuuu", 3, "★"),
    ("r1 1a a", 3, "★"),
  ] {
    expect_to_show(sitting.press(keys), ["Best 3 min   Yours {time} min", "{mark}············"])
  }
}

test "my time is left out unless it fits whole" {
  var sitting = Sitting {}
  _ = sitting.press("1 1a a")
  expect sitting.lines_at(38, 24)[1] == "Clock 6 min   Best 3 min   Yours 6 min"
  expect sitting.lines_at(37, 24)[1] == "Clock 6 min   Best 3 min"
}

test "the warning begins the header at any width that it fits, in the menu too" {
  var sitting = Sitting {}
  _ = sitting.press(each("", "m"))
  Autosave.mark_failed("the disk is full")
  for columns in 9..=80 {
    expect sitting.lines_at(columns, 24)[0].starts_with("Not saved")
  }
}
