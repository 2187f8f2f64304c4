// The menu's rows and keys.
import ./fake_screen { Sitting, down, escape, menu_rows, screen_after, up }
import ./reading { expect_to_show, squeezed }
import ./rounds { rounds }

// The last highlighted row is the menu's, since the header has a highlighted mark too.
fn Sitting.selected_row(edit self) -> Text {
  rows = @frame().runs()
  row = rows.last_where(runs => runs.any(part => part.style.reverse)) else panic("none is selected")
  squeezed(row.map(part => part.text).join(""))
}

test "the menu shows how each round stands, and opens the one that's chosen" {
  var sitting = Sitting {}
  screen = sitting.press("1a an1m")
  expect menu_rows(screen)[..3]
    == ["★ 1 First cup 3 min", "· 2 Mind the gap under way", "· 3 Three guests"]
  expect screen.count("under way") == 1 and sitting.selected_row() == "· 2 Mind the gap under way"
  expect_to_show(sitting.press("a {down}{escape}"), ["Round 2 of", "Clock 0 min", "waiting"])
  expect_to_show(sitting.press("M{up}{up}\r"), ["Round 13 of", "[d] steep"])
  sitting.session.resize((30, 8))
  _ = sitting.press("m")
  expect sitting.selected_row() == "· 13 The grand tasting"
}

test "a round is under way if it isn't won, and a move stands since its start or restart" {
  for (keys, row) in [
    (" h", "· 1 First cup"),
    ("11", "· 1 First cup under way"),
    ("1u", "· 1 First cup"),
    ("1r", "· 1 First cup"),
    ("1ru", "· 1 First cup under way"),
    ("aa", "· 1 First cup under way"),
    ("1 1a a", "• 1 First cup 6 min"),
    ("1a au", "★ 1 First cup 3 min under way"),
  ] {
    expect menu_rows(screen_after("{keys}m"))[0] == row
    expect menu_rows(screen_after("{keys}nm"))[0] == row
  }
}

test "the selection wraps at both ends, and Enter finds a round as it was left" {
  expect screen_after(each("mp\r", "m{up}\r")) == screen_after("p")
  expect screen_after(each("12a pmn\ru", "12a pm{down}\ru", "12a m\ru")) == screen_after("12a")

  // The Enter that opens a won round doesn't go on to the next as well.
  expect screen_after("1a am\r") == screen_after("1a a")
}

test "the game's keys do nothing in the menu, and closing it changes nothing" {
  expect screen_after("1hm123abcd ur?h\x7f") == screen_after("1hm")
  expect screen_after("1hm123abcd ur?hn{each(escape, "m")}") == screen_after("1h")
}

test "q quits from the menu" {
  var sitting = Sitting {}
  _ = sitting.press("mq")
  expect sitting.session.has_quit()
}

test "the selected row shows at every height" {
  var sitting = Sitting {}
  _ = sitting.press("m")
  for index, round in rounds {
    for rows in 1..=18 {
      sitting.session.resize((30, rows))
      expect sitting.selected_row() == "· {index + 1} {round.title}"
    }

    _ = sitting.press("n")
  }
}

test "in a narrow menu, the title gives way first" {
  var sitting = Sitting {}
  _ = sitting.press("p{rounds[12].solution}um")
  expect sitting.lines_at(41, 1) == ["★ 13 The grand tasting  27 min  under way"]
  expect sitting.lines_at(30, 1) == ["★ 13 The g…  27 min  under way"]
  expect sitting.lines_at(23, 1) == ["★ 13  27 min  under way"]
}
