// How the screen is shared out on terminals of every size.
import extra/term_ui as ui
import extra/tui { Run }
import ./fake_screen { Sitting, screen_after, to_green_and_black }
import ./reading { expect_to_show, squeezed }
import ./rounds { rounds }
import ./scene

test "a small terminal gets a list in place of the pictures" {
  var sitting = Sitting { session: ui.Session.new((50, 14)) }
  screen = sitting.press("12a ")
  expect screen.contains("[2] 5 min          ▲2 ▼3") and not screen.contains("█")
  expect screen_after("").contains("█")
}

const last_round_list = [
  "[1] 7 min", "[2] 11 min", "[a] Green", "[b] Black", "[c] Mint", "[d] Chai",
]

test "a short terminal lists every glass and pot" {
  size = each((80, 10), (40, 12), (30, 8))
  var sitting = Sitting { session: ui.Session.new(size) }
  screen = sitting.press("p")
  expect_to_show(screen, last_round_list)
  if size == (80, 10) {
    expect screen.contains("Four pots, two glasses, and a table full of experts.")
  }
}

test "a terminal that's too short for the list says so, and the keys still work" {
  var sitting = Sitting { session: ui.Session.new((30, 7)) }
  screen = sitting.press("p")
  expect screen.contains("Make the window taller") and not screen.contains("[")
  expect_to_show(sitting.press("n"), ["[1] 3 min", "[2] 5 min", "[a] Green"])
}

// Tries every height up to 24 rows. A screen has the header and the whole list, and then as much of
// a tall screen's remark and keys as fits, from the top. Only the rows left over are blank.
fn Sitting.expect_to_fit(edit self, columns: Size) {
  round = @state.app.round()
  list_keys = "123"[..round.capacities.size] + "abcd"[..round.teas.size]
  list_end = 2 + list_keys.size
  tall = @lines_at(columns, 60)
  has_pictures = columns >= 78
  below = tall[if has_pictures { 56 } else { list_end }..].filter(line => line != "")
  for rows in 1..=24 {
    lines = @lines_at(columns, rows)
    screen = lines.join(" ")
    if rows < list_end {
      expect not screen.contains("[")
      has_room = tui.wrap([Run { text: "Make the window taller" }], columns).size <= rows
      if has_room { expect screen.contains("Make the window taller") }
      continue
    }

    expect lines[..2] == tall[..2] and not screen.contains("taller")
    if has_pictures and rows >= 21 {
      expect lines[2..rows - 4].join(" ").count(" min") == list_keys.size
      expect lines[rows - 4..] == tall[56..]
      continue
    }

    for at, key in list_keys.char_list() { expect lines[2 + at].starts_with("[{key}]") }
    blank = max(rows - list_end - below.size, 0)
    for at, line in lines[list_end..] {
      whole = if at < blank { "" } else { below[at - blank] }
      expect line == whole
        or (list_end + at == rows - 1
          and line.strip_suffix("…") is some(cut)
          and whole.starts_with(cut.trim()))
    }
  }
}

test "in every round, the list comes first, then the remark, the keys and blank rows" {
  set_time_limit(120s)
  var sitting = Sitting {}
  for round in rounds {
    for keys in ["", round.solution] {
      _ = sitting.press(keys)
      for columns in [12, 30, 40, 77, 80] { sitting.expect_to_fit(columns) }
    }

    _ = sitting.press("n")
  }
}

test "the rows are shared out in that order at every width" {
  set_time_limit(120s)
  var sitting = Sitting {}
  for columns in 6..=110 { sitting.expect_to_fit(columns) }
}

test "the line of keys names the menu, and still leaves room for the smallest pictures" {
  var sitting = Sitting {}
  lines = sitting.lines_at(each(78, 79, 80), 21)
  expect squeezed(lines[20])
    == "Space let it fall u undo r restart h hint n/p round m menu ? help q quit"
  expect lines.any(line => line.contains("█"))
}

test "no caption is cut off or overwritten on the narrowest counter" {
  var sitting = Sitting { session: ui.Session.new((scene.min_columns, 24)) }
  for round in rounds {
    screen = sitting.press("")
    for tea in round.teas {
      expect "{screen} ".replace("\n", " ").contains(" {tea.title} {tea.minutes} min ")
    }

    for at, _ in round.capacities { expect screen.contains("[{at + 1}] flip ") }
    _ = sitting.press("n")
  }
}

test "a screen of any size can be drawn" (columns: u8, rows: u8) {
  var sitting = Sitting { session: ui.Session.new((Int(columns), Int(rows))) }
  _ = sitting.press("{to_green_and_black}12 ab1 a")
}

test "every round can be drawn at the sizes where the pictures are smallest" {
  var sitting = Sitting {}
  for _ in rounds {
    _ = sitting.press("n12ab a")
    for columns in 71..=80 {
      for rows in scene.min_rows..=24 {
        sitting.session.resize((columns, rows))
        expect sitting.press("").contains("Clock")
      }
    }
  }
}
