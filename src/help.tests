// What the help says, and how it scrolls.
import extra/term_ui as ui
import ./fake_screen { Sitting, down, escape, screen_after, up }
import ./reading { expect_to_show, squeezed }

const home_key = "\x1b[H"
const end_key = "\x1b[F"
const page_up = "\x1b[5~"
const page_down = "\x1b[6~"
const arrow_keys = "↑/↓ scroll"

// Returns the rows inside the help's border, without its scroll bar.
fn help_rows(screen: Str) -> List<Text> {
  screen.lines().filter_map(line => {
    inside = try line.cut_text("│").1
    squeezed(inside.replace("┃", "│").cut_text("│").0)
  })
}

test "the help explains the rules, and the game waits behind it" {
  expect_to_show(screen_after("?"), ["even a half-drained one", "a restart can be undone"])
  expect screen_after(each("1?2a\x1b", "1?2a ", "1?2a\r", "1?2a?")) == screen_after("1")
}

test "the help explains the stars, saving, my time and the menu, and fits the usual terminal" {
  expect_to_show(screen_after("?"), [
    "Pour every pot",
    "menu of rounds",
    "☆ one with a hint",
    "Yours",
    "--save FILE",
    "two windows",
    "Not saved",
    "new game.",
    "Press Esc to go back.",
  ])
}

test "a help that fits doesn't scroll" {
  expect not screen_after("?").contains(arrow_keys)
  expect screen_after("?{each(down, up, "n", "p")}") == screen_after("?")
}

test "a help that doesn't fit names the arrow keys, and scrolls by a row" {
  var sitting = Sitting { session: ui.Session.new((60, 12)) }
  (onward, back) = each((down, up), ("n", "p"), ("N", "P"))
  top = sitting.press("?")
  expect top.contains(arrow_keys) and sitting.press(back) == top
  expect help_rows(sitting.press(onward))[..9] == help_rows(top)[1..]

  end = help_rows(sitting.press(onward.repeat(100)))
  expect end.last() == "Press Esc to go back."
  expect help_rows(sitting.press(back))[1..] == end[..9]
  expect sitting.press(escape).contains("Round 1 of")
  expect sitting.press("?") == top
  expect sitting.press("{onward}??") == top

  expect help_rows(sitting.press(page_down))[0].starts_with("u undo")
  expect sitting.press(page_up) == top
}

test "End and Home go to the ends of a help that doesn't fit" {
  var sitting = Sitting { session: ui.Session.new((60, 12)) }
  top = sitting.press("?")
  expect help_rows(sitting.press(end_key)).last() == "Press Esc to go back."
  expect sitting.press(home_key) == top
}

test "the game waits behind a help that scrolls, and the same keys close it" {
  var sitting = Sitting { session: ui.Session.new(each((60, 12), (1, 1))) }
  _ = sitting.press("1?n2a{each(escape, " ", "\r", "?")}")
  sitting.session.resize((80, 24))
  expect sitting.press("") == screen_after("1")
}

type HelpColumns = Int where 40 <= it <= 100
type HelpRows = Int where 8 <= it <= 50

// Words may break at other places on another terminal.
fn unspaced(rows: [Text]) -> Text { rows.join("").replace(" ", "") }

fn expect_whole_help(columns: Int, rows: Int) {
  whole = unspaced(help_rows(screen_after("?")))

  // The help is opened and scrolled at another size.
  var sitting = Sitting { session: ui.Session.new((40, 8)) }
  _ = sitting.press("?{down}")
  sitting.session.resize((columns, rows))
  var screen = sitting.press(up)
  var seen = help_rows(screen)
  fits = unspaced(seen) == whole
  for _ in 0..100 {
    expect screen.contains(arrow_keys) == not fits
    before = help_rows(screen)
    screen = sitting.press(down)
    shown = help_rows(screen)
    if shown == before { break }
    expect shown[..shown.size - 1] == before[1..]
    seen.push(shown[shown.size - 1])
  }

  expect unspaced(seen) == whole
}

test "all of the help can be read on any terminal, by keys that it names" (
  columns: HelpColumns,
  rows: HelpRows,
) {
  expect_whole_help(columns, rows)
}

test "the help names the arrow keys up to the height at which it fits" {
  set_time_limit(120s)
  columns = each(40, 60, 79, 80, 100)
  for rows in 22..=44 { expect_whole_help(columns, rows) }
}
