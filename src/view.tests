// A Session runs the view with no terminal.
import ./kitchen { Move }
import ./reading { expect_to_show, squeezed }
import ./solver

type Sitting { state: State = State {}, session: ui.Session = ui.Session.new((80, 24)) }

fn Sitting.frame(edit self) -> tui.Frame {
  @session.render((edit provider) => with ui.View = edit provider { show(edit @state) })
}

// Returns the text on the screen once this much more time has passed.
fn Sitting.watch(edit self, time: Duration) -> Text {
  @session.advance(time)
  @frame().text()
}

// Returns the text on the screen after these keys are typed, and everything has come to rest.
fn Sitting.press(edit self, keys: Str) -> Text {
  @session.send_keys(keys)
  _ = @watch(0s)
  @watch(10s)
}

fn screen_after(keys: Str) -> Text {
  var sitting = Sitting {}
  sitting.press(keys)
}

fn key_for(move: Move) -> Char {
  match move {
    :flip(at) => "123".char_list()[at]
    :steep(at) | :pour(at) => "abcd".char_list()[at]
    :wait => ' '
  }
}

// These keys go to the round with green and black tea, and then solve it in 9 or 12 minutes.
const to_green_and_black = "nnn"
const in_nine = "12 ab1 a2 2 b"
const in_twelve = "12 1a ab 1 b"

test "the screen shows the clock, the best time, the sand and the tea" {
  screen = screen_after("{to_green_and_black}12 b")
  for text in [
    "Round 4 of 13", "Clock 4 min", "Best 9 min", "▲0 ▼4", "▲3 ▼4", "Black 5 min", "steeped 0",
  ] {
    expect screen.contains(text)
  }
}

test "the best time stays as it is when the clock goes past it" {
  expect screen_after("2 ").contains("Clock 5 min   Best 3 min")
}

test "every round's best time can be matched from the keyboard" {
  var sitting = Sitting {}
  for index, round in rounds {
    best = solver.fastest(round.kitchen()) else panic("it has a solution")
    screen = sitting.press(best.moves().map(move => "{key_for(move)}").join(""))
    expect screen.contains("Clock {best.clock} min   Best {best.clock} min")
    expect sitting.state.app.medal(index) == :matched_best
    expect screen.contains("best time in every round") == (index == rounds.size - 1)
    _ = sitting.press("\r")
  }

  expect sitting.state.app.round_index == 0
}

test "typing what the hints say earns a hollow star in every round" {
  var sitting = Sitting {}
  for _ in rounds {
    var screen = sitting.press("h")
    for _ in 0..20 {
      hint = screen.cut_text("Hint: press ").1 else break
      typed = hint.cut('.').0
        .replace("\n", "")
        .replace(" ", "")
        .replace(",then", "")
        .replace("Space", " ")
      screen = sitting.press("{typed}h")
    }

    _ = sitting.press("n")
  }

  expect sitting.press("").contains("☆".repeat(rounds.size))
}

test "the round on the table is the one that's highlighted" {
  var sitting = Sitting {}
  expect sitting.press("1a an12 1 1a a").contains("★•·")
  for (keys, mark) in [("", "•"), ("p", "★"), ("p", "·")] {
    _ = sitting.press(keys)
    expect ui.highlighted_text(sitting.frame()) == mark
  }
}

test "the remark fits what has happened" {
  for (keys, remark) in [
    ("", "Flip the small glass"),
    (" ", "No sand is running."),
    ("{to_green_and_black}h", "Hint: press 1, then 2, then Space."),
    ("1a h", "Hint: press a."),
    ("aah", "The best time can't be matched from here."),
    ("aa", "The green tea never steeped."),
    ("aaa", "That pot has been poured."),
    ("12 a a", "The green tea is weak, 1 minute short."),
    ("2a ", "The green tea is bitter, 2 minutes over."),
    ("{to_green_and_black}2b 1", "The black tea is bitter, 2 minutes over."),
    ("1a ", "The green tea is ready."),
    ("2 ", "The best time has gone by"),
    ("1a a1", "Served in 3 minutes, and nobody could do it faster."),
    ("{to_green_and_black}12 a a", "Green, just right."),
    ("{to_green_and_black}{in_twelve}", "Served in 12 minutes, but it can be done in 9."),
  ] {
    expect screen_after(keys).contains(remark)
  }
}

test "there's no hint once the best time is even a minute out of reach" {
  // From here the tea can be served in 10 minutes at the soonest, and the best is 9.
  expect screen_after("{to_green_and_black}12 1b h").contains("The best time can't be matched")
  expect screen_after("{to_green_and_black}12 1bh").contains("Hint: press a, then Space.")
}

test "the player isn't told that the tea can be served when it can't" {
  // The sencha needs two minutes, and the next glass to run out would take three or five.
  screen = screen_after("n2 2 a")
  expect screen.contains("The best time has gone by") and not screen.contains("can still serve")
}

test "a refusal is forgotten at the next key" {
  expect not screen_after(each(" 1", " u", " r", " n")).contains("No sand is running")
}

test "a slow win earns less, and doesn't take a better medal away" {
  expect screen_after("{to_green_and_black}{in_twelve}").contains("···•·")
  expect screen_after("{to_green_and_black}{in_twelve}r{in_nine}").contains("···★·")
  expect screen_after("{to_green_and_black}{in_nine}r{in_twelve}").contains("···★·")
}

test "a win that's only a little slow earns no star" {
  for (keys, served, marks) in [
    ("n12 1 1a a", "Clock 7 min   Best 5 min", "·•···········"),
    ("{to_green_and_black}12 1b 2a 12 1b a", "Clock 10 min   Best 9 min", "···•·········"),
  ] {
    screen = screen_after(keys)
    expect screen.contains(served) and screen.contains(marks)
  }
}

test "a weak or a bitter pot earns nothing" {
  expect screen_after("aa").contains("weak at 0") and screen_after("2a a").contains("bitter at 5")
  expect screen_after(each("aa\r", "2a a\r")).contains("·············")
}

test "Enter moves on only after a win" {
  expect screen_after("1a \r").contains("Round 1 of")
    and screen_after("1a a\r").contains("Round 2 of")
}

test "undo and restart put the screen back" {
  expect screen_after(each("12a u", "12a \x7f", "12a \x08")) == screen_after("12a")
  expect screen_after("12a r") == screen_after("") and screen_after("u") == screen_after("")
}

test "undo takes a restart back, and then the moves before it" {
  var sitting = Sitting {}
  expect sitting.press("{to_green_and_black}12 ar").contains("Clock 0 min")
  expect_to_show(sitting.press("u"), ["Clock 4 min", "▲0 ▼4", "▲3 ▼4", "steeped 0"])
  screen = sitting.press("u")
  expect screen.contains("Clock 4 min") and screen.count("waiting") == 2
}

test "undoing a restart gives a win back, even after the round was left" {
  var sitting = Sitting {}
  _ = sitting.press("1a a")
  for key in "rr2npuu".chars { expect sitting.press("{key}").contains("★············") }
  expect_to_show(sitting.press(""), ["Served in 3 minutes", "Clock 3 min", "perfect"])
}

test "undo goes through earlier moves and restarts one at a time" {
  var sitting = Sitting {}
  _ = sitting.press("1r2r")
  for (small, large) in [(0, 5), (0, 0), (3, 0), (0, 0), (0, 0)] {
    expect_to_show(sitting.press("u"), ["▲{small} ▼{3 - small}", "▲{large} ▼{5 - large}"])
  }
}

test "a restart is a step even if the moves before it changed nothing" {
  expect screen_after("11ruu") == screen_after("1")
}

test "a win can be undone too, and its medal and time stay" {
  expect screen_after("12a auu")
    == screen_after("12a")
      .replace("·············", "★············")
      .replace("Best 3 min", "Best 3 min   Yours 3 min")
}

test "only a faster win changes my time" {
  var sitting = Sitting {}
  expect not sitting.press("1a ").contains("Yours")
  for (keys, time, mark) in [
    ("r1 1a a", 6, "•"),
    ("r2 1a a", 6, "•"),
    ("r1a a", 3, "★"),
    ("uuuuu", 3, "★"),
    ("r1 1a a", 3, "★"),
  ] {
    expect_to_show(sitting.press(keys), ["Best 3 min   Yours {time} min", "{mark}············"])
  }
}

test "the warning begins the header at any width that it fits, in the menu too" {
  var sitting = Sitting {}
  _ = sitting.press(each("", "m"))
  Autosave.mark_failed("the disk is full")
  for columns in 9..=80 {
    expect sitting.lines_at(columns, 24)[0].starts_with("Not saved")
  }
}

test "my time is left out unless it fits whole" {
  var sitting = Sitting {}
  _ = sitting.press("1 1a a")
  expect sitting.lines_at(38, 24)[1] == "Clock 6 min   Best 3 min   Yours 6 min"
  expect sitting.lines_at(37, 24)[1] == "Clock 6 min   Best 3 min"
}

test "a round is found as it was left" {
  expect screen_after("12a npu") == screen_after("12a")
  expect screen_after("p").contains("Round 13 of")
}

test "the key of a glass or pot that isn't there does nothing" {
  expect screen_after("3bcd") == screen_after("")
}

test "a small terminal gets a list in place of the pictures" {
  var sitting = Sitting { session: ui.Session.new((50, 14)) }
  screen = sitting.press("12a ")
  expect screen.contains("[2] 5 min          ▲2 ▼3") and not screen.contains("█")
  expect screen_after("").contains("█")
}

const last_round_list = [
  "[1] 7 min", "[2] 11 min", "[a] Green", "[b] Black", "[c] Mint", "[d] Chai",
]

test "a short terminal lists every glass and pot" {
  size = each((80, 10), (40, 12), (30, 8))
  var sitting = Sitting { session: ui.Session.new(size) }
  screen = sitting.press("p")
  expect_to_show(screen, last_round_list)
  if size == (80, 10) {
    expect screen.contains("Four pots, two glasses, and a table full of experts.")
  }
}

test "a terminal that's too short for the list says so, and the keys still work" {
  var sitting = Sitting { session: ui.Session.new((30, 7)) }
  screen = sitting.press("p")
  expect screen.contains("Make the window taller") and not screen.contains("[")
  expect_to_show(sitting.press("n"), ["[1] 3 min", "[2] 5 min", "[a] Green"])
}

fn Sitting.lines_at(edit self, columns: Size, rows: Size) -> List<Text> {
  @session.resize((columns, rows))
  var lines = @frame().text().lines().map(line => "{line.trim()}")
  lines.grow_to(rows, "")
  lines
}

// Tries every height up to 24 rows. A screen has the header and the whole list, and then as much of
// a tall screen's remark and keys as fits, from the top. Only the rows left over are blank.
fn Sitting.expect_to_fit(edit self, columns: Size) {
  round = @state.app.round()
  list_keys = "123"[..round.capacities.size] + "abcd"[..round.teas.size]
  list_end = 2 + list_keys.size
  tall = @lines_at(columns, 60)
  has_pictures = columns >= 78
  below = tall[if has_pictures { 56 } else { list_end }..].filter(line => line != "")
  for rows in 1..=24 {
    lines = @lines_at(columns, rows)
    screen = lines.join(" ")
    if rows < list_end {
      expect not screen.contains("[")
      has_room = tui.wrap([Run { text: "Make the window taller" }], columns).size <= rows
      if has_room { expect screen.contains("Make the window taller") }
      continue
    }

    expect lines[..2] == tall[..2] and not screen.contains("taller")
    if has_pictures and rows >= 21 {
      expect lines[2..rows - 4].join(" ").count(" min") == list_keys.size
      expect lines[rows - 4..] == tall[56..]
      continue
    }

    for at, key in list_keys.char_list() { expect lines[2 + at].starts_with("[{key}]") }
    blank = max(rows - list_end - below.size, 0)
    for at, line in lines[list_end..] {
      whole = if at < blank { "" } else { below[at - blank] }
      expect line == whole
        or (list_end + at == rows - 1
          and line.strip_suffix("…") is some(cut)
          and whole.starts_with(cut.trim()))
    }
  }
}

test "in every round, the list comes first, then the remark, the keys and blank rows" {
  set_time_limit(120s)
  var sitting = Sitting {}
  for round in rounds {
    for keys in ["", round.solution] {
      _ = sitting.press(keys)
      for columns in [12, 30, 40, 77, 80] { sitting.expect_to_fit(columns) }
    }

    _ = sitting.press("n")
  }
}

test "the rows are shared out in that order at every width" {
  set_time_limit(120s)
  var sitting = Sitting {}
  for columns in 6..=110 { sitting.expect_to_fit(columns) }
}

test "no caption is cut off or overwritten on the narrowest counter" {
  var sitting = Sitting { session: ui.Session.new((scene.min_columns, 24)) }
  for round in rounds {
    screen = sitting.press("")
    for tea in round.teas {
      expect "{screen} ".replace("\n", " ").contains(" {tea.title} {tea.minutes} min ")
    }

    for at, _ in round.capacities { expect screen.contains("[{at + 1}] flip ") }
    _ = sitting.press("n")
  }
}

test "a screen of any size can be drawn" (columns: u8, rows: u8) {
  var sitting = Sitting { session: ui.Session.new((Int(columns), Int(rows))) }
  _ = sitting.press("{to_green_and_black}12 ab1 a")
}

test "every round can be drawn at the sizes where the pictures are smallest" {
  var sitting = Sitting {}
  for _ in rounds {
    _ = sitting.press("n12ab a")
    for columns in 71..=80 {
      for rows in scene.min_rows..=24 {
        sitting.session.resize((columns, rows))
        expect sitting.press("").contains("Clock")
      }
    }
  }
}

test "the sand is seen to fall a minute at a time, and then time stands still" {
  var sitting = Sitting {}
  sitting.session.send_keys("12a ")
  start = sitting.watch(0s)
  expect start.contains("Clock 0 min") and start.contains("The sand falls")
  midway = sitting.watch(700ms)
  expect midway.contains("Clock 2 min")
    and midway.contains("▲1 ▼2")
    and midway.contains("steeped 2")
  end = sitting.watch(200ms)
  expect end.contains("Clock 3 min") and end.contains("is ready")
  expect sitting.watch(1h) == end and sitting.session.next_timeout() is none
}

// Returns what the first pot reads in the list, each time that changes over the next two seconds.
fn Sitting.first_pot_readings(edit self, keys: Str) -> List<Text> {
  var readings = List<Text>()
  @session.send_keys(keys)
  for frame in 0..60 {
    screen = @watch(if frame == 0 { 0s } else { frame_time })
    row = screen.cut_text("Green 3 min").1 else panic("the pot isn't listed")
    readings.push(row.lines()[0].trim())
  }

  readings.dedup()
  readings
}

test "a pot isn't called ready as its minute goes by" {
  var sitting = Sitting { session: ui.Session.new((60, 16)) }
  expect sitting.first_pot_readings("2a ")
    == ["steeped 0", "steeped 1", "steeped 2", "steeped 3", "bitter at 4", "bitter at 5"]
}

test "a pot is ready while a glass turns, and not once the sand falls" {
  var sitting = Sitting { session: ui.Session.new((60, 16)) }
  expect sitting.first_pot_readings("1a ") == ["steeped 0", "steeped 1", "steeped 2", "ready!"]
  expect sitting.first_pot_readings("2") == ["ready!"]
  expect sitting.first_pot_readings(" ").first() == "steeped 3"
}

test "a glass is seen to turn over" {
  var sitting = Sitting {}
  sitting.session.send_keys("1")
  expect sitting.watch(0s).contains("▲0 ▼3")
  expect sitting.watch(each(120ms, 121ms, 200ms)) != screen_after("1")
  expect sitting.watch(120ms) == screen_after("1")
}

test "a turning glass shows its new sand once it's past halfway" {
  var sitting = Sitting {}
  sitting.session.send_keys("2")
  _ = sitting.watch(0s)
  expect sitting.watch(100ms).contains("▲0 ▼5") and sitting.watch(40ms).contains("▲5 ▼0")
}

test "no key but a move sets the sand falling again" {
  keys = each("12 1u", "12 h", "12 np", "1  ")
  var sitting = Sitting {}
  sitting.session.send_keys(keys)
  expect sitting.watch(0s) == screen_after(keys)
}

test "a key that's pressed while the sand falls acts where the sand stops" {
  var sitting = Sitting {}
  sitting.session.send_keys("1a ")
  _ = sitting.watch(0s)
  _ = sitting.watch(400ms)
  expect sitting.press("a").contains("Served in 3 minutes")
}

test "the help explains the rules, and the game waits behind it" {
  expect_to_show(screen_after("?"), ["even a half-drained one", "a restart can be undone"])
  expect screen_after(each("1?2a\x1b", "1?2a ", "1?2a\r", "1?2a?")) == screen_after("1")
}

test "the help explains the stars, saving, my time and the menu, and fits the usual terminal" {
  expect_to_show(screen_after("?"), [
    "Pour every pot",
    "menu of rounds",
    "☆ one with a hint",
    "Yours",
    "--save FILE",
    "two windows",
    "Not saved",
    "new game.",
    "Press Esc to go back.",
  ])
}

test "the game can be played with Caps Lock on" {
  var sitting = Sitting {}
  expect sitting.press("1A A").contains("★············")
  expect sitting.press("\x08").contains("ready!")
  expect sitting.press("N").contains("Round 2 of")
  expect sitting.press("H").contains("Hint: press")
  expect sitting.press("?").contains("Press Esc to go back.")
  _ = sitting.press("Q")
  expect sitting.session.has_quit()
}

// Returns the screen after one more key, and whether that key quit.
fn outcome(state: State, key: Char) -> (Text, Bool) {
  var sitting = Sitting { state }
  screen = sitting.press("{key}")
  (screen, sitting.session.has_quit())
}

// This tries the whole alphabet, so it covers a key that's added later.
test "a key does the same however the terminal sends it" {
  var sitting = Sitting {}

  // These lead to a round with a key for every pot, a spoiled pot, a win, the menu and the help.
  for keys in ["p", "12ab a", "n1a a", "m", "m?"] {
    _ = sitting.press(keys)
    for letter in "abcdefghijklmnopqrstuvwxyz".chars {
      expect outcome(sitting.state, letter.upper_ascii()) == outcome(sitting.state, letter)
    }

    expect outcome(sitting.state, '\x08') == outcome(sitting.state, '\x7f')
  }
}

test "no keys break the game, or win it ahead of the best time" (choices: List<u8>) {
  var sitting = Sitting {}
  _ = sitting.press("")
  for choice in choices.first_items(60) {
    events = sitting.session.active_events()
    sitting.session.send_event(events[choice % events.size])
    _ = sitting.watch(Duration.from_ms(choice))
    game = sitting.state.app.game
    expect not game.is_won() or game.play.clock >= game.best_time()
  }
}

const up = "\x1b[A"
const down = "\x1b[B"
const escape = "\x1b"

fn menu_rows(screen: Str) -> List<Text> {
  screen.lines()[2..2 + rounds.size].map(line => squeezed(line))
}

// The last highlighted row is the menu's, since the header has a highlighted mark too.
fn Sitting.selected_row(edit self) -> Text {
  rows = @frame().runs()
  row = rows.last_where(runs => runs.any(part => part.style.reverse)) else panic("none is selected")
  squeezed(row.map(part => part.text).join(""))
}

test "the menu shows how each round stands, and opens the one that's chosen" {
  var sitting = Sitting {}
  screen = sitting.press("1a an1m")
  expect menu_rows(screen)[..3]
    == ["★ 1 First cup 3 min", "· 2 Mind the gap under way", "· 3 Three guests"]
  expect screen.count("under way") == 1 and sitting.selected_row() == "· 2 Mind the gap under way"
  expect_to_show(sitting.press("a {down}{escape}"), ["Round 2 of", "Clock 0 min", "waiting"])
  expect_to_show(sitting.press("M{up}{up}\r"), ["Round 13 of", "[d] steep"])
  sitting.session.resize((30, 8))
  _ = sitting.press("m")
  expect sitting.selected_row() == "· 13 The grand tasting"
}

test "a round is under way if it isn't won, and a move stands since its start or restart" {
  for (keys, row) in [
    (" h", "· 1 First cup"),
    ("11", "· 1 First cup under way"),
    ("1u", "· 1 First cup"),
    ("1r", "· 1 First cup"),
    ("1ru", "· 1 First cup under way"),
    ("aa", "· 1 First cup under way"),
    ("1 1a a", "• 1 First cup 6 min"),
    ("1a au", "★ 1 First cup 3 min under way"),
  ] {
    expect menu_rows(screen_after("{keys}m"))[0] == row
    expect menu_rows(screen_after("{keys}nm"))[0] == row
  }
}

test "the selection wraps at both ends, and Enter finds a round as it was left" {
  expect screen_after(each("mp\r", "m{up}\r")) == screen_after("p")
  expect screen_after(each("12a pmn\ru", "12a pm{down}\ru", "12a m\ru")) == screen_after("12a")

  // The Enter that opens a won round doesn't go on to the next as well.
  expect screen_after("1a am\r") == screen_after("1a a")
}

test "the game's keys do nothing in the menu, and closing it changes nothing" {
  expect screen_after("1hm123abcd ur?h\x7f") == screen_after("1hm")
  expect screen_after("1hm123abcd ur?hn{each(escape, "m")}") == screen_after("1h")
}

test "q quits from the menu" {
  var sitting = Sitting {}
  _ = sitting.press("mq")
  expect sitting.session.has_quit()
}

test "the selected row shows at every height" {
  var sitting = Sitting {}
  _ = sitting.press("m")
  for index, round in rounds {
    for rows in 1..=18 {
      sitting.session.resize((30, rows))
      expect sitting.selected_row() == "· {index + 1} {round.title}"
    }

    _ = sitting.press("n")
  }
}

test "in a narrow menu, the title gives way first" {
  var sitting = Sitting {}
  _ = sitting.press("p{rounds[12].solution}um")
  expect sitting.lines_at(41, 1) == ["★ 13 The grand tasting  27 min  under way"]
  expect sitting.lines_at(30, 1) == ["★ 13 The g…  27 min  under way"]
  expect sitting.lines_at(23, 1) == ["★ 13  27 min  under way"]
}

test "the line of keys names the menu, and still leaves room for the smallest pictures" {
  var sitting = Sitting {}
  lines = sitting.lines_at(each(78, 79, 80), 21)
  expect squeezed(lines[20])
    == "Space let it fall u undo r restart h hint n/p round m menu ? help q quit"
  expect lines.any(line => line.contains("█"))
}

test "a try is helped once a hint has named keys in it, until a restart begins another" {
  for (keys, is_helped) in [
    ("h", true),
    ("1hu", true),
    ("hr", true),
    ("h1ur", true),
    ("h1r", false),
    ("1hru", true),
    ("1rhu", false),
    ("1rhur", false),
    ("2a h", false),
    ("1a ahu", false),
    ("1a auh", true),
    ("hn", false),
    ("hnp", true),
    ("mhm?h?", false),
  ] {
    var sitting = Sitting {}
    _ = sitting.press(keys)
    expect sitting.state.app.game.is_helped == is_helped
  }
}

// The words on the screen, as if no line had wrapped.
fn words_after(keys: Str) -> Text { squeezed(screen_after(keys)) }

test "a helped win in the best time earns a hollow star, in the header and the menu" {
  expect_to_show(words_after("h1a a"), [
    "☆············",
    "Yours 3 min",
    "Served in 3 minutes, the best time, with a hint. Press r to try without, or Enter to go on.",
  ])
  expect menu_rows(screen_after("h1a am"))[0] == "☆ 1 First cup 3 min"
}

test "a win without help fills the star, and no later hint hollows it" {
  expect_to_show(words_after("h1a ar1a a"), [
    "★············",
    "Served in 3 minutes, and nobody could do it faster. Press Enter to go on.",
  ])
  expect_to_show(words_after("1a arh1a a"), ["★············", "with a hint"])
}

test "a slower win gets its dot, with help or without" {
  expect_to_show(words_after("h1 1a a"), [
    "•············",
    "Yours 6 min",
    "Served in 6 minutes, but it can be done in 3. Press r to try again, or Enter to go on.",
  ])
  expect screen_after(each("h1a ar1 1a a", "1 1a arh1a a")).contains("☆············")
}

test "the star is that of the try that won" {
  for (keys, marks) in [
    ("1hu1a a", "☆·"),
    ("2a huuu1a a", "★·"),
    ("1hrua a", "☆·"),
    ("1rhua a", "★·"),
    ("hn12 a a", "·★"),
    ("hn12 a ap1a a", "☆★"),
    ("hr1a a", "☆·"),
    ("h1a aua", "☆·"),
  ] {
    expect screen_after(keys).contains("{marks}···········")
  }
}

test "a hint that there's no room to show still helps its try" {
  var sitting = Sitting { session: ui.Session.new((80, 5)) }
  before = sitting.press("")
  expect sitting.press("h") == before
  expect sitting.press("1a a").contains("☆············")
}

const home_key = "\x1b[H"
const end_key = "\x1b[F"
const page_up = "\x1b[5~"
const page_down = "\x1b[6~"
const arrow_keys = "↑/↓ scroll"

// Returns the rows inside the help's border, without its scroll bar.
fn help_rows(screen: Str) -> List<Text> {
  screen.lines().filter_map(line => {
    inside = try line.cut_text("│").1
    squeezed(inside.replace("┃", "│").cut_text("│").0)
  })
}

test "a help that doesn't fit names the arrow keys, and scrolls by a row" {
  var sitting = Sitting { session: ui.Session.new((60, 12)) }
  (onward, back) = each((down, up), ("n", "p"), ("N", "P"))
  top = sitting.press("?")
  expect top.contains(arrow_keys) and sitting.press(back) == top
  expect help_rows(sitting.press(onward))[..9] == help_rows(top)[1..]

  end = help_rows(sitting.press(onward.repeat(100)))
  expect end.last() == "Press Esc to go back."
  expect help_rows(sitting.press(back))[1..] == end[..9]
  expect sitting.press(escape).contains("Round 1 of")
  expect sitting.press("?") == top
  expect sitting.press("{onward}??") == top

  expect help_rows(sitting.press(page_down))[0].starts_with("u undo")
  expect sitting.press(page_up) == top
}

test "End and Home go to the ends of a help that doesn't fit" {
  var sitting = Sitting { session: ui.Session.new((60, 12)) }
  top = sitting.press("?")
  expect help_rows(sitting.press(end_key)).last() == "Press Esc to go back."
  expect sitting.press(home_key) == top
}

test "a help that fits doesn't scroll" {
  expect not screen_after("?").contains(arrow_keys)
  expect screen_after("?{each(down, up, "n", "p")}") == screen_after("?")
}

type HelpColumns = Int where 40 <= it <= 100
type HelpRows = Int where 8 <= it <= 50

// Words may break at other places on another terminal.
fn unspaced(rows: [Text]) -> Text { rows.join("").replace(" ", "") }

fn expect_whole_help(columns: Int, rows: Int) {
  whole = unspaced(help_rows(screen_after("?")))

  // The help is opened and scrolled at another size.
  var sitting = Sitting { session: ui.Session.new((40, 8)) }
  _ = sitting.press("?{down}")
  sitting.session.resize((columns, rows))
  var screen = sitting.press(up)
  var seen = help_rows(screen)
  fits = unspaced(seen) == whole
  for _ in 0..100 {
    expect screen.contains(arrow_keys) == not fits
    before = help_rows(screen)
    screen = sitting.press(down)
    shown = help_rows(screen)
    if shown == before { break }
    expect shown[..shown.size - 1] == before[1..]
    seen.push(shown[shown.size - 1])
  }

  expect unspaced(seen) == whole
}

test "all of the help can be read on any terminal, by keys that it names" (
  columns: HelpColumns,
  rows: HelpRows,
) {
  expect_whole_help(columns, rows)
}

test "the help names the arrow keys up to the height at which it fits" {
  set_time_limit(120s)
  columns = each(40, 60, 79, 80, 100)
  for rows in 22..=44 { expect_whole_help(columns, rows) }
}

test "the game waits behind a help that scrolls, and the same keys close it" {
  var sitting = Sitting { session: ui.Session.new(each((60, 12), (1, 1))) }
  _ = sitting.press("1?n2a{each(escape, " ", "\r", "?")}")
  sitting.session.resize((80, 24))
  expect sitting.press("") == screen_after("1")
}
