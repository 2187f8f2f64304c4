// Types into the built program, PROGRAM, on a terminal of its own, and checks what it draws.
//
// Whole screens are tested with a ui.Session, by the tests that import src/fake_screen.tests.
import exec
import net
import settings
import tasks
import extra/tui

// Plays the program's output on `screen`, which is a terminal emulator, until that shows `text`.
fn wait_for(terminal: net.Conn, edit screen: tui.Pane, text: Str) {
  while not screen.frame(0).text().contains(text) {
    output = tasks.limit_waits(10s, () => terminal.next()) catch _ { none }
    _ = screen.push(output else panic("it didn't show {text}, but {screen.frame(0).text()}"))
  }
}

// Starts the game, plays it, and quits. Every sitting uses the same save.
fn sit<E>(play: fn(net.Conn, edit tui.Pane) fails E) {
  program = settings.program("PROGRAM") else panic("PROGRAM isn't set")
  options = exec.Start {
    input: :terminal,
    output: :terminal,
    rows: 24,
    columns: 80,
    // This keeps the save in the script's own empty folder.
    settings: [exec.EnvVar { name: "XDG_STATE_HOME", value: "state" }],
    input_permit: exec.any_input(),
  }

  started_at = Clock.monotonic()
  :started(child) = exec.start(program, options) else panic("it didn't start")
  terminal = Exec.stream(child, :input) else panic("it has no terminal")
  var screen = tui.Pane.new(80, 24, 0)
  wait_for(terminal, edit screen, "q quit")
  if Clock.monotonic() - started_at > 2s { panic("it took over two seconds to open") }
  play(terminal, edit screen)
  terminal.add("q".bytes)

  // Read to the end, since it can't end while the terminal's buffer is full.
  while tasks.limit_waits(10s, () => terminal.next()) is not none {}
  if not exec.wait_for_end(child) is :exited(0) { panic("it didn't end cleanly") }
}

// Presses a key many times. The menu is opened after each thousand, to see that they've been taken.
fn hold(terminal: net.Conn, edit screen: tui.Pane, key: Str, thousands: Size) {
  for _ in 0..thousands {
    terminal.add("{key.repeat(1000)}m".bytes)
    wait_for(terminal, edit screen, "Esc back")
    terminal.add("m".bytes)
    wait_for(terminal, edit screen, "m menu")
  }
}

fn main() {
  sit((terminal, edit screen) => {
    hold(terminal, edit screen, "1", 20)
    terminal.add("1".bytes)
  })

  sit((terminal, edit screen) => {
    wait_for(terminal, edit screen, "▲3 ▼0")
    hold(terminal, edit screen, "u", 20)
    wait_for(terminal, edit screen, "▲3 ▼0")
    terminal.add("u".bytes)
    wait_for(terminal, edit screen, "▲0 ▼3")

    // One more undo changes nothing, which shows once the key after it has been taken.
    terminal.add("u2".bytes)
    wait_for(terminal, edit screen, "▲5 ▼0")
    wait_for(terminal, edit screen, "▲0 ▼3")
    terminal.add("u".bytes)
  })

  sit(play_with_held_keys)
  sit((terminal, edit screen) => wait_for(terminal, edit screen, "★·········☆··"))
}

fn play_with_held_keys(terminal: net.Conn, edit screen: tui.Pane) {
  wait_for(terminal, edit screen, "Round 1 of")
  terminal.add("1a a".bytes)
  wait_for(terminal, edit screen, "perfect")

  // Hundreds of restarts are taken back by Ctrl-H, and so is the pour before them.
  terminal.add("R1".repeat(500).bytes)
  terminal.add("\x08".repeat(1001).bytes)
  wait_for(terminal, edit screen, "ready!")

  // Round 11 has the largest search, and a hint at its start runs all of it again.
  terminal.add("ppph".bytes)
  wait_for(terminal, edit screen, "Hint: press")

  // A key that's held for ten seconds repeats this often, and the game has to keep up.
  held_at = Clock.monotonic()
  terminal.add("h".repeat(300).bytes)
  terminal.add("123 c1 b1 ac1 13 3 ab".bytes)
  wait_for(terminal, edit screen, "Served in 17 minutes, the best time, with a hint.")
  if Clock.monotonic() - held_at > 10s { panic("it fell behind while h was held") }
}
