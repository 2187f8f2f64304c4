// Helpers that run the real main on a simulated machine, with a terminal for each window.
import extra/tui
import server/scenarios { HostProcess, main_host, read_file_bytes, start_command, wait }
import ./main
import ./progress { Progress }
import ./save_format

pub const usual_save = "/home/me/.local/state/tea-by-sandglass/progress"

// These keys win the first round, in the best time and in six minutes.
pub const star = "1a a"
pub const in_six = "1 1a a"

pub const ctrl_z = "\x1a"

// This covers the frame after the keys too, which is the first that can show how a save went.
pub const until_drawn = 20ms

// Every key is saved within this time, if saving works.
pub const until_saved = 1s

pub fn at_home(scene: fn()) {
  scenarios.run(main.main, autostart: false, settings: ["HOME=/home/me"], scene)
}

pub fn open(arguments: Str = "") -> HostProcess {
  window = start_command(arguments, has_terminal: true)
  wait(10ms)
  window
}

pub fn press(window: HostProcess, keys: Str, pause: Duration) {
  window.type_text(keys)
  wait(pause)
}

pub fn quit(window: HostProcess) {
  window.type_text("q")
  expect window.wait_for_exit(1s) == 0
}

pub fn come_back(window: HostProcess, arguments: Str = "") -> HostProcess {
  quit(window)
  open(arguments)
}

pub fn cut_power() {
  main_host().power_loss()
  main_host().start()
}

pub fn screen(window: HostProcess) -> Text {
  var pane = tui.Pane.new(80, 24, 0)
  _ = pane.push(window.terminal_output().bytes)
  pane.frame(0).text()
}

pub fn is_warning(window: HostProcess) -> Bool { screen(window).starts_with("Not saved") }

// The game gives the terminal back to the shell as it's suspended.
pub fn is_suspended(window: HostProcess) -> Bool {
  window.terminal_output().split_text("\x1b[?1049").last()?.starts_with("l") == true
}

// On this machine its other tasks would run on, so this stops them as a real one does.
pub fn wait_for_suspension(window: HostProcess, limit: Duration) {
  for _ in 0..limit.ms() / 5 {
    if is_suspended(window) { break }
    wait(5ms)
  }

  expect is_suspended(window)
  window.signal(:stop)
}

pub fn copy_of_save() -> List<u8> { read_file_bytes(usual_save) else panic("nothing was saved") }

pub fn real_save() -> Progress {
  contents = read_file_bytes(usual_save) else return Progress {}
  save_format.decode(contents) catch _ { panic("it's refused") }
}

// Whether the save has each of a round's tries as helped.
pub fn saved_help(round: Size = 0) -> List<Bool> {
  real_save().entries.get(round)?.transcript.help else []
}
