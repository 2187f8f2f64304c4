// Helpers that run the view with no terminal.
import extra/term_ui as ui
import extra/tui
import ./reading { squeezed }
import ./rounds { rounds }
import ./view

pub data Sitting {
  state: view.State = view.State {},
  session: ui.Session = ui.Session.new((80, 24)),
}

// These keys go to the round with green and black tea, and then solve it in 9 or 12 minutes.
pub const to_green_and_black = "nnn"
pub const in_nine = "12 ab1 a2 2 b"
pub const in_twelve = "12 1a ab 1 b"

pub const up = "\x1b[A"
pub const down = "\x1b[B"
pub const escape = "\x1b"

pub fn Sitting.frame(edit self) -> tui.Frame {
  @session.render((edit provider) => with ui.View = edit provider { view.show(edit @state) })
}

// Returns the text on the screen once this much more time has passed.
pub fn Sitting.watch(edit self, time: Duration) -> Text {
  @session.advance(time)
  @frame().text()
}

// Returns the text on the screen after these keys are typed, and everything has come to rest.
pub fn Sitting.press(edit self, keys: Str) -> Text {
  @session.send_keys(keys)
  _ = @watch(0s)
  @watch(10s)
}

pub fn Sitting.lines_at(edit self, columns: Size, rows: Size) -> List<Text> {
  @session.resize((columns, rows))
  var lines = @frame().text().lines().map(line => "{line.trim()}")
  lines.grow_to(rows, "")
  lines
}

pub fn screen_after(keys: Str) -> Text {
  var sitting = Sitting {}
  sitting.press(keys)
}

pub fn menu_rows(screen: Str) -> List<Text> {
  screen.lines()[2..2 + rounds.size].map(line => squeezed(line))
}
