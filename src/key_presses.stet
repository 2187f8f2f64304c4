// Listens for a key in each of the forms that a terminal may send it in.
import extra/term_ui as ui

// A capital does what its small letter does, so Caps Lock makes no difference.
pub fn is_typed(key: Char) -> Bool {
  ui.is_pressed(:char(key)) or ui.is_pressed(:char(key.upper_ascii()))
}

// Some terminals send Backspace as Ctrl-H.
pub fn is_backspace() -> Bool {
  ui.is_pressed(:backspace) or ui.is_pressed(:char('h'), mods: :ctrl)
}
