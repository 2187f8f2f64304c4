// What each key asks for while a round is being played.
import extra/term_ui as ui
import ./app { App, Command }
import ./key_presses
import ./move_keys

pub const shortcuts = [
  ("Space", "let it fall"),
  ("u", "undo"),
  ("r", "restart"),
  ("h", "hint"),
  ("n/p", "round"),
  ("m", "menu"),
  ("?", "help"),
  ("q", "quit"),
]

pub type Request = obey(Command) | open_help | open_menu

// This key works in the menu and the help too.
pub fn quit_if_asked() {
  if key_presses.is_typed('q') { ui.quit() }
}

pub fn pressed_request(app: App) -> Request? {
  if key_presses.is_typed('?') { return :open_help }
  if key_presses.is_typed('m') { return :open_menu }
  :obey(try pressed_command(app))
}

fn pressed_command(app: App) -> Command? {
  kitchen = app.game.play.kitchen
  for key in move_keys.all {
    if move_keys.move_for(kitchen, key) is some(move) and key_presses.is_typed(key) {
      return :make(move)
    }
  }

  if key_presses.is_typed('u') or key_presses.is_backspace() { return :undo }
  if key_presses.is_typed('r') { return :restart }
  if key_presses.is_typed('n') or (app.game.is_won() and ui.is_pressed(:enter)) {
    return :next_round
  }

  if key_presses.is_typed('h') { return :hint }
  if key_presses.is_typed('p') { return :previous_round }
  none
}
