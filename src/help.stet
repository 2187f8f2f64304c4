// The rules and the keys, shown over the counter.
import extra/term_ui as ui
import extra/tui
import ./keyboard
import ./tone { Tone }

const rules = "Pour every pot after exactly its time, as early on the clock as you can. Time stands still at the start and whenever a glass runs out. ▲ is the minutes of sand on top of a glass and ▼ the minutes below, and a flip swaps them."

const saving = `★ marks a best time, ☆ one with a hint, • a slower win. "Yours" is your fastest. Every change is saved in tea-by-sandglass/progress, under $XDG_STATE_HOME or ~/.local/state, or in --save FILE. With two windows, each round keeps its best win and latest steps. After "Not saved", each change tries again. A damaged save is refused: move it away to start a new game.`

const key_list = [
  ("1 2 3", "flip a glass, even a half-drained one"),
  ("a b c d", "start a pot steeping, or pour it"),
  ("Space", "let the sand fall until a glass runs out"),
  ("u", "undo a move or a restart (or Backspace)"),
  ("r", "restart the round (a restart can be undone)"),
  ("h", "ask for a hint (a try with a hint can earn ☆, but not ★)"),
  ("n p", "go to the next or the previous round"),
  ("m", "open the menu of rounds (↑ ↓ choose, Enter opens, Esc closes)"),
  ("q", "save and quit"),
]

// Returns true when the player closes it.
pub fn dialog() -> Bool {
  var is_closed = false
  ui.dialog("help", "Tea by Sandglass", width: :at_most(80), gap: 1, () => {
    ui.text(rules)
    ui.column(
      () => for (keys, action) in key_list {
        ui.row(() => {
          ui.label(keys, style: Tone.strong.style, width: :fixed(9))
          ui.text(action, width: :fill)
        })
      }
    )

    ui.text(saving)
    ui.text("Press Esc to go back.", style: Tone.quiet.style)
    if [tui.Key.escape, :enter, :char(' '), :char('?')].any(key => ui.is_pressed(key)) {
      is_closed = true
    }

    if keyboard.is_typed('q') { ui.quit() }
  })

  is_closed
}
