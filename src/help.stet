// The rules and the keys, shown over the counter.
import extra/term_ui as ui
import extra/tui
import ./controls
import ./key_presses
import ./measure { wrapped_rows }
import ./tone { Tone, run }

const rules = "Pour every pot after exactly its time, as early on the clock as you can. Time stands still at the start and whenever a glass runs out. ▲ is the minutes of sand on top of a glass and ▼ the minutes below, and a flip swaps them."

const saving = `★ marks a best time, ☆ one with a hint, • a slower win. "Yours" is your fastest. Every change is saved in tea-by-sandglass/progress, under $XDG_STATE_HOME or ~/.local/state, or in --save FILE. With two windows, each round keeps its best win and latest steps. After "Not saved", each change tries again. A damaged save is refused: move it away to start a new game.`

const key_list = [
  ("1 2 3", "flip a glass, even a half-drained one"),
  ("a b c d", "start a pot steeping, or pour it"),
  ("Space", "let the sand fall until a glass runs out"),
  ("u", "undo a move or a restart (or Backspace)"),
  ("r", "restart the round (a restart can be undone)"),
  ("h", "ask for a hint (a try with a hint can earn ☆, but not ★)"),
  ("n p", "go to the next or the previous round"),
  ("m", "open the menu of rounds (↑ ↓ choose, Enter opens, Esc closes)"),
  ("q", "save and quit"),
]

type Block = paragraph(Text, Tone) | keys

// The help is both drawn and measured from this list.
const blocks: List<Block> = [
  :paragraph(rules, :plain),
  :keys,
  :paragraph(saving, :plain),
  :paragraph("Press Esc to go back.", :quiet),
]

const max_columns = 80
const key_columns = 9
const rows_between_blocks = 1

fn Block.show(self) {
  match self {
    :paragraph(text, tone) => ui.text(text, style: tone.style)
    :keys => ui.column(
      () => for (keys, action) in key_list {
        ui.row(() => {
          ui.label(keys, style: Tone.strong.style, width: :fixed(key_columns))
          ui.text(action, width: :fill)
        })
      }
    )
  }
}

// The rows that `show` takes in this many columns. help.tests fails if the two disagree.
fn Block.rows(self, columns: Int) -> Int {
  match self {
    :paragraph(text, tone) => wrapped_rows([run(text, tone)], columns)
    :keys =>
      key_list.sum(((_, action)) => wrapped_rows([run(action, :plain)], columns - key_columns))
  }
}

// The rows that the dialog needs to show everything, on a terminal that's this wide.
fn rows_needed(columns: Size) -> Int {
  (border_columns, border_rows) = (4, 2)
  inside = min(columns, max_columns) - border_columns
  border_rows + rows_between_blocks * (blocks.size - 1) + blocks.sum(block => block.rows(inside))
}

fn contents() {
  for block in blocks { block.show() }
}

// The widget takes the arrows and the page keys by itself.
fn scrolling_contents() {
  ui.scroll("text", () => ui.column(gap: rows_between_blocks, contents))
  if key_presses.is_typed('n') { ui.scroll_by("text", 1) }
  if key_presses.is_typed('p') { ui.scroll_by("text", -1) }
}

// Returns true when the player closes it.
pub fn dialog(columns: Size, rows: Size) -> Bool {
  var is_closed = false
  fits = rows >= rows_needed(columns)
  title = if fits { "Tea by Sandglass" } else { "Tea by Sandglass · ↑/↓ scroll" }
  ui.dialog(
    "help",
    title,
    width: :at_most(max_columns),
    height: if fits { :fit } else { :fill },
    gap: rows_between_blocks,
    () => {
      if fits { contents() } else { scrolling_contents() }
      if [tui.Key.escape, :enter, :char(' '), :char('?')].any(key => ui.is_pressed(key)) {
        is_closed = true
      }

      controls.quit_if_asked()
    },
  )

  is_closed
}
