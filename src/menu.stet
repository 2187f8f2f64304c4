// The menu of rounds, which is shown in place of the counter, and its keys.
import extra/term_ui as ui
import extra/tui { Run }
import ./app { App }
import ./header
import ./key_line
import ./key_presses
import ./marks
import ./measure { width, wrapped_rows }
import ./rounds { RoundIndex, round_after, round_before, rounds }
import ./tone { run }

// The longest row has room to spare in this many columns.
const max_columns = 48

const shortcuts = [("↑/↓", "choose"), ("Enter", "open"), ("Esc", "back"), ("q", "quit")]

pub type Choice = select(RoundIndex) | open(RoundIndex) | close

pub fn pressed_choice(selected: RoundIndex) -> Choice? {
  if ui.is_pressed(:up) or key_presses.is_typed('p') { return :select(round_before(selected)) }
  if ui.is_pressed(:down) or key_presses.is_typed('n') { return :select(round_after(selected)) }
  if ui.is_pressed(:escape) or key_presses.is_typed('m') { return :close }
  if ui.is_pressed(:enter) { return :open(selected) }
  none
}

// Returns the first round to show, which keeps the selected one as near the middle as it can be.
fn first_shown(selected: RoundIndex, rows: Size) -> Size {
  require rows <= rounds.size
  claim result + rows <= rounds.size
  claim rows == 0 or result <= selected < result + rows

  (selected - rows / 2).clamp(0, rounds.size - rows)
}

// The selected round comes first, then the header and the other rounds, and then the keys.
pub fn show(app: App, selected: RoundIndex, columns: Size, rows: Size) {
  if rows <= header.rows { return show_rounds(app, selected, columns, rows) }
  keys = key_line.of(shortcuts, columns)
  key_rows = min(wrapped_rows(keys, columns), max(rows - header.rows - rounds.size, 0))

  header.show(app, app.game.play.clock, columns)
  show_rounds(app, selected, columns, rows - header.rows - key_rows)
  key_line.show(keys, key_rows)
}

fn show_rounds(app: App, selected: RoundIndex, columns: Size, rows: Size) {
  count = min(rows, rounds.size)
  first = first_shown(selected, count)
  ui.column(height: :fixed(rows), () => {
    for index in first..first + count {
      show_row(app, index, index == selected, min(columns, max_columns))
    }
  })
}

// The title gets only the columns that the rest of its row leaves.
fn show_row(app: App, index: RoundIndex, is_selected: Bool, columns: Size) {
  (symbol, tone) = marks.look_of(app.mark(index))
  number = "{index + 1}".pad_start(2)
  start: List<Run> = [run(symbol, tone, is_selected), run(" {number}", :plain, is_selected)]
  var end = List<Run>()
  if app.own_time(index) is some(time) { end.push(run("  {time} min", :strong, is_selected)) }
  if app.is_under_way(index) { end.push(run("  under way", :active, is_selected)) }

  title = fitted(" {rounds[index].title}", columns - width(start + end))
  ui.styled_text(start + [run(title, :plain, is_selected)] + end, wraps: false)
}

// Pads or cuts the text to take up just this many columns.
fn fitted(text: Str, columns: Int) -> Text {
  if columns <= 0 { return "" }
  if text.char_count() <= columns {
    text.pad_end(columns)
  } else {
    "{text.first_bytes(columns - 1)}…"
  }
}
