// Shares out the rows of the screen while a round is being played.
import extra/term_ui as ui
import extra/tui { Run }
import ./animation { Snapshot }
import ./app { App }
import ./controls
import ./header
import ./key_line
import ./kitchen_list
import ./measure { wrapped_rows }
import ./remarks { Remark }
import ./scene
import ./tone { run }

const max_remark_rows = 3
const remark_margin = 2

// The header and the whole list come first. Of the rows that they leave, the remark takes what it
// needs, and then the keys do. Only the rest are blank.
pub fn show(app: App, snapshot: Snapshot, remark: Remark, columns: Size, rows: Size) {
  spare = rows - header.rows - kitchen_list.rows(snapshot)
  if spare < 0 { return ask_for_rows(app, snapshot.clock, columns, rows) }

  words = [run(remark.text, remark.tone)]
  word_rows = min(wrapped_rows(words, columns - 2 * remark_margin), min(max_remark_rows, spare))
  keys = key_line.of(controls.shortcuts, columns)
  key_rows = min(wrapped_rows(keys, columns), spare - word_rows)

  // The remark keeps its full height if it can, so that the counter doesn't jump when it wraps.
  remark_rows = min(max_remark_rows, spare - key_rows)

  header.show(app, snapshot.clock, columns)
  counter(snapshot, columns, rows - header.rows - remark_rows - key_rows)
  ui.column(height: :fixed(remark_rows), padding: (remark_margin, 0), () => {
    ui.spacer()
    ui.text(remark.text, style: remark.tone.style, align: :center)
  })

  key_line.show(keys, key_rows)
}

// The request takes the list's place, and the header's too if there isn't room for both.
fn ask_for_rows(app: App, clock: Size, columns: Size, rows: Size) {
  request: List<Run> = [run("Make the window taller", :active)]
  if rows >= header.rows + wrapped_rows(request, columns) { header.show(app, clock, columns) }
  ui.styled_text(request)
}

// A terminal that's too small for the pictures gets just their captions.
fn counter(snapshot: Snapshot, columns: Size, rows: Size) {
  proved require rows >= kitchen_list.rows(snapshot)

  if columns < scene.min_columns or rows < scene.min_rows { return kitchen_list.show(snapshot) }
  ui.canvas(
    width: :fixed(columns),
    height: :fixed(rows),
    (edit frame) => scene.draw(edit frame, snapshot),
  )
}
