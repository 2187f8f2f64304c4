// The line at the bottom of the screen that names the keys.
import extra/term_ui as ui
import extra/tui { Run }
import ./measure { width }
import ./tone { run }

// The keys close up if that keeps them on one row, which the smallest pictures depend on.
pub fn of(actions: [(Str, Str)], columns: Size) -> List<Run> {
  entries: List<List<Run>> =
    actions.map(((key, action)) => [run(key, :strong), run(" {action}", :quiet)])
  (roomy, close) = (entries.join([run("  ", :quiet)]), entries.join([run(" ", :quiet)]))
  if width(close) <= columns < width(roomy) { close } else { roomy }
}

pub fn show(line: [Run], rows: Size) {
  ui.column(height: :fixed(rows), () => ui.styled_text(line, align: :center))
}
