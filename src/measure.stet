// How much room text takes on the screen.
import extra/tui

pub fn width(runs: [tui.Run]) -> Int { runs.sum(each_run => each_run.text.char_count()) }

pub fn wrapped_rows(runs: [tui.Run], columns: Int) -> Size { tui.wrap(runs, max(columns, 1)).size }
