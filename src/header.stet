// The two rows at the top of the screen, with the round, the marks and the times.
import extra/term_ui as ui
import extra/tui { Run }
import ./app { App }
import ./autosave { Autosave }
import ./marks
import ./measure { width }
import ./rounds { rounds }
import ./tone { Tone, run }

pub const rows = 2

const warning = "Not saved"

pub fn show(app: App, clock: Size, columns: Size) {
  // The time that's shown as best is the round's, whatever the clock says.
  claim last ui.styled_text(runs) returned _
    and runs.first_items(4).map(each_run => each_run.text)
      == ["Clock ", "{clock} min", "   Best ", "{app.best_time()} min"]

  // Nothing follows it but the whole of the player's own time.
  claim last ui.styled_text(runs) returned _
    and (runs.size == 4
      or (app.game.own_time() is some(time)
        and runs[4..].map(each_run => each_run.text) == ["   Yours ", "{time} min"]))

  title_row(app, columns)
  times: List<Run> = [
    run("Clock ", :quiet),
    run("{clock} min", :strong),
    run("   Best ", :quiet),
    run("{app.best_time()} min", :strong),
  ]

  yours: List<Run> = if app.game.own_time() is some(time) {
    [run("   Yours ", :quiet), run("{time} min", :strong)]
  } else {
    []
  }

  ui.styled_text(if width(times + yours) <= columns { times + yours } else { times }, wraps: false)
}

fn title_row(app: App, columns: Size) {
  // The warning has the row to itself if the marks would crowd it.
  if Autosave.is_failing() and columns <= warning.size + rounds.size + 2 {
    return ui.label(warning, style: Tone.bad.style)
  }

  var round_marks = List<Run>()
  for at, mark in app.marks() {
    (symbol, tone) = marks.look_of(mark)
    round_marks.push(run(symbol, tone, is_selected: at == app.round_index))
  }

  ui.row(gap: 1, () => {
    if Autosave.is_failing() { ui.label(warning, style: Tone.bad.style) }
    ui.label(
      "Round {app.round_index + 1} of {rounds.size}: {app.round().title}",
      style: Tone.strong.style,
      width: :fill,
    )
    ui.styled_text(round_marks, wraps: false)
  })
}
