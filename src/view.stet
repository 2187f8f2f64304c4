// What the screen shows, and what each key does.
import extra/term_ui as ui
import extra/tui { Run }
import ./app { App, Medal }
import ./captions { Caption }
import ./keys { glass_keys, pot_keys }
import ./kitchen { Kitchen }
import ./remarks { Remark }
import ./rounds { rounds }
import ./scene
import ./tone { Tone }

const shortcuts = [
  ("Space", "let sand fall"),
  ("u", "undo"),
  ("r", "restart"),
  ("n/p", "round"),
  ("q", "quit"),
]

table medal_mark(medal: Medal) -> (Str, Tone) {
  :unserved     => ("·", :quiet)
  :served       => ("•", :good)
  :matched_best => ("★", :active)
}

fn run(text: Str, tone: Tone) -> Run { Run { text, style: tone.style } }

// This runs again after every key or timer, so change the state only inside a handler, such as
// `if ui.is_pressed(…)` or `if ui.every(…)`.
pub fn show(edit app: App) {
  handle_keys(edit app)
  header(app)
  counter(app.game.play.kitchen)
  footer(remarks.of(app))
}

fn handle_keys(edit app: App) {
  for at in 0..app.game.play.kitchen.glasses.size {
    if ui.is_pressed(:char(glass_keys[at])) { app.make(:flip(at)) }
  }

  for at in 0..app.game.play.kitchen.pots.size {
    if ui.is_pressed(:char(pot_keys[at])) { app.tend_pot(at) }
  }

  if ui.is_pressed(:char(' ')) { app.make(:wait) }
  if ui.is_pressed(:char('u')) or ui.is_pressed(:backspace) { app.undo() }
  if ui.is_pressed(:char('r')) { app.restart() }
  if ui.is_pressed(:char('n')) or (app.game.is_won() and ui.is_pressed(:enter)) {
    app.change_round(1)
  }

  if ui.is_pressed(:char('p')) { app.change_round(-1) }
  if ui.is_pressed(:char('q')) { ui.quit() }
}

fn header(app: App) {
  var marks = List<Run>()
  for at, medal in app.medals {
    (mark, tone) = medal_mark(medal)
    marks.push(Run {
      text: mark,
      style: tui.Style { ..tone.style, reverse: at == app.round_index },
    })
  }

  ui.row(gap: 1, () => {
    ui.label(
      "Round {app.round_index + 1} of {rounds.size}: {app.round().title}",
      style: Tone.strong.style,
      width: :fill,
    )
    ui.styled_text(marks, wraps: false)
  })

  ui.styled_text(
    [
      run("Clock ", :quiet),
      run("{app.game.play.clock} min", :strong),
      run("   Best ", :quiet),
      run("{app.game.best_time()} min", :strong),
    ],
    wraps: false,
  )
}

// A terminal that's too small for the pictures gets just their captions.
fn counter(kitchen: Kitchen) {
  ui.with_size((columns, rows) => {
    if columns < scene.min_columns or rows < scene.min_rows { return kitchen_list(kitchen) }
    ui.canvas(
      width: :fixed(columns),
      height: :fixed(rows),
      (edit frame) => scene.draw(edit frame, kitchen),
    )
  })
}

fn kitchen_list(kitchen: Kitchen) {
  ui.column(height: :fill, () => {
    for at, glass in kitchen.glasses { list_row(captions.of_glass(at, glass)) }
    for at, pot in kitchen.pots { list_row(captions.of_pot(at, pot)) }
  })
}

fn list_row(caption: Caption) {
  ui.styled_text(
    [run("[{caption.key}] {caption.name.pad_end(15)}", :plain), run(caption.state, caption.tone)],
    wraps: false,
  )
}

fn footer(remark: Remark) {
  // The remark's height is fixed, so that the counter doesn't jump when it wraps.
  ui.column(height: :fixed(3), padding: (2, 0), () => {
    ui.spacer()
    ui.text(remark.text, style: remark.tone.style, align: :center)
  })

  runs = shortcuts.flat_map(((key, action)) => [run(key, :strong), run(" {action}  ", :quiet)])
  ui.styled_text(runs, align: :center)
}
