// What the screen shows, and what each key does.
import extra/term_ui as ui
import extra/tui { Run }
import ./animation { Snapshot, frame_time }
import ./app { App, Command, Mark }
import ./autosave { Autosave }
import ./captions { Caption }
import ./help
import ./key_presses
import ./move_keys
import ./marks
import ./menu
import ./remarks { Remark }
import ./rounds { RoundIndex, round_after, round_before, rounds }
import ./scene
import ./tone { Tone, run }
import ./measure

pub data State {
  app: App = App.new(),
  // When the last move was made, or none if another command has followed it.
  moved_at: Duration? = none,
  is_help_open: Bool = false,
  // The round that's selected in the menu, or none if the menu is closed.
  selected: RoundIndex? = none,
}

const header_rows = 2
const max_remark_rows = 3
const remark_margin = 2
const warning = "Not saved"

const shortcuts = [
  ("Space", "let it fall"),
  ("u", "undo"),
  ("r", "restart"),
  ("h", "hint"),
  ("n/p", "round"),
  ("m", "menu"),
  ("?", "help"),
  ("q", "quit"),
]

const menu_shortcuts = [("↑/↓", "choose"), ("Enter", "open"), ("Esc", "back"), ("q", "quit")]

// This runs again after every key or timer, so change the state only inside a handler, such as
// `if ui.is_pressed(…)` or `if ui.every(…)`.
pub fn show(edit state: State) {
  handle_keys(edit state)
  if state.selected is some(selected) {
    return ui.with_size((columns, rows) => lay_out_menu(state.app, selected, columns, rows))
  }

  snapshot = state.snapshot()
  is_falling = snapshot.motion is :falling(_)

  // The timer's only job is to make the view run again.
  if snapshot.motion is not :still { _ = ui.every("animation", frame_time) }

  // The remark waits until the sand stops, so that it doesn't give the ending away.
  remark = if is_falling {
    Remark { text: "The sand falls…", tone: :quiet }
  } else {
    remarks.of(state.app)
  }

  ui.with_size((columns, rows) => {
    lay_out(state.app, snapshot, remark, columns, rows)
    if state.is_help_open and help.dialog(columns, rows) { state.is_help_open = false }
  })
}

fn State.snapshot(self) -> Snapshot {
  moved_at = @moved_at else return animation.at_rest(@app.game.play)
  animation.snapshot(@app.game.play, ui.elapsed() - moved_at)
}

// A key never has to wait for an animation. It cuts it short, and then does its job.
fn handle_keys(edit state: State) {
  if key_presses.is_typed('q') { ui.quit() }
  if state.selected is some(selected) { return handle_menu_keys(edit state, selected) }
  if key_presses.is_typed('?') { state.is_help_open = true }
  if key_presses.is_typed('m') {
    (state.selected, state.moved_at) = (state.app.round_index, none)
  }

  if pressed_command(state.app) is some(command) { state.obey(command) }
}

fn handle_menu_keys(edit state: State, selected: RoundIndex) {
  if ui.is_pressed(:up) or key_presses.is_typed('p') { state.selected = round_before(selected) }
  if ui.is_pressed(:down) or key_presses.is_typed('n') { state.selected = round_after(selected) }
  if ui.is_pressed(:escape) or key_presses.is_typed('m') { state.selected = none }
  if ui.is_pressed(:enter) {
    state.selected = none
    state.obey(:go_to(selected))
  }
}

fn State.obey(edit self, command: Command) {
  effect = autosave.obey(edit @app, command)
  @moved_at = if effect is :moved { ui.elapsed() } else { none }
}

fn pressed_command(app: App) -> Command? {
  kitchen = app.game.play.kitchen
  for key in move_keys.all {
    if move_keys.move_for(kitchen, key) is some(move) and key_presses.is_typed(key) {
      return :make(move)
    }
  }

  if key_presses.is_typed('u') or key_presses.is_backspace() { return :undo }
  if key_presses.is_typed('r') { return :restart }
  if key_presses.is_typed('n') or (app.game.is_won() and ui.is_pressed(:enter)) {
    return :next_round
  }

  if key_presses.is_typed('h') { return :hint }
  if key_presses.is_typed('p') { return :previous_round }
  none
}

// The header and the whole list come first. Of the rows that they leave, the remark takes what it
// needs, and then the keys do. Only the rest are blank.
fn lay_out(app: App, snapshot: Snapshot, remark: Remark, columns: Size, rows: Size) {
  spare = rows - header_rows - list_rows(snapshot)
  if spare < 0 { return ask_for_rows(app, snapshot.clock, columns, rows) }

  words = [run(remark.text, remark.tone)]
  word_rows =
    min(measure.wrapped_rows(words, columns - 2 * remark_margin), min(max_remark_rows, spare))
  key_line = line_of_keys(shortcuts, columns)
  key_rows = min(measure.wrapped_rows(key_line, columns), spare - word_rows)

  // The remark keeps its full height if it can, so that the counter doesn't jump when it wraps.
  remark_rows = min(max_remark_rows, spare - key_rows)

  header(app, snapshot.clock, columns)
  counter(snapshot, columns, rows - header_rows - remark_rows - key_rows)
  ui.column(height: :fixed(remark_rows), padding: (remark_margin, 0), () => {
    ui.spacer()
    ui.text(remark.text, style: remark.tone.style, align: :center)
  })

  ui.column(height: :fixed(key_rows), () => ui.styled_text(key_line, align: :center))
}

// The selected round comes first, then the header and the other rounds, and then the keys.
fn lay_out_menu(app: App, selected: RoundIndex, columns: Size, rows: Size) {
  if rows <= header_rows { return menu.show(app, selected, columns, rows) }
  key_line = line_of_keys(menu_shortcuts, columns)
  key_rows = min(measure.wrapped_rows(key_line, columns), max(rows - header_rows - rounds.size, 0))

  header(app, app.game.play.clock, columns)
  menu.show(app, selected, columns, rows - header_rows - key_rows)
  ui.column(height: :fixed(key_rows), () => ui.styled_text(key_line, align: :center))
}

// The keys close up if that keeps them on one row, which the smallest pictures depend on.
fn line_of_keys(actions: [(Str, Str)], columns: Size) -> List<Run> {
  entries: List<List<Run>> =
    actions.map(((key, action)) => [run(key, :strong), run(" {action}", :quiet)])
  (roomy, close) = (entries.join([run("  ", :quiet)]), entries.join([run(" ", :quiet)]))
  if measure.width(close) <= columns < measure.width(roomy) { close } else { roomy }
}

// The request takes the list's place, and the header's too if there isn't room for both.
fn ask_for_rows(app: App, clock: Size, columns: Size, rows: Size) {
  request: List<Run> = [run("Make the window taller", :active)]
  if rows >= header_rows + measure.wrapped_rows(request, columns) { header(app, clock, columns) }
  ui.styled_text(request)
}

fn header(app: App, clock: Size, columns: Size) {
  // The time that's shown as best is the round's, whatever the clock says.
  claim last ui.styled_text(runs) returned _
    and runs.first_items(4).map(each_run => each_run.text)
      == ["Clock ", "{clock} min", "   Best ", "{app.best_time()} min"]

  // Nothing follows it but the whole of the player's own time.
  claim last ui.styled_text(runs) returned _
    and (runs.size == 4
      or (app.game.own_time() is some(time)
        and runs[4..].map(each_run => each_run.text) == ["   Yours ", "{time} min"]))

  title_row(app, columns)
  times: List<Run> = [
    run("Clock ", :quiet),
    run("{clock} min", :strong),
    run("   Best ", :quiet),
    run("{app.best_time()} min", :strong),
  ]

  yours: List<Run> = if app.game.own_time() is some(time) {
    [run("   Yours ", :quiet), run("{time} min", :strong)]
  } else {
    []
  }

  ui.styled_text(
    if measure.width(times + yours) <= columns { times + yours } else { times },
    wraps: false,
  )
}

fn title_row(app: App, columns: Size) {
  // The warning has the row to itself if the marks would crowd it.
  if Autosave.is_failing() and columns <= warning.size + rounds.size + 2 {
    return ui.label(warning, style: Tone.bad.style)
  }

  var round_marks = List<Run>()
  for at, mark in app.marks() {
    (symbol, tone) = marks.look_of(mark)
    round_marks.push(run(symbol, tone, is_selected: at == app.round_index))
  }

  ui.row(gap: 1, () => {
    if Autosave.is_failing() { ui.label(warning, style: Tone.bad.style) }
    ui.label(
      "Round {app.round_index + 1} of {rounds.size}: {app.round().title}",
      style: Tone.strong.style,
      width: :fill,
    )
    ui.styled_text(round_marks, wraps: false)
  })
}

// A terminal that's too small for the pictures gets just their captions.
fn counter(snapshot: Snapshot, columns: Size, rows: Size) {
  proved require rows >= list_rows(snapshot)

  if columns < scene.min_columns or rows < scene.min_rows { return kitchen_list(snapshot) }
  ui.canvas(
    width: :fixed(columns),
    height: :fixed(rows),
    (edit frame) => scene.draw(edit frame, snapshot),
  )
}

fn list_rows(snapshot: Snapshot) -> Size {
  snapshot.kitchen.glasses.size + snapshot.kitchen.pots.size
}

fn kitchen_list(snapshot: Snapshot) {
  kitchen = snapshot.kitchen
  ui.column(height: :fill, () => {
    for at, glass in kitchen.glasses { list_row(captions.of_glass(at, glass)) }
    for at, pot in kitchen.pots { list_row(captions.of_pot(at, pot, snapshot.motion)) }
  })
}

fn list_row(caption: Caption) {
  ui.styled_text(
    [run("[{caption.key}] {caption.name.pad_end(15)}", :plain), run(caption.state, caption.tone)],
    wraps: false,
  )
}
