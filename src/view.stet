// Chooses whether the screen shows the round, the menu or the help, and acts on each key.
import extra/term_ui as ui
import ./animation { Snapshot, frame_time }
import ./app { App, Command }
import ./autosave
import ./controls
import ./help
import ./layout
import ./menu
import ./remarks { Remark }
import ./rounds { RoundIndex }

pub data State {
  app: App = App.new(),
  // When the last move was made, or none if another command has followed it.
  moved_at: Duration? = none,
  is_help_open: Bool = false,
  // The round that's selected in the menu, or none if the menu is closed.
  selected: RoundIndex? = none,
}

// This runs again after every key or timer, so change the state only inside a handler, such as
// `if ui.is_pressed(…)` or `if ui.every(…)`.
pub fn show(edit state: State) {
  handle_keys(edit state)
  if state.selected is some(selected) {
    return ui.with_size((columns, rows) => menu.show(state.app, selected, columns, rows))
  }

  snapshot = state.snapshot()
  is_falling = snapshot.motion is :falling(_)

  // The timer's only job is to make the view run again.
  if snapshot.motion is not :still { _ = ui.every("animation", frame_time) }

  // The remark waits until the sand stops, so that it doesn't give the ending away.
  remark = if is_falling {
    Remark { text: "The sand falls…", tone: :quiet }
  } else {
    remarks.of(state.app)
  }

  ui.with_size((columns, rows) => {
    layout.show(state.app, snapshot, remark, columns, rows)
    if state.is_help_open and help.dialog(columns, rows) { state.is_help_open = false }
  })
}

fn State.snapshot(self) -> Snapshot {
  moved_at = @moved_at else return animation.at_rest(@app.game.play)
  animation.snapshot(@app.game.play, ui.elapsed() - moved_at)
}

// A key never has to wait for an animation. It cuts it short, and then does its job.
fn handle_keys(edit state: State) {
  controls.quit_if_asked()
  if state.selected is some(selected) {
    if menu.pressed_choice(selected) is some(choice) { state.choose(choice) }
  } else if controls.pressed_request(state.app) is some(request) {
    state.grant(request)
  }
}

fn State.grant(edit self, request: controls.Request) {
  match request {
    :obey(command) => @obey(command)
    :open_help => @is_help_open = true
    :open_menu => (@selected, @moved_at) = (@app.round_index, none)
  }
}

fn State.choose(edit self, choice: menu.Choice) {
  match choice {
    :select(round) => @selected = round
    :close => @selected = none
    :open(round) => {
      @selected = none
      @obey(:go_to(round))
    }
  }
}

fn State.obey(edit self, command: Command) {
  effect = autosave.obey(edit @app, command)
  @moved_at = if effect is :moved { ui.elapsed() } else { none }
}
