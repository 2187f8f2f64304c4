// Tea by Sandglass
//
// Runs the puzzle on the terminal until the player quits.
import cli
import io
import screen_io { ScreenIo }
import system
import terminal
import extra/term_ui as ui
import ./app { App }
import ./autosave
import ./ledger { Ledger, Unsaved }
import ./lineage
import ./progress { Progress }
import ./save_file { SaveFile }
import ./save_format { Refusal }
import ./saving_screen { SavingScreen }
import ./view

// Tea by Sandglass: steep each pot for exactly the right time, with mismatched sandglasses.
data Options {
  save: cli.File?,  // keep progress in FILE, in place of the usual save
}

Options is cli.Cli { save as "--save FILE" }

// How long the program has to finish after a signal such as SIGTERM.
const time_to_stop = 5s

// Takes over the terminal, runs the view until it ends, and then puts the terminal back.
fn run_on_screen(edit state: view.State, place: SaveFile?) -> ui.Ending {
  (ending, received) = terminal.full_screen(time_to_stop, screen => with ScreenIo = screen.io() {
    with ScreenIo = SavingScreen { can_save: place is not none } {
      autosave.during(
        place,
        () => ui.run(
          edit state,
          ui.Options { uses_mouse: false, redraw_on: autosave.tried },
          (edit draft, edit provider) => with ui.View = edit provider { view.show(edit draft) },
        ),
      )
    }
  })

  // If a signal stopped the program, it exits by that signal once main has returned.
  if received is some(signal) { Signals.exit_with_signal(signal) }
  ending
}

fn complain(message: Str) { Log.line("tea: {system.unquoted_line(message)}") }

// Returns none if the save is refused, once it has said why.
fn load(place: SaveFile?) -> (App, Progress)? {
  file = place else return (App.new(), Progress {})
  file.load() catch e {
    complain(file.refusal(match e {
      io.Error(error) => "it can't be read ({error.reason})"
      Refusal(refusal) => refusal.why
    }))

    return none
  }
}

// Returns the exit code.
fn play(take sitting: App, place: SaveFile?) -> u8 {
  var state = view.State { app: sitting }
  code: u8 = match run_on_screen(edit state, place) {
    :quit => 0
    :interrupted => 130  // as a shell reports Ctrl-C
  } catch e {
    io.report(1, "tea: can't use the terminal: {e}")
  }

  why = autosave.why_unsaved() else return code
  complain("progress wasn't saved: {why}")
  if code == 0 { 1 } else { code }
}

fn main() -> u8 {
  options = cli.read<Options>("tea") catch e { return cli.report(e) }
  place = save_file.find(options.save)
  (sitting, known) = load(place) else return 1
  with Unsaved = Ledger.new(lineage.new_window_id(), known) { play(sitting, place) }
}
