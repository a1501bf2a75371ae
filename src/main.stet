// dualspec FILE
//
// Edits the table in FILE on the whole terminal, and saves it as it changes.
import cli
import io
import screen_io { ScreenIo }
import system
import terminal
import extra/term_ui as ui
import ./publish
import ./sheet { Unreadable }
import ./storage { SavedState }
import ./view { Screen }

// Only a save and an export write files.
claim never uses files except [files.read, SavedState.catch_up, publish.write_export]

// Edits a table of measurements in metric and inch-based units. FILE is created if it's missing.
data Options { file: cli.File }

Options is cli.Cli { file as "FILE" }

// How long the program has to finish after a signal such as SIGTERM.
const time_to_stop = 5s
const save_delay = 250ms

type State { screen: Screen, saved: SavedState }

// Editing goes on after a save has failed, and the save is tried again.
fn autosave(path: Path, edit state: State) {
  if state.saved.is_behind(state.screen.app) and ui.every("save", save_delay) {
    state.screen.save_failure = none
    state.saved.catch_up(path, state.screen.app) catch e { state.screen.save_failure = "{e}" }
  }
}

fn run_on_screen(path: Path, edit state: State) -> ui.Ending {
  // Esc and then a quick letter are two keys, and the mouse is left free for copying figures.
  options = ui.Options { uses_alt: false, uses_mouse: false }
  (ending, received) = terminal.full_screen(time_to_stop, screen => with ScreenIo = screen.io() {
    ui.run(edit state, options, (edit draft, edit provider) => with ui.View = edit provider {
      view.show(edit draft.screen, path)
      autosave(path, edit draft)
    })
  })

  // If a signal stopped the program, it exits by that signal once main has returned.
  if received is some(signal) { Signals.exit_with_signal(signal) }
  ending
}

fn main() -> u8 {
  options = cli.read<Options>("dualspec") catch e { return cli.report(e) }
  path = options.file.path()
  (app, saved) = storage.open(path) catch e {
    return match e {
      io.Error(error) => io.report(1, "dualspec: {error}")
      Unreadable(table) => io.report(
        1,
        "dualspec: {options.file} isn't a valid table: {system.unquoted_line(table.reason)}",
      )
    }
  }

  var state = State { screen: Screen { app }, saved }
  ending = run_on_screen(path, edit state) catch e {
    return io.report(1, "dualspec: can't use the terminal: {e}")
  }

  state.saved.catch_up(path, state.screen.app) catch e {
    Console.print(state.screen.app.sheet.to_json())
    return io.report(1, "dualspec: the table couldn't be saved, so it's printed above: {e}")
  }

  match ending {
    :quit => 0
    :interrupted => 130  // as a shell reports Ctrl-C
  }
}
