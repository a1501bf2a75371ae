// dualspec FILE
//
// Edits the table in FILE on the whole terminal, and saves it as it changes.
import cli
import io
import screen_io { ScreenIo }
import system
import terminal
import extra/term_ui as ui
import ./publish
import ./recovery { RecoveryCopy, SaveFailure }
import ./screen { Screen }
import ./sheet { Unreadable }
import ./storage { SavedState }
import ./view

// Only a save and an export write files.
claim never uses files except [files.read, SavedState.write, publish.write_export]

// Edits a table of measurements in metric and inch-based units. FILE is created if it's missing.
data Options { file: cli.File }

Options is cli.Cli { file as "FILE" }

// How long the program has to finish after a signal such as SIGTERM.
const time_to_stop = 5s
const save_delay = 250ms

type State { screen: Screen, saved: SavedState, recovery: RecoveryCopy? = none }

fn save(path: Path, edit state: State) -> SaveFailure? {
  // **A table that isn't saved is offered to a recovery copy.**
  claim (result is none) == not state.saved.is_behind(state.screen.app)
  claim (result is none) == (recovery.keep never called)

  state.saved.catch_up(path, state.screen.app) catch error {
    copy_name: Text? = recovery.keep(edit state.recovery, path, state.screen.app) catch _ { none }
    return SaveFailure { error, copy_name }
  }

  state.recovery = none
  none
}

// Editing goes on after a save has failed, and the save is tried again.
fn autosave(path: Path, edit state: State) {
  if state.saved.is_behind(state.screen.app) and ui.every("save", save_delay) {
    state.screen.save_failure = save(path, edit state)
  }
}

// Returns false if the table couldn't be saved, once it has said where the work is.
fn save_at_end(path: Path, edit state: State) -> Bool {
  SaveFailure { error, copy_name } = save(path, edit state) else return true
  if copy_name is some(name) {
    Log.line("dualspec: the table couldn't be saved, so it's kept in {name}: {error}")
  } else {
    Console.print(state.screen.app.sheet.to_json())
    Log.line("dualspec: the table couldn't be saved, so it's printed above: {error}")
  }

  false
}

fn run_on_screen(path: Path, edit state: State) -> ui.Ending {
  // The mouse is left free for copying figures.
  options = ui.Options { uses_mouse: false }
  (ending, received) = terminal.full_screen(time_to_stop, screen => with ScreenIo = screen.io() {
    ui.run(edit state, options, (edit draft, edit provider) => with ui.View = edit provider {
      view.show(edit draft.screen, path, edit draft.saved)
      autosave(path, edit draft)
    })
  })

  // If a signal stopped the program, it exits by that signal once main has returned.
  if received is some(signal) { Signals.exit_with_signal(signal) }
  ending
}

// Under a missing folder, such a path would open as a new table, with no name for a recovery copy.
fn ends_in_dots(path: Str) -> Bool {
  trimmed = path.trim_end_chars("/")
  (trimmed.cut_last('/').1 else trimmed) is "." | ".."
}

fn main() -> u8 {
  // **However the screen closes,** there's a last try to save.
  claim after run_on_screen returned _ { save called }
  claim after run_on_screen failed _ { save called }

  options = cli.read<Options>("dualspec") catch e { return cli.report(e) }
  if ends_in_dots(options.file.text()) {
    return io.report(1, "dualspec: {options.file} names a folder. Give the name of a file.")
  }

  path = options.file.path()
  (app, saved) = storage.open(path) catch e {
    return match e {
      io.Error(error) => io.report(1, "dualspec: {error}")
      Unreadable(table) => io.report(
        1,
        "dualspec: {options.file} isn't a valid table: {system.unquoted_line(table.reason)}",
      )
    }
  }

  var state = State { screen: Screen { app }, saved }
  ending = run_on_screen(path, edit state) catch e {
    _ = save_at_end(path, edit state)
    return io.report(1, "dualspec: can't use the terminal: {e}")
  }

  if not save_at_end(path, edit state) { return 1 }
  match ending {
    :quit => 0
    :interrupted => 130  // as a shell reports Ctrl-C
  }
}
