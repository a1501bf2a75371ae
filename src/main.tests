// Helpers for the tests in end_to_end/, which run the real main on a simulated machine and type
// into its terminal.
import extra/tui
import server/scenarios { HostProcess, becomes_true, main_host, read_file, start_command }
import ./sheet { Sheet }

pub const pump = `{"title": "Pump", "leading": "metric", "rows": [`
  + `{"name": "Bore", "source": "25 ±0.1 mm", "unit": "in", "step": "0.001"}]}`

pub fn with_empty_folder(scene: fn()) { scenarios.run(main, autostart: false, scene) }

pub fn with_pump(scene: fn()) {
  scenarios.run(main, autostart: false, files: [("pump.json", pump)], scene)
}

pub fn screen_of(process: HostProcess) -> Text {
  var pane = tui.Pane.new(80, 24, 0)
  _ = pane.push(process.terminal_output().bytes)
  pane.frame(0).text()
}

// Types the keys, and waits for the screen to show the text.
pub fn press(process: HostProcess, keys: Str, expected: Str) {
  process.type_text(keys)
  expect becomes_true(2s, () => screen_of(process).contains(expected))
}

pub fn launch(file: Str) -> HostProcess {
  process = start_command(file, has_terminal: true)
  press(process, "", "source value")
  process
}

pub fn quit(process: HostProcess) -> Int? {
  process.type_text("q")
  process.wait_for_exit(1m)
}

pub fn saved_names(file: Str) -> Text {
  saved = read_file(file) else return "(no file)"
  Sheet.from_json(saved).rows.map(row => row.item()).join(" ")
}

pub fn file_names() -> List<Text> {
  main_host().edit_disk(disk => disk.files.keys()).filter(name => name.ends_with(".json"))
}

pub fn file_has(file: Str, text: Str) -> Bool {
  read_file(file) is some(contents) and contents.contains(text)
}
