// Types into the built program, PROGRAM, on a terminal of its own.
import exec
import io
import settings
import tasks
import extra/tui

type Session { child: exec.Child, screen: tui.Pane }

fn Session.new() -> Session {
  program = settings.program("PROGRAM") else panic("PROGRAM isn't set")
  options = exec.Start {
    input: :terminal,
    output: :terminal,
    rows: 24,
    columns: 80,
    input_permit: exec.any_input(),
  }

  :started(child) = exec.start("{program} pump.json", options) else panic("it didn't start")
  var session = Session { child, screen: tui.Pane.new(80, 24, 0) }
  session.press("", "source value")
  session
}

// Types the keys, and waits until the screen shows the text.
fn Session.press(edit self, keys: Str, text: Str) {
  terminal = Exec.stream(@child, :input) else panic("it has no terminal")
  terminal.add(keys.bytes)
  while not @screen.frame(0).text().contains(text) {
    output = tasks.limit_waits(30s, () => terminal.next()) catch _ { none }
    _ = @screen.push(output else panic("it didn't show {text}, but {@screen.frame(0).text()}"))
  }
}

fn Session.quit(edit self) {
  terminal = Exec.stream(@child, :input) else panic("it has no terminal")
  terminal.add("q".bytes)

  // Read to the end, since it can't end while the terminal's buffer is full.
  while tasks.limit_waits(30s, () => terminal.next()) is not none {}
  if not exec.wait_for_end(@child) is :exited(0) { panic("it didn't end cleanly") }
}

fn write_and_reopen_a_table() {
  var first = Session()
  first.press("aHeight\r100 mm max\r", "3.93 in max")
  first.press("f-", "3 7/8 in max")
  first.quit()

  var second = Session()
  second.press("", "3 7/8 in max")
  second.quit()
}

// Exports a table of these rows, which are JSON, and looks for the lines that it should end with.
fn export_a_table(rows: [Text], last_lines: Str) {
  io.save("pump.json", `{"title": "Parts", "leading": "metric", "rows": [` + rows.join(",") + "]}")
  io.remove("specifications.txt")

  var session = Session()
  session.press("x\r", "Exported")
  session.quit()
  if not io.read_text("specifications.txt").contains(last_lines) {
    panic("the export doesn't have {last_lines}")
  }
}

// `fields` are more of each row's, and `last_partner` is what the last row should be exported with.
fn export_a_large_table(fields: Str, last_partner: Str) {
  rows = List.filled_by(
    10_000,
    index => `{"name": "Part", "unit": "in", `
      + fields
      + `"source": "`
      + "{index + 1}"
      + ` ±0.1 mm"}`,
  )
  export_a_table(rows, "Part  10000 ±0.1 mm *  {last_partner}\n")
}

fn export_a_large_data_sheet() {
  rows = List.filled_by(
    3000,
    index => `{"heading": "Size"}, {"name": "Supply", "text": "230 V, 50 Hz"}, `
      + `{"name": "Case", "unit": "in", "step": "0.01", "source": "`
      + "{index + 1}"
      + ` × 80 × 40 mm max"}`,
  )
  last_lines = "\n\nSize\nSupply  230 V, 50 Hz             230 V, 50 Hz\n"
    + "Case    3000 × 80 × 40 mm max *  118.11 × 3.14 × 1.57 in max\n"
  export_a_table(rows, last_lines)
}

fn main() {
  write_and_reopen_a_table()
  export_a_large_table(`"step": "0.001", `, "393.697 to 393.704 in")
  export_a_large_table(`"step": "0.001", "plus_minus": true, `, "393.701 ±0.003 in")
  export_a_large_table(`"step": "0.0001", "plus_minus": true, `, "393.7008 ±0.0039 in")
  export_a_large_data_sheet()
}
