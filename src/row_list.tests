import system { FakeDisk }
import ./measured_row { Entry }
import ./parse { parse_value }
import ./samples { row_of }
import ./screen { Screen }
import ./sheet { Sheet }
import ./typing { down, long_text, pump_keys, up }
import ./view { after, first_frame, line_after, pump }

with Fs, Disk, FileInfo, FileControl = FakeDisk.new()

// The lines of a window of that size, once a saved table with dimensions and a text is opened in
// it.
fn case_and_supply_in(size: (Int, Int)) -> List<Text> {
  saved =
    after("aCase\r120 x 80 x 40 mm max\rwSupply\r230 V, 50 Hz\r", Sheet {}).app.sheet.to_json()
  frame = first_frame(Screen { app: App(Sheet.from_json(saved)) }, size)
  frame.text().lines().map(line => line.words().list().join(" "))
}

test "a heading stands out" {
  frame = first_frame(Screen { app: after("hSize\r{down}", pump()).app })
  runs = frame.runs().flat_map(line => line)
  expect runs.any(run => run.text.contains("Size") and run.style.bold and run.style.underline)
  expect runs.any(run => run.text.contains("Height") and not run.style.bold)
}

test "a long name gets the room that the values don't need" {
  expect line_after("aOperating temperature\r40 C max\r").starts_with("Operating temperature *")
}

test "at 80 columns, dimensions get the room that the other column's figures don't need" {
  keys = "wSupply\r{each("IP54", long_text)}\raCase\r120 x 80 x 40 mm max\r"
  expect line_after(keys) == "Case * 120 × 80 × 40 mm max 4.72 × 3.14 × 1.57 in max"
  expect line_after(keys + "s") == "Case 4.72 × 3.14 × 1.57 in max * 120 × 80 × 40 mm max"
}

test "a window needs 16 lines to show a row" {
  expect case_and_supply_in((80, 16)).any(line => line.contains("* 120 × 80 × 40 mm max"))
  expect not case_and_supply_in((80, 15)).any(line => line.contains("* 120"))
}

test "at 60 columns dimensions are cut short, and a text and the title Check are whole" {
  expect case_and_supply_in((60, 24))[2..5] == [
    "… Metric Inch-based Check",
    "… * 120 × 80 × 40 mm… 4.72 × 3.14 × 1.…",
    "… 230 V, 50 Hz 230 V, 50 Hz",
  ]
}

test "dimensions have their room as soon as they come into view" {
  case = row_of(Entry("Case", parse_value("120 x 80 x 40 mm max")))
  rows = List.filled(each(0, 30), pump().rows[0]) + [case]
  expect after(down.repeat(rows.size - 1), Sheet { rows }).selected_line.ends_with("1.57 in max")
  expect after("\x1b[F", Sheet { rows }).selected_line.ends_with("1.57 in max")
}

test "at 80 columns a heading has its whole line, whichever row is selected" {
  lines = after(pump_keys + up.repeat(each(0..3)), Sheet {}).screen.lines()
  expect lines[3] == " Size and mass of the pump"

  wide = "W".repeat(77)
  expect after("h{wide}\r{down}", pump()).screen.lines()[4] == " {wide}"
}

test "the columns stay put when their widest cells scroll out of view" {
  sheet = Sheet { rows: pump().rows + List.filled(30, pump().rows[0]) }
  expect after(down.repeat(32), sheet).screen.lines()[2] == after("", sheet).screen.lines()[2]
}
