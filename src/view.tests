// A Session runs the view with no terminal.
import io
import system { FakeDisk }
import extra/tui
import ./app { App }
import ./parse { parse_value }
import ./measured_row { Entry, MeasuredRow }
import ./samples { Sample, measured, row_of }
import ./typing { clear_field, data_sheet_keys, down, escape, up }

with Fs, Disk, FileInfo, FileControl = FakeDisk.new()

fn pump() -> Sheet {
  sources = [("Height", "100 mm max"), ("Bore", "25 ±0.1 mm"), ("Outlet", "3/8 in")]
  rows = sources.map(((name, source)) => row_of(Entry(name, parse_value(source))))
  Sheet { title: "Pump", rows }
}

fn render(edit session: ui.Session, edit screen: Screen) -> tui.Frame {
  var saved = SavedState.missing()
  session.render((edit provider) => with ui.View = edit provider {
    show(edit screen, "pump.json", edit saved)
  })
}

// What a window of that size shows, before any key is pressed.
fn first_frame(take screen: Screen, size: (Int, Int) = (80, 24)) -> tui.Frame {
  var session = ui.Session.new(size)
  render(edit session, edit screen)
}

type Outcome { app: App, screen: Text, selected_line: Text }

fn after(keys: Str, sheet: Sheet) -> Outcome {
  var screen = Screen { app: App(sheet) }, session = ui.Session.new((80, 24))
  session.send_keys(keys)
  frame = render(edit session, edit screen)
  Outcome {
    app: screen.app,
    screen: frame.text(),
    selected_line: ui.highlighted_text(frame).words().list().join(" "),
  }
}

fn line_after(keys: Str) -> Text { after(keys, pump()).selected_line }

fn names_after(keys: Str, sheet: Sheet = pump()) -> Text {
  after(keys, sheet).app.sheet.rows.map(row => row.item()).join(" ")
}

test "single keys change the partner's precision, notation and unit" {
  expect line_after("") == "Height * 100 mm max 3.93 in max"
  expect line_after("-") == "Height * 100 mm max 3.9 in max"
  expect line_after("+") == "Height * 100 mm max 3.937 in max false precision"
  expect line_after("f-") == "Height * 100 mm max 3 7/8 in max"
  expect line_after("ub") == "Height * 100 mm max 0.328 ft max"
  expect line_after("s") == "Height 3.93 in max * 100 mm max"
}

// Adds a row to an empty table, and returns its partner after each group of keys in turn.
fn partners_after(source: Str, key_groups: [Str]) -> List<Text> {
  List.filled_by(key_groups.size, index => {
    keys = "aHeight\r{source}\r" + key_groups[..index + 1].join("")
    measured(after(keys, Sheet {}).app.sheet.rows[0]).partner().map(partner => "{partner}") else "—"
  })
}

test "going back to a notation gives the precision that the row last had in it" {
  expect partners_after("412 mm max", ["-", "f", "f"])
    == ["16.2 in max", "16 7/32 in max", "16.2 in max"]
  expect partners_after("412 mm max", ["f--", "f", "f"])
    == ["16 1/8 in max", "16.22 in max", "16 1/8 in max"]
}

test "u keeps both precisions" {
  expect partners_after("412 mm max", ["f--", "f", "uuuuu", "f"])
    == ["16 1/8 in max", "16.22 in max", "16.22 in max", "16 1/8 in max"]
}

test "- and b leave the other notation's precision alone" {
  expect partners_after("412 mm max", ["-f-", "b", "f"])
    == ["16 3/16 in max", "16 7/32 in max", "16.2 in max"]
}

test "an edit of the source keeps both precisions" {
  expect partners_after("412 mm max", ["-fe{clear_field}500 mm max\r", "f"])
    == ["19 21/32 in max", "19.6 in max"]
}

test "a revision that adds digits keeps the precision, until = or b changes it" {
  (added, revised) = ("aHose\r10 m\r", "\r{clear_field}10.15 m\r")
  expect after(added, Sheet {}).selected_line == "Hose * 10 m 33 ft"
  for (key, partner) in [("", "33 ft"), ("=", "33.3 ft"), ("=b", "33.30 ft")] {
    expect after(added + revised + key, Sheet {}).selected_line == "Hose * 10.15 m {partner}"
  }
}

test "a source that needs another unit forgets both precisions, and undo puts them back" {
  expect partners_after("412 mm max", ["f--fe{clear_field}18.50 kg\r", "f", "zz", "f"])
    == ["40.79 lb", "40 25/32 lb", "16.22 in max", "16 1/8 in max"]
}

const shaft_keys = "aShaft\r20 ±0.25 mm\r"

// The partner and the Check cell of a new row of 20 ±0.25 mm.
fn shaft_after(keys: Str) -> Text {
  after(shaft_keys + keys, Sheet {}).selected_line.trim_prefix("Shaft * 20 ±0.25 mm ")
}

test "p switches between two limits and a size with a tolerance" {
  expect shaft_after("") == "0.7776 to 0.7972 in"
  expect shaft_after("p") == "0.7874 ±0.0098 in"
  expect shaft_after("p+") == "0.78740 ±0.00984 in false precision"
  expect shaft_after("p+bp") == "0.7776 to 0.7972 in"
  expect shaft_after("p+bpz") == "0.7874 ±0.0098 in"
  expect after(shaft_keys + "p", Sheet {}).screen.contains("Rounded  0.7874 ±0.0098 in (")
}

test "p works in any unit and notation, and these rows have no flag" {
  for (typed, keys, line) in [
    ("40 +-3 Nm", "p", "* 40 ±3 N·m 29.5 ±2.2 lbf·ft"),
    ("20 ±5 C", "p", "* 20 ±5 °C 68 ±9 °F"),
    ("68 ±9 F", "p", "20.0 ±5.0 °C * 68 ±9 °F"),
    ("50 ±5 L/min", "p", "* 50 ±5 L/min 13.2 ±1.3 US gal/min"),
    ("50 ±5 L/min", "pf", "* 50 ±5 L/min 13 1/4 ±1 1/4 US gal/min"),
  ] {
    expect after("aPart\r{typed}\r{keys}", Sheet {}).selected_line == "Part {line}"
  }
}

test "b gives a ± the digit that its tolerance needs, and only that one is let off" {
  for (typed, keys, line) in [
    ("25 ±0.1 mm", "p", "* 25 ±0.1 mm 0.984 ±0.003 in too coarse"),
    ("25 ±0.1 mm", "pb", "* 25 ±0.1 mm 0.9843 ±0.0038 in"),
    ("25 ±0.1 mm", "pb+", "* 25 ±0.1 mm 0.98425 ±0.00393 in false precision"),
    ("25 ±0.1 mm", "pb+bp", "* 25 ±0.1 mm 0.9804 to 0.9881 in false precision"),
    ("25 ±0.1 mm", "pb+bpb", "* 25 ±0.1 mm 0.981 to 0.988 in"),
    ("25 ±0.1 mm", "pbo0.9843 ±0.0038\r", "* 25 ±0.1 mm 0.9843 ±0.0038 in false precision"),
    ("0.250 ±0.001 in", "pb", "6.350 ±0.025 mm * 0.250 ±0.001 in"),
    ("40 ±2 L/min", "pb", "* 40 ±2 L/min 10.57 ±0.52 US gal/min"),
    ("40 ±2 L/min", "pbf", "* 40 ±2 L/min 10 9/16 ±1/2 US gal/min"),
    ("20 ±0.25 mm", "pb", "* 20 ±0.25 mm 0.7874 ±0.0098 in"),
    ("6 ±1 mm", "pf", "* 6 ±1 mm 15/64 ±1/32 in too coarse"),
    ("6 ±1 mm", "pffb", "* 6 ±1 mm 0.236 ±0.039 in"),
  ] {
    Outcome { app, selected_line, .. } = after("aPart\r{typed}\r{keys}", Sheet {})
    expect selected_line == "Part {line}"
    expect Sheet.from_json(app.sheet.to_json()) == app.sheet
  }
}

test "a ± whose source needs another unit starts again at its own best decimals" {
  expect partners_after("40 ±3 Nm", ["pe{clear_field}25 ±0.1 mm\r"]) == ["0.9843 ±0.0038 in"]
}

test "an edit keeps the choice of ± while the source has one, and undo brings it back" {
  (wider, limit) = ("e{clear_field}30 ±0.25 mm\r", "e{clear_field}30 mm max\r")
  expect partners_after("20 ±0.25 mm", ["p" + wider, limit + wider, "zz"])
    == ["1.1811 ±0.0098 in", "1.1713 to 1.1909 in", "1.1811 ±0.0098 in"]
  expect partners_after("20 ±0.25 mm", ["pe{clear_field}40 ±3 Nm\r"]) == ["29.5 ±2.2 lbf·ft"]
}

test "p works under an override, and shows once that's cleared" {
  typed = "o0.7776 to 0.7972\r"
  expect shaft_after(typed + each("", "p")) == "0.7776 to 0.7972 in override agrees"
  expect shaft_after(typed + "po{clear_field}\r") == "0.7874 ±0.0098 in"
}

test "b finds a ±'s best precision under an override, and that shows once it's cleared" {
  keys = "aBore\r25 ±0.1 mm\rpo0.981 to 0.988\rb"
  expect after(keys, Sheet {}).selected_line
    == "Bore * 25 ±0.1 mm 0.981 to 0.988 in override agrees"

  cleared = after(keys + "o{clear_field}\r", Sheet {})
  expect cleared.selected_line == "Bore * 25 ±0.1 mm 0.9843 ±0.0038 in"
  expect after("", Sheet.from_json(cleared.app.sheet.to_json())).selected_line
    == cleared.selected_line
}

test "p does nothing to a row with no ±, and leaves nothing to undo" {
  sources = ["25 mm", "25 mm max", "18 to 22 Nm", "25 +0.1/-0.1 mm", "120 x 80 mm"]
  for keys in sources.map(source => "aPart\r{source}\r") + ["hSize\r", "wFit\r20 ±0.25 mm\r"] {
    expect after(keys + "p", Sheet {}) == after(keys, Sheet {})
    expect after(keys + "pz", Sheet {}).app.sheet.rows.is_empty()
  }
}

test "a vanished range shows no figures, and n finds it" {
  expect line_after("{down}-{down}n") == "Bore * 25 ±0.1 mm — needs precision"
  expect after("+{down}-", pump()).screen.contains("1 error  1 warning")
}

test "n goes round the flagged rows, and stays put once there are none" {
  rows = "aA\r100 mm\r+aB\r2 kg\raC\r30 mm\r--aD\r9 N\r"
  for (keys, source) in [
    ("n", "100 mm"),
    ("nn", "30 mm"),
    ("nnn", "100 mm"),
    ("nnnbnbn", "30 mm"),
  ] {
    expect after(rows + keys, Sheet {}).selected_line.contains(" * {source} ")
  }

  expect after(rows + "nnnbnb", Sheet {}).app.sheet.rows.all(row => row.flag() is none)
}

test "the advice about an override doesn't show a vanished range" {
  screen = after("{down}-o1\r", pump()).screen
  expect screen.contains("unlike source") and not screen.contains("0.99 to 0.98")
}

test "a vanished range is nowhere on the screen, whatever its override" (
  sample: Sample,
  other: Sample,
) {
  source = Sample { ..sample, shape: :limits }.value()
  for unit in source.unit().partners() {
    entry = Entry { name: "Bore", source, unit, precision: :decimals(0) }
    converted = MeasuredRow(entry).converted
    if not converted.is_empty_range() { continue }

    fair = MeasuredRow(entry.adjusted(:best_fit)).partner()
    for override in [fair, none, other.value(), Sample { ..other, unit }.value()] {
      screen = after("", Sheet { rows: [row_of(Entry { ..entry, override })] }).screen
      expect not screen.words().list().join(" ").contains(" {converted}")
    }
  }
}

test "rows can be moved and deleted" {
  expect names_after("[]]]") == "Bore Outlet Height"
  expect names_after("{down}dd") == "Height"
  expect names_after("ddddu+n[]") == ""
}

test "undo takes back one change, and skips keys that changed nothing" {
  expect names_after("ddz") == "Bore Outlet"
  expect line_after("-----z") == line_after("-")
}

test "any keys can all be undone" (choices: List<u8>) {
  commands = ["u", "f", "p", "+", "-", "b", "n", "[", "]", "s", "d", "z", down]
  keys = choices.map(choice => commands[choice % commands.size]).join("")
  expect after(keys + "z".repeat(choices.size), pump()).app.sheet == pump()
}

test "a row is added below the selected one" {
  expect line_after("aAir temperature\r-10 to 40 C\r")
    == "Air temperature * -10 to 40 °C 14 to 104 °F"
  expect names_after("aMass\r2 kg\r") == "Height Mass Bore Outlet"
  expect names_after("dddeoaMass\r2 kg\r") == "Mass"
}

test "a heading is added below the selected row, trimmed, and can be edited" {
  expect names_after("h  Size \r") == "Height Size Bore Outlet"
  expect names_after("dddhSize\r") == "Size"
  expect names_after("hSize\res\r") == "Height Sizes Bore Outlet"
  expect names_after("hSize\res\re\rz") == "Height Size Bore Outlet"
}

test "a blank heading is refused" {
  outcome = after("h{each("", "  ", "\u{a0}")}\r", pump())
  expect outcome.screen.contains("can't be blank") and outcome.app.sheet == pump()
}

test "a heading stands out" {
  frame = first_frame(Screen { app: after("hSize\r{down}", pump()).app })
  runs = frame.runs().flat_map(line => line)
  expect runs.any(run => run.text.contains("Size") and run.style.bold and run.style.underline)
  expect runs.any(run => run.text.contains("Height") and not run.style.bold)
}

test "a text is added below the selected row, trimmed, and shown in both columns with no mark" {
  keys = "w Supply \r 230 V, 50 Hz \r"
  expect names_after(keys) == "Height Supply Bore Outlet"
  expect line_after(keys) == "Supply 230 V, 50 Hz 230 V, 50 Hz"
  expect after(keys, pump()).app.sheet.rows[1] is :text(row) and row.text == "230 V, 50 Hz"
}

test "a text is flagged only if it would be accepted as a source" {
  for text in ["1.5 kW", "2x3 m max", "40 L/min"] {
    expect line_after("wMotor\r{text}\r") == "Motor {text} {text} unconverted"
  }

  for text in ["IP54", "2900 rpm", "3 m, PVC", "25", "2 x 5 kg"] {
    expect line_after("wMotor\r{text}\r") == "Motor {text} {text}"
  }
}

test "a text that's blank or has a star is refused" {
  (text, complaint) = each(("", "be blank"), (" \u{a0}", "be blank"), ("IP54 *", "have a *"))
  outcome = after("wClass\r{text}\r", pump())
  expect outcome.screen.contains(complaint) and outcome.app.sheet == pump()
}

test "a heading or a text row is moved, deleted and brought back like any row" {
  expect names_after(data_sheet_keys + "{up}[", Sheet {}) == "Size Case Electrical Mass Supply"
  expect names_after(data_sheet_keys + "{up}d", Sheet {}) == "Size Case Mass Supply"
  expect names_after(data_sheet_keys + "[", Sheet {}) == "Size Case Mass Supply Electrical"
  expect names_after(data_sheet_keys + "d", Sheet {}) == "Size Case Mass Electrical"
  expect names_after(data_sheet_keys + "{each("", up)}{each("[", "d")}z", Sheet {})
    == "Size Case Mass Electrical Supply"
}

test "whatever is done to a heading or a text row, the measurements stay as they were" (
  choices: List<u8>,
) {
  // Each leaves a heading or a text row selected.
  commands = [
    "hSize\r", "wPower\r2 kW\r", "e2\r", "[", "]", "hSize\rhGone\r[d", "u", "f", "p", "+", "b", "o",
  ]
  start = after("+{down}o1\r", pump()).app.sheet
  keys = choices.first_items(20).map(choice => commands[choice % commands.size]).join("")
  rows = after("hTop\r" + keys, start).app.sheet.rows
  expect rows.filter(row => row is :measured(_)) == start.rows
}

test "the keys for figures do nothing to a heading or a text row, and leave nothing to undo" {
  moved = data_sheet_keys + each("", up) + "["
  expect after(moved + "ufp+=-bo", Sheet {}) == after(moved, Sheet {})
  expect after(moved + "ufp+=-boz", Sheet {}).app.sheet
    == after(data_sheet_keys, Sheet {}).app.sheet
}

test "e offers a text row's item and its text to be changed" {
  form = after(data_sheet_keys + "e", Sheet {}).screen
  expect form.contains("Item      Supply") and form.contains("Text      230 V, 50 Hz")
  expect after(data_sheet_keys + "e, AC\t in\r\r", Sheet {}).selected_line
    == "Supply in 230 V, 50 Hz, AC 230 V, 50 Hz, AC"
}

test "a source that can't be read stays in the form, to be corrected" {
  expect after("aMass\r2\r", pump()).screen.contains("Add a unit")
  expect not after("aMass\r2\r k", pump()).screen.contains("Add a unit")
  expect line_after("aMass\r2.0\r kg\r") == "Mass * 2.0 kg 4.4 lb"
}

test "a unit that may be meant as another is refused in a source and in an override" {
  expect after("aShock\r50 G max\r", pump()).screen.contains("For grams, write g.")
  expect after("aMass\r2 oz\ro57 G\r", pump()).screen.contains("For grams, write g.")
}

test "a pair of values is refused as a source or an override, and isn't flagged as a text" {
  source = after("aSwitch\r30/50 psi\r", pump())
  expect source.screen.contains("lowest terms") and source.screen.contains("two rows or a range")
  expect source.app.sheet == pump()

  expect after("aGap\r12.7 mm\ro8/16 in\r", pump()).screen.contains("lowest terms")
  expect line_after("aGap\r12.7 mm\ro1/2 in\r") == "Gap * 12.7 mm 1/2 in override agrees"
  expect line_after("wSwitch\r30/50 psi\r") == "Switch 30/50 psi 30/50 psi"
}

test "a row and the title can be edited" {
  expect line_after("e\t{clear_field}Depth\r{clear_field}50 mm min\r")
    == "Depth * 50 mm min 1.97 in min"
  expect after("t P-2\r", pump()).app.sheet.title == "Pump P-2"
}

test "Esc discards what was typed" {
  outcome = after("{each("a", "e", "o", "t", "h", "w")}5{escape}", pump())
  expect outcome.app.sheet == pump() and not outcome.screen.contains("Esc cancels")
}

test "Alt-B and Alt-F move by a word in a field, and Alt-D deletes one" {
  edits = "{escape}b{escape}b{escape}f{escape}d"
  expect names_after("aShaft seal diameter{edits}\r20 mm\r", Sheet {}) == "Shaft seal"
}

test "an override takes its row's unit and kind, and can be cleared" {
  expect line_after("o3.9\r") == "Height * 100 mm max 3.9 in max override agrees"
  expect line_after("o4\r") == "Height * 100 mm max 4 in max unsafe override"
  expect line_after("o4\ro{clear_field}\r") == line_after("")
}

test "rates and power are converted with no flag, and reopen the same" {
  for (typed, source, partner) in [
    ("40 L/min", "40 L/min", "10.6 US gal/min"),
    ("40 l/min max", "40 L/min max", "10.5 US gal/min max"),
    ("min 40 L/min", "40 L/min min", "10.6 US gal/min min"),
    ("40 +-2 L/min", "40 ±2 L/min", "10.1 to 11.0 US gal/min"),
    ("85 m3/h min", "85 m³/h min", "50.1 ft³/min min"),
    ("10 GPM", "10 US gal/min", "38 L/min"),
    ("100 cfm", "100 ft³/min", "170 m³/h"),
    ("2.5 m/s max", "2.5 m/s max", "8.2 ft/s max"),
    ("55 mph max", "55 mph max", "88 km/h max"),
    ("2.2 kW", "2.2 kW", "3.0 hp"),
  ] {
    Outcome { app, selected_line, .. } = after("aRate\r{typed}\r", Sheet {})
    expect selected_line == "Rate * {source} {partner}"
      or selected_line == "Rate {partner} * {source}"
    expect Sheet.from_json(app.sheet.to_json()) == app.sheet
  }
}

test "a flow's override takes its row's max, and reopens the same" {
  Outcome { app, selected_line, .. } = after("aFlow\r40 L/min max\ro10.5 gal/min\r", Sheet {})
  expect selected_line == "Flow * 40 L/min max 10.5 US gal/min max override agrees"
  expect Sheet.from_json(app.sheet.to_json()) == app.sheet
}

test "revising a source exposes its stale override" {
  expect line_after("o3.9\re{clear_field}110 mm max\r")
    == "Height * 110 mm max 3.9 in max stale override"
}

test "the selected row is explained below the table" {
  expect after("", pump()).screen.contains("Exact    3.93700… in")
  expect after("{down}-", pump()).screen.contains("needs more precision")
  expect after("aPin\r25 +-0.01 mm\r-f", pump()).screen.contains("then b for the best precision.")
  expect after("", Sheet {}).screen.contains("Press a to add")
}

test "no keys or clicks lose the selection, on a screen of any size" (
  columns: u8,
  rows: u8,
  choices: List<u8>,
) {
  set_time_limit(180s)  // A thorough run draws thousands of frames for one input.
  start = after("aCase\r1 x 2 x 3 in max\rhSize\rwClass\rIP54\r", pump()).app.sheet
  var screen = Screen { app: App(start) }, session = ui.Session.new((Int(columns), Int(rows)))
  for choice in choices {
    _ = render(edit session, edit screen)
    expect (screen.app.selected_row() is none) == screen.app.sheet.rows.is_empty()
    events = session.active_events()
    session.send_event(events[choice % events.size])
  }
}

test "a long name gets the room that the values don't need" {
  expect line_after("aOperating temperature\r40 C max\r").starts_with("Operating temperature *")
}

fn shows_save_failure(size: (Int, Int), copy_name: Text?) -> Bool {
  save_failure = SaveFailure { error: io.error("pump.json", :full), copy_name }
  first_frame(Screen { app: App(pump()), save_failure }, size).text().contains("Not saved")
}

test "a failed save is shown on any screen that has room below its title" {
  expect shows_save_failure((each(20, 80), each(3..=30)), each(none, "pump.recovered-1.json"))
}

const long_text = "230 V, 50 Hz single phase or 400 V, 50 Hz three phase, with an earth and a fuse"

test "at 80 columns, dimensions get the room that the other column's figures don't need" {
  keys = "wSupply\r{each("IP54", long_text)}\raCase\r120 x 80 x 40 mm max\r"
  expect line_after(keys) == "Case * 120 × 80 × 40 mm max 4.72 × 3.14 × 1.57 in max"
  expect line_after(keys + "s") == "Case 4.72 × 3.14 × 1.57 in max * 120 × 80 × 40 mm max"
}

// The lines of a window of that size, once a saved table with dimensions and a text is opened in
// it.
fn case_and_supply_in(size: (Int, Int)) -> List<Text> {
  saved =
    after("aCase\r120 x 80 x 40 mm max\rwSupply\r230 V, 50 Hz\r", Sheet {}).app.sheet.to_json()
  frame = first_frame(Screen { app: App(Sheet.from_json(saved)) }, size)
  frame.text().lines().map(line => line.words().list().join(" "))
}

test "a window needs 16 lines to show a row" {
  expect case_and_supply_in((80, 16)).any(line => line.contains("* 120 × 80 × 40 mm max"))
  expect not case_and_supply_in((80, 15)).any(line => line.contains("* 120"))
}

test "at 60 columns dimensions are cut short, and a text and the title Check are whole" {
  expect case_and_supply_in((60, 24))[2..5] == [
    "… Metric Inch-based Check",
    "… * 120 × 80 × 40 mm… 4.72 × 3.14 × 1.…",
    "… 230 V, 50 Hz 230 V, 50 Hz",
  ]
}

test "dimensions have their room as soon as they come into view" {
  case = row_of(Entry("Case", parse_value("120 x 80 x 40 mm max")))
  rows = List.filled(each(0, 30), pump().rows[0]) + [case]
  expect after(down.repeat(rows.size - 1), Sheet { rows }).selected_line.ends_with("1.57 in max")
  expect after("\x1b[F", Sheet { rows }).selected_line.ends_with("1.57 in max")
}

const pump_keys = "hSize and mass of the pump\r"
  + "aCarton (L x W x H)\r480 x 240 x 320 mm max\r"
  + "aShaft diameter at the seal\r20 ±0.25 mm\r"

test "at 80 columns a heading has its whole line, whichever row is selected" {
  lines = after(pump_keys + up.repeat(each(0..3)), Sheet {}).screen.lines()
  expect lines[3] == " Size and mass of the pump"

  wide = "W".repeat(77)
  expect after("h{wide}\r{down}", pump()).screen.lines()[4] == " {wide}"
}

test "at 80 columns the selected row's item is shown in full" {
  expect after(pump_keys, Sheet {}).screen.contains(" Shaft diameter at the seal\n")
  expect after(pump_keys + up, Sheet {}).screen.contains(" Carton (L x W x H)\n")

  wide = "Supply ".repeat(11) + "A"
  keys = each("w{wide}\rIP54\r", "a{wide}\r2 kg\r", "h{wide}\r")
  expect after(pump_keys + keys, Sheet {}).screen.contains("\n {wide}\n")
}

test "an item of any length leaves room for the advice and the key guide" {
  name = "Pin ".repeat(each(0, 1, 20, 200))
  screen = after("a{name}\r25 ±0.1 mm\rp-f", pump()).screen
  expect screen.contains("best precision.") and screen.contains("q quit")
  expect screen.words().list().join(" ").contains(name.first_bytes(80))
}

test "the columns stay put when their widest cells scroll out of view" {
  sheet = Sheet { rows: pump().rows + List.filled(30, pump().rows[0]) }
  expect after(down.repeat(32), sheet).screen.lines()[2] == after("", sheet).screen.lines()[2]
}

test "the details show every figure, even if the table cuts one short" {
  screen = after("aCase\r120 x 80 x 40 mm\rfo4 23/32 x 3 1/4 x 1 37/64\r", pump()).screen
  expect screen.contains("Source   120 × 80 × 40 mm\n")
  expect screen.contains("Exact    4.72440… × 3.14960… × 1.57480… in\n")
  expect screen.contains("Rounded  4 23/32 × 3 5/32 × 1 9/16 in (to the nearest")
  expect screen.contains("Override 4 23/32 × 3 1/4 × 1 37/64 in\n")
  expect screen.contains("to retype or clear it.")
}

test "at 80 columns, the flags are seen beside a long text, and the details have all of it" {
  long_source = "1.{"0".repeat(300)} kW"
  screen = after("+wMotor\r{long_source}\rwSupply\r{long_text}\r", pump()).screen
  expect screen.contains("* 100 mm max") and screen.contains("3.937 in max")
  expect screen.contains("false precision") and screen.contains("unconverted")
  expect screen.words().list().join(" ").contains(long_text)
  expect after("wMotor\r{long_source}\r", pump()).screen.contains("Press a to add it as one.")
}

test "at 80 columns the key guide shows every key" {
  guide = after("", pump()).screen.lines().last_items(4).join("\n")
  for key in "a e o d [ ] ↑ ↓ h w u f p + - b n s t x z q".words() {
    expect guide.contains(" {key} ")
  }

  expect not guide.contains("…")
}
