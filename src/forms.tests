import system { FakeDisk }
import ./sheet { Sheet }
import ./typing { clear_field, data_sheet_keys, escape }
import ./view { Outcome, after, line_after, names_after, pump }

with Fs, Disk, FileInfo, FileControl = FakeDisk.new()

test "a row is added below the selected one" {
  expect line_after("aAir temperature\r-10 to 40 C\r")
    == "Air temperature * -10 to 40 °C 14 to 104 °F"
  expect names_after("aMass\r2 kg\r") == "Height Mass Bore Outlet"
  expect names_after("dddeoaMass\r2 kg\r") == "Mass"
}

test "a heading is added below the selected row, trimmed, and can be edited" {
  expect names_after("h  Size \r") == "Height Size Bore Outlet"
  expect names_after("dddhSize\r") == "Size"
  expect names_after("hSize\res\r") == "Height Sizes Bore Outlet"
  expect names_after("hSize\res\re\rz") == "Height Size Bore Outlet"
}

test "a blank heading is refused" {
  outcome = after("h{each("", "  ", "\u{a0}")}\r", pump())
  expect outcome.screen.contains("can't be blank") and outcome.app.sheet == pump()
}

test "a text is added below the selected row, trimmed, and shown in both columns with no mark" {
  keys = "w Supply \r 230 V, 50 Hz \r"
  expect names_after(keys) == "Height Supply Bore Outlet"
  expect line_after(keys) == "Supply 230 V, 50 Hz 230 V, 50 Hz"
  expect after(keys, pump()).app.sheet.rows[1] is :text(row) and row.text == "230 V, 50 Hz"
}

test "a text is flagged only if it would be accepted as a source" {
  for text in ["1.5 kW", "2x3 m max", "40 L/min"] {
    expect line_after("wMotor\r{text}\r") == "Motor {text} {text} unconverted"
  }

  for text in ["IP54", "2900 rpm", "3 m, PVC", "25", "2 x 5 kg"] {
    expect line_after("wMotor\r{text}\r") == "Motor {text} {text}"
  }
}

test "a text that's blank or has a star is refused" {
  (text, complaint) = each(("", "be blank"), (" \u{a0}", "be blank"), ("IP54 *", "have a *"))
  outcome = after("wClass\r{text}\r", pump())
  expect outcome.screen.contains(complaint) and outcome.app.sheet == pump()
}

test "e offers a text row's item and its text to be changed" {
  form = after(data_sheet_keys + "e", Sheet {}).screen
  expect form.contains("Item      Supply") and form.contains("Text      230 V, 50 Hz")
  expect after(data_sheet_keys + "e, AC\t in\r\r", Sheet {}).selected_line
    == "Supply in 230 V, 50 Hz, AC 230 V, 50 Hz, AC"
}

test "a source that can't be read stays in the form, to be corrected" {
  expect after("aMass\r2\r", pump()).screen.contains("Add a unit")
  expect not after("aMass\r2\r k", pump()).screen.contains("Add a unit")
  expect line_after("aMass\r2.0\r kg\r") == "Mass * 2.0 kg 4.4 lb"
}

test "a unit that may be meant as another is refused in a source and in an override" {
  expect after("aShock\r50 G max\r", pump()).screen.contains("For grams, write g.")
  expect after("aMass\r2 oz\ro57 G\r", pump()).screen.contains("For grams, write g.")
}

test "a pair of values is refused as a source or an override, and isn't flagged as a text" {
  source = after("aSwitch\r30/50 psi\r", pump())
  expect source.screen.contains("lowest terms") and source.screen.contains("two rows or a range")
  expect source.app.sheet == pump()

  expect after("aGap\r12.7 mm\ro8/16 in\r", pump()).screen.contains("lowest terms")
  expect line_after("aGap\r12.7 mm\ro1/2 in\r") == "Gap * 12.7 mm 1/2 in override agrees"
  expect line_after("wSwitch\r30/50 psi\r") == "Switch 30/50 psi 30/50 psi"
}

test "a row and the title can be edited" {
  expect line_after("e\t{clear_field}Depth\r{clear_field}50 mm min\r")
    == "Depth * 50 mm min 1.97 in min"
  expect after("t P-2\r", pump()).app.sheet.title == "Pump P-2"
}

test "Esc discards what was typed" {
  outcome = after("{each("a", "e", "o", "t", "h", "w")}5{escape}", pump())
  expect outcome.app.sheet == pump() and not outcome.screen.contains("Esc cancels")
}

test "Alt-B and Alt-F move by a word in a field, and Alt-D deletes one" {
  edits = "{escape}b{escape}b{escape}f{escape}d"
  expect names_after("aShaft seal diameter{edits}\r20 mm\r", Sheet {}) == "Shaft seal"
}

test "an override takes its row's unit and kind, and can be cleared" {
  expect line_after("o3.9\r") == "Height * 100 mm max 3.9 in max override agrees"
  expect line_after("o4\r") == "Height * 100 mm max 4 in max unsafe override"
  expect line_after("o4\ro{clear_field}\r") == line_after("")
}

test "rates and power are converted with no flag, and reopen the same" {
  for (typed, source, partner) in [
    ("40 L/min", "40 L/min", "10.6 US gal/min"),
    ("40 l/min max", "40 L/min max", "10.5 US gal/min max"),
    ("min 40 L/min", "40 L/min min", "10.6 US gal/min min"),
    ("40 +-2 L/min", "40 ±2 L/min", "10.1 to 11.0 US gal/min"),
    ("85 m3/h min", "85 m³/h min", "50.1 ft³/min min"),
    ("10 GPM", "10 US gal/min", "38 L/min"),
    ("100 cfm", "100 ft³/min", "170 m³/h"),
    ("2.5 m/s max", "2.5 m/s max", "8.2 ft/s max"),
    ("55 mph max", "55 mph max", "88 km/h max"),
    ("2.2 kW", "2.2 kW", "3.0 hp"),
  ] {
    Outcome { app, selected_line, .. } = after("aRate\r{typed}\r", Sheet {})
    expect selected_line == "Rate * {source} {partner}"
      or selected_line == "Rate {partner} * {source}"
    expect Sheet.from_json(app.sheet.to_json()) == app.sheet
  }
}

test "a flow's override takes its row's max, and reopens the same" {
  Outcome { app, selected_line, .. } = after("aFlow\r40 L/min max\ro10.5 gal/min\r", Sheet {})
  expect selected_line == "Flow * 40 L/min max 10.5 US gal/min max override agrees"
  expect Sheet.from_json(app.sheet.to_json()) == app.sheet
}

test "revising a source exposes its stale override" {
  expect line_after("o3.9\re{clear_field}110 mm max\r")
    == "Height * 110 mm max 3.9 in max stale override"
}
