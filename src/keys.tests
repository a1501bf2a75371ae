import system { FakeDisk }
import ./samples { measured }
import ./sheet { Sheet }
import ./typing { clear_field, data_sheet_keys, down, up }
import ./view { Outcome, after, line_after, names_after, pump }

with Fs, Disk, FileInfo, FileControl = FakeDisk.new()

// Adds a row to an empty table, and returns its partner after each group of keys in turn.
fn partners_after(source: Str, key_groups: [Str]) -> List<Text> {
  List.filled_by(key_groups.size, index => {
    keys = "aHeight\r{source}\r" + key_groups[..index + 1].join("")
    measured(after(keys, Sheet {}).app.sheet.rows[0]).partner().map(partner => "{partner}") else "—"
  })
}

const shaft_keys = "aShaft\r20 ±0.25 mm\r"

// The partner and the Check cell of a new row of 20 ±0.25 mm.
fn shaft_after(keys: Str) -> Text {
  after(shaft_keys + keys, Sheet {}).selected_line.trim_prefix("Shaft * 20 ±0.25 mm ")
}

test "single keys change the partner's precision, notation and unit" {
  expect line_after("") == "Height * 100 mm max 3.93 in max"
  expect line_after("-") == "Height * 100 mm max 3.9 in max"
  expect line_after("+") == "Height * 100 mm max 3.937 in max false precision"
  expect line_after("f-") == "Height * 100 mm max 3 7/8 in max"
  expect line_after("ub") == "Height * 100 mm max 0.328 ft max"
  expect line_after("s") == "Height 3.93 in max * 100 mm max"
}

test "going back to a notation gives the precision that the row last had in it" {
  expect partners_after("412 mm max", ["-", "f", "f"])
    == ["16.2 in max", "16 7/32 in max", "16.2 in max"]
  expect partners_after("412 mm max", ["f--", "f", "f"])
    == ["16 1/8 in max", "16.22 in max", "16 1/8 in max"]
}

test "u keeps both precisions" {
  expect partners_after("412 mm max", ["f--", "f", "uuuuu", "f"])
    == ["16 1/8 in max", "16.22 in max", "16.22 in max", "16 1/8 in max"]
}

test "- and b leave the other notation's precision alone" {
  expect partners_after("412 mm max", ["-f-", "b", "f"])
    == ["16 3/16 in max", "16 7/32 in max", "16.2 in max"]
}

test "an edit of the source keeps both precisions" {
  expect partners_after("412 mm max", ["-fe{clear_field}500 mm max\r", "f"])
    == ["19 21/32 in max", "19.6 in max"]
}

test "a revision that adds digits keeps the precision, until = or b changes it" {
  (added, revised) = ("aHose\r10 m\r", "\r{clear_field}10.15 m\r")
  expect after(added, Sheet {}).selected_line == "Hose * 10 m 33 ft"
  for (key, partner) in [("", "33 ft"), ("=", "33.3 ft"), ("=b", "33.30 ft")] {
    expect after(added + revised + key, Sheet {}).selected_line == "Hose * 10.15 m {partner}"
  }
}

test "a source that needs another unit forgets both precisions, and undo puts them back" {
  expect partners_after("412 mm max", ["f--fe{clear_field}18.50 kg\r", "f", "zz", "f"])
    == ["40.79 lb", "40 25/32 lb", "16.22 in max", "16 1/8 in max"]
}

test "p switches between two limits and a size with a tolerance" {
  expect shaft_after("") == "0.7776 to 0.7972 in"
  expect shaft_after("p") == "0.7874 ±0.0098 in"
  expect shaft_after("p+") == "0.78740 ±0.00984 in false precision"
  expect shaft_after("p+bp") == "0.7776 to 0.7972 in"
  expect shaft_after("p+bpz") == "0.7874 ±0.0098 in"
  expect after(shaft_keys + "p", Sheet {}).screen.contains("Rounded  0.7874 ±0.0098 in (")
}

test "p works in any unit and notation, and these rows have no flag" {
  for (typed, keys, line) in [
    ("40 +-3 Nm", "p", "* 40 ±3 N·m 29.5 ±2.2 lbf·ft"),
    ("20 ±5 C", "p", "* 20 ±5 °C 68 ±9 °F"),
    ("68 ±9 F", "p", "20.0 ±5.0 °C * 68 ±9 °F"),
    ("50 ±5 L/min", "p", "* 50 ±5 L/min 13.2 ±1.3 US gal/min"),
    ("50 ±5 L/min", "pf", "* 50 ±5 L/min 13 1/4 ±1 1/4 US gal/min"),
  ] {
    expect after("aPart\r{typed}\r{keys}", Sheet {}).selected_line == "Part {line}"
  }
}

test "b gives a ± the digit that its tolerance needs, and only that one is let off" {
  for (typed, keys, line) in [
    ("25 ±0.1 mm", "p", "* 25 ±0.1 mm 0.984 ±0.003 in too coarse"),
    ("25 ±0.1 mm", "pb", "* 25 ±0.1 mm 0.9843 ±0.0038 in"),
    ("25 ±0.1 mm", "pb+", "* 25 ±0.1 mm 0.98425 ±0.00393 in false precision"),
    ("25 ±0.1 mm", "pb+bp", "* 25 ±0.1 mm 0.9804 to 0.9881 in false precision"),
    ("25 ±0.1 mm", "pb+bpb", "* 25 ±0.1 mm 0.981 to 0.988 in"),
    ("25 ±0.1 mm", "pbo0.9843 ±0.0038\r", "* 25 ±0.1 mm 0.9843 ±0.0038 in false precision"),
    ("0.250 ±0.001 in", "pb", "6.350 ±0.025 mm * 0.250 ±0.001 in"),
    ("40 ±2 L/min", "pb", "* 40 ±2 L/min 10.57 ±0.52 US gal/min"),
    ("40 ±2 L/min", "pbf", "* 40 ±2 L/min 10 9/16 ±1/2 US gal/min"),
    ("20 ±0.25 mm", "pb", "* 20 ±0.25 mm 0.7874 ±0.0098 in"),
    ("6 ±1 mm", "pf", "* 6 ±1 mm 15/64 ±1/32 in too coarse"),
    ("6 ±1 mm", "pffb", "* 6 ±1 mm 0.236 ±0.039 in"),
  ] {
    Outcome { app, selected_line, .. } = after("aPart\r{typed}\r{keys}", Sheet {})
    expect selected_line == "Part {line}"
    expect Sheet.from_json(app.sheet.to_json()) == app.sheet
  }
}

test "a ± whose source needs another unit starts again at its own best decimals" {
  expect partners_after("40 ±3 Nm", ["pe{clear_field}25 ±0.1 mm\r"]) == ["0.9843 ±0.0038 in"]
}

test "an edit keeps the choice of ± while the source has one, and undo brings it back" {
  (wider, limit) = ("e{clear_field}30 ±0.25 mm\r", "e{clear_field}30 mm max\r")
  expect partners_after("20 ±0.25 mm", ["p" + wider, limit + wider, "zz"])
    == ["1.1811 ±0.0098 in", "1.1713 to 1.1909 in", "1.1811 ±0.0098 in"]
  expect partners_after("20 ±0.25 mm", ["pe{clear_field}40 ±3 Nm\r"]) == ["29.5 ±2.2 lbf·ft"]
}

test "p works under an override, and shows once that's cleared" {
  typed = "o0.7776 to 0.7972\r"
  expect shaft_after(typed + each("", "p")) == "0.7776 to 0.7972 in override agrees"
  expect shaft_after(typed + "po{clear_field}\r") == "0.7874 ±0.0098 in"
}

test "b finds a ±'s best precision under an override, and that shows once it's cleared" {
  keys = "aBore\r25 ±0.1 mm\rpo0.981 to 0.988\rb"
  expect after(keys, Sheet {}).selected_line
    == "Bore * 25 ±0.1 mm 0.981 to 0.988 in override agrees"

  cleared = after(keys + "o{clear_field}\r", Sheet {})
  expect cleared.selected_line == "Bore * 25 ±0.1 mm 0.9843 ±0.0038 in"
  expect after("", Sheet.from_json(cleared.app.sheet.to_json())).selected_line
    == cleared.selected_line
}

test "p does nothing to a row with no ±, and leaves nothing to undo" {
  sources = ["25 mm", "25 mm max", "18 to 22 Nm", "25 +0.1/-0.1 mm", "120 x 80 mm"]
  for keys in sources.map(source => "aPart\r{source}\r") + ["hSize\r", "wFit\r20 ±0.25 mm\r"] {
    expect after(keys + "p", Sheet {}) == after(keys, Sheet {})
    expect after(keys + "pz", Sheet {}).app.sheet.rows.is_empty()
  }
}

test "n goes round the flagged rows, and stays put once there are none" {
  rows = "aA\r100 mm\r+aB\r2 kg\raC\r30 mm\r--aD\r9 N\r"
  for (keys, source) in [
    ("n", "100 mm"),
    ("nn", "30 mm"),
    ("nnn", "100 mm"),
    ("nnnbnbn", "30 mm"),
  ] {
    expect after(rows + keys, Sheet {}).selected_line.contains(" * {source} ")
  }

  expect after(rows + "nnnbnb", Sheet {}).app.sheet.rows.all(row => row.flag() is none)
}

test "rows can be moved and deleted" {
  expect names_after("[]]]") == "Bore Outlet Height"
  expect names_after("{down}dd") == "Height"
  expect names_after("ddddu+n[]") == ""
}

test "undo takes back one change, and skips keys that changed nothing" {
  expect names_after("ddz") == "Bore Outlet"
  expect line_after("-----z") == line_after("-")
}

test "any keys can all be undone" (choices: List<u8>) {
  commands = ["u", "f", "p", "+", "-", "b", "n", "[", "]", "s", "d", "z", down]
  keys = choices.map(choice => commands[choice % commands.size]).join("")
  expect after(keys + "z".repeat(choices.size), pump()).app.sheet == pump()
}

test "a heading or a text row is moved, deleted and brought back like any row" {
  expect names_after(data_sheet_keys + "{up}[", Sheet {}) == "Size Case Electrical Mass Supply"
  expect names_after(data_sheet_keys + "{up}d", Sheet {}) == "Size Case Mass Supply"
  expect names_after(data_sheet_keys + "[", Sheet {}) == "Size Case Mass Supply Electrical"
  expect names_after(data_sheet_keys + "d", Sheet {}) == "Size Case Mass Electrical"
  expect names_after(data_sheet_keys + "{each("", up)}{each("[", "d")}z", Sheet {})
    == "Size Case Mass Electrical Supply"
}

test "whatever is done to a heading or a text row, the measurements stay as they were" (
  choices: List<u8>,
) {
  // Each leaves a heading or a text row selected.
  commands = [
    "hSize\r", "wPower\r2 kW\r", "e2\r", "[", "]", "hSize\rhGone\r[d", "u", "f", "p", "+", "b", "o",
  ]
  start = after("+{down}o1\r", pump()).app.sheet
  keys = choices.first_items(20).map(choice => commands[choice % commands.size]).join("")
  rows = after("hTop\r" + keys, start).app.sheet.rows
  expect rows.filter(row => row is :measured(_)) == start.rows
}

test "the keys for figures do nothing to a heading or a text row, and leave nothing to undo" {
  moved = data_sheet_keys + each("", up) + "["
  expect after(moved + "ufp+=-bo", Sheet {}) == after(moved, Sheet {})
  expect after(moved + "ufp+=-boz", Sheet {}).app.sheet
    == after(data_sheet_keys, Sheet {}).app.sheet
}

test "at 80 columns the key guide shows every key" {
  guide = after("", pump()).screen.lines().last_items(4).join("\n")
  for key in "a e o d [ ] ↑ ↓ h w u f p + - b n s t x z q".words() {
    expect guide.contains(" {key} ")
  }

  expect not guide.contains("…")
}
