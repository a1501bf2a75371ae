// A Session runs the view with no terminal.
import ./parse { parse_measurement }
import ./row { Entry }

const down = "\x1b[B"

fn pump() -> Sheet {
  sources = [("Height", "100 mm max"), ("Bore", "25 ±0.1 mm"), ("Outlet", "3/8 in")]
  rows = sources.map(((name, source)) => Frozen.of(Row(Entry(name, parse_measurement(source)))))
  Sheet { title: "Pump", rows }
}

type Outcome { app: App, screen: Text, selected_line: Text }

fn after(keys: Str, sheet: Sheet) -> Outcome {
  var app = App(sheet), session = ui.Session.new((80, 24))
  session.send_keys(keys)
  frame = session.render((edit provider) => with ui.View = edit provider { show(edit app) })
  Outcome {
    app,
    screen: frame.text(),
    selected_line: ui.highlighted_text(frame).words().list().join(" "),
  }
}

fn line_after(keys: Str) -> Text { after(keys, pump()).selected_line }

fn names_after(keys: Str) -> Text {
  after(keys, pump()).app.sheet.rows.map(row => row.entry.name).join(" ")
}

test "single keys change the partner's precision, notation and unit" {
  expect line_after("") == "Height * 100 mm max 3.93 in max"
  expect line_after("-") == "Height * 100 mm max 3.9 in max"
  expect line_after("+") == "Height * 100 mm max 3.937 in max false precision"
  expect line_after("f-") == "Height * 100 mm max 3 7/8 in max"
  expect line_after("ub") == "Height * 100 mm max 0.328 ft max"
  expect line_after("s") == "Height 3.93 in max * 100 mm max"
}

test "a vanished range shows no figures, and n finds it" {
  expect line_after("{down}-{down}n") == "Bore * 25 ±0.1 mm — needs precision"
  expect after("+{down}-", pump()).screen.contains("1 error  1 warning")
}

test "rows can be moved and deleted" {
  expect names_after("[]]]") == "Bore Outlet Height"
  expect names_after("{down}dd") == "Height"
  expect names_after("ddddu+n[]") == ""
}

test "undo takes back one change, and skips keys that changed nothing" {
  expect names_after("ddz") == "Bore Outlet"
  expect line_after("-----z") == line_after("-")
}

test "any keys can all be undone" (choices: List<u8>) {
  commands = ["u", "f", "+", "-", "b", "n", "[", "]", "s", "d", "z", down]
  keys = choices.map(choice => commands[choice % commands.size]).join("")
  expect after(keys + "z".repeat(choices.size), pump()).app.sheet == pump()
}
