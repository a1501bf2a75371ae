// A Session runs the view with no terminal. The tests of its parts use these helpers too.
import io
import system { FakeDisk }
import extra/tui
import ./app { App }
import ./measured_row { Entry, MeasuredRow }
import ./parse { parse_value }
import ./samples { Sample, row_of }
import ./typing { down }

with Fs, Disk, FileInfo, FileControl = FakeDisk.new()

pub fn pump() -> Sheet {
  sources = [("Height", "100 mm max"), ("Bore", "25 ±0.1 mm"), ("Outlet", "3/8 in")]
  rows = sources.map(((name, source)) => row_of(Entry(name, parse_value(source))))
  Sheet { title: "Pump", rows }
}

fn render(edit session: ui.Session, edit screen: Screen) -> tui.Frame {
  var saved = SavedState.missing()
  session.render((edit provider) => with ui.View = edit provider {
    show(edit screen, "pump.json", edit saved)
  })
}

// What a window of that size shows, before any key is pressed.
pub fn first_frame(take screen: Screen, size: (Int, Int) = (80, 24)) -> tui.Frame {
  var session = ui.Session.new(size)
  render(edit session, edit screen)
}

pub data Outcome { app: App, screen: Text, selected_line: Text }

pub fn after(keys: Str, sheet: Sheet) -> Outcome {
  var screen = Screen { app: App(sheet) }, session = ui.Session.new((80, 24))
  session.send_keys(keys)
  frame = render(edit session, edit screen)
  Outcome {
    app: screen.app,
    screen: frame.text(),
    selected_line: ui.highlighted_text(frame).words().list().join(" "),
  }
}

pub fn line_after(keys: Str) -> Text { after(keys, pump()).selected_line }

pub fn names_after(keys: Str, sheet: Sheet = pump()) -> Text {
  after(keys, sheet).app.sheet.rows.map(row => row.item()).join(" ")
}

fn shows_save_failure(size: (Int, Int), copy_name: Text?) -> Bool {
  save_failure = SaveFailure { error: io.error("pump.json", :full), copy_name }
  first_frame(Screen { app: App(pump()), save_failure }, size).text().contains("Not saved")
}

test "a vanished range shows no figures, and n finds it" {
  expect line_after("{down}-{down}n") == "Bore * 25 ±0.1 mm — needs precision"
  expect after("+{down}-", pump()).screen.contains("1 error  1 warning")
}

test "the advice about an override doesn't show a vanished range" {
  screen = after("{down}-o1\r", pump()).screen
  expect screen.contains("unlike source") and not screen.contains("0.99 to 0.98")
}

test "a vanished range is nowhere on the screen, whatever its override" (
  sample: Sample,
  other: Sample,
) {
  source = Sample { ..sample, shape: :limits }.value()
  for unit in source.unit().partners() {
    entry = Entry { name: "Bore", source, unit, precision: :decimals(0) }
    converted = MeasuredRow(entry).converted
    if not converted.is_empty_range() { continue }

    fair = MeasuredRow(entry.adjusted(:best_fit)).partner()
    for override in [fair, none, other.value(), Sample { ..other, unit }.value()] {
      screen = after("", Sheet { rows: [row_of(Entry { ..entry, override })] }).screen
      expect not screen.words().list().join(" ").contains(" {converted}")
    }
  }
}

test "no keys or clicks lose the selection, on a screen of any size" (
  columns: u8,
  rows: u8,
  choices: List<u8>,
) {
  set_time_limit(180s)  // A thorough run draws thousands of frames for one input.
  start = after("aCase\r1 x 2 x 3 in max\rhSize\rwClass\rIP54\r", pump()).app.sheet
  var screen = Screen { app: App(start) }, session = ui.Session.new((Int(columns), Int(rows)))
  for choice in choices {
    _ = render(edit session, edit screen)
    expect (screen.app.selected_row() is none) == screen.app.sheet.rows.is_empty()
    events = session.active_events()
    session.send_event(events[choice % events.size])
  }
}

test "a failed save is shown on any screen that has room below its title" {
  expect shows_save_failure((each(20, 80), each(3..=30)), each(none, "pump.recovered-1.json"))
}
