// These tests run the real main on a simulated machine, and type into its terminal.
import file_details
import sim
import extra/tui
import server/scenarios {
  HostProcess, becomes_true, main_host, power_loss, read_file, remove_file, run_command,
  set_disk_fault, start_command, wait, write_file,
}
import ./sheet { Sheet }
import ./typing { clear_field, data_sheet_keys }

with scenarios

const pump = `{"title": "Pump", "leading": "metric", "rows": [`
  + `{"name": "Bore", "source": "25 ±0.1 mm", "unit": "in", "step": "0.001"}]}`

fn with_empty_folder(scene: fn()) { scenarios.run(main, autostart: false, scene) }

fn with_pump(scene: fn()) {
  scenarios.run(main, autostart: false, files: [("pump.json", pump)], scene)
}

fn screen_of(process: HostProcess) -> Text {
  var pane = tui.Pane.new(80, 24, 0)
  _ = pane.push(process.terminal_output().bytes)
  pane.frame(0).text()
}

// Types the keys, and waits for the screen to show the text.
fn press(process: HostProcess, keys: Str, expected: Str) {
  process.type_text(keys)
  expect becomes_true(2s, () => screen_of(process).contains(expected))
}

fn launch(file: Str) -> HostProcess {
  process = start_command(file, has_terminal: true)
  press(process, "", "source value")
  process
}

fn quit(process: HostProcess) -> Int? {
  process.type_text("q")
  process.wait_for_exit(1m)
}

fn saved_names(file: Str) -> Text {
  saved = read_file(file) else return "(no file)"
  Sheet.from_json(saved).rows.map(row => row.item()).join(" ")
}

test "a new table is saved once it has changed, and opens again" {
  with_empty_folder(() => {
    expect quit(launch("new.json")) == 0 and read_file("new.json") is none

    writer = launch("new.json")
    press(writer, "aMass\r2.0 kg max\r", "4.4 lb max")
    expect quit(writer) == 0
    press(launch("new.json"), "", "4.4 lb max")
  })
}

test "both of a row's precisions outlast quitting" {
  with_empty_folder(() => {
    first = launch("new.json")
    press(first, "aWidth\r100 mm\r-", "3.9 in")
    press(first, "f", "3 15/16 in")
    expect quit(first) == 0

    second = launch("new.json")
    press(second, "", "3 15/16 in")
    press(second, "f", "3.9 in")
  })
}

test "a row that was saved with one precision opens with it, and comes back to it" {
  with_empty_folder(() => {
    write_file(
      "pump.json",
      `{"title": "Pump", "leading": "metric", "rows": [`
        + `{"name": "Height", "source": "412 mm max", "unit": "in", "step": "1/8"}]}`,
    )
    writer = launch("pump.json")
    press(writer, "", "16 1/8 in max")
    press(writer, "f", "16.22 in max")
    press(writer, "f", "16 1/8 in max")
  })
}

test "a change and its undo are each saved without quitting, and outlast a power cut" {
  with_pump(() => {
    writer = launch("pump.json")
    press(writer, "aMass\r2 kg\raLoad\r9 N\r", "lbf")
    wait(1s)
    expect saved_names("pump.json") == "Bore Mass Load"

    writer.type_text("z")
    wait(1s)
    power_loss()
    expect saved_names("pump.json") == "Bore Mass"
  })
}

test "a kill, a power cut or a failing disk during a save leaves the old table or the new one" {
  with_pump(() => {
    writer = launch("pump.json")
    simulate(() => {
      writer.type_text("aMass\r2 kg\rq")
      _ = writer.wait_for_exit(1m)
    })

    has_saved = writer.wait_for_exit(1m) == 0
    power_loss()
    names = saved_names("pump.json")
    expect names == "Bore Mass" or (names == "Bore" and not has_saved)
  })
}

test "the last change is saved at Ctrl-C" {
  with_pump(() => {
    writer = launch("pump.json")
    writer.type_text("aMass\r2 kg\r\x03")
    expect writer.wait_for_exit(1m) == 130 and saved_names("pump.json") == "Bore Mass"
  })
}

test "the last change is saved at SIGTERM" {
  with_pump(() => {
    writer = launch("pump.json")
    press(writer, "aMass\r2 kg\r", "4 lb")
    writer.signal(:term)
    _ = writer.wait_for_exit(1m)
    expect saved_names("pump.json") == "Bore Mass"
  })
}

test "a save that fails is shown, and is tried again" {
  with_pump(() => {
    writer = launch("pump.json")
    set_disk_fault(:full)
    press(writer, "aMass\r2 kg\r", "Not saved")
    expect saved_names("pump.json") == "Bore"

    set_disk_fault(:ok)
    wait(1s)
    expect saved_names("pump.json") == "Bore Mass" and not screen_of(writer).contains("Not saved")
  })
}

test "a save that fails after it has replaced the file is tried again" {
  with_pump(() => {
    writer = launch("pump.json")
    set_disk_fault(:error_after(1))  // The new file is synced and renamed, but not its folder.
    press(writer, "aMass\r2 kg\r", "Not saved")
    expect saved_names("pump.json") == "Bore Mass"

    // These tries fail sooner, so the file holds neither the last save nor the last try.
    press(writer, "aLoad\r9 N\r", "lbf")
    wait(1s)
    set_disk_fault(:ok)
    wait(1s)
    expect saved_names("pump.json") == "Bore Mass Load"
    expect not screen_of(writer).contains("Not saved") and quit(writer) == 0
  })
}

test "however a save fails, later work is saved once the disk works again" {
  with_pump(() => {
    (file, expected) = each(("pump.json", "Bore Mass Load"), ("new.json", "Mass Load"))
    writer = launch(file)
    simulate(except: [:crash, :power_loss], () => {  // These would end the session.
      writer.type_text("aMass\r2 kg\r")
      wait(1s)
    })

    // The simulator may still have the program paused in its save, so the keys are typed ahead.
    writer.type_text("aLoad\r9 N\r")
    expect quit(writer) == 0
    power_loss()
    expect saved_names(file) == expected
  })
}

test "a save that's tried again doesn't overwrite someone else's change" {
  with_pump(() => {
    writer = launch("pump.json")
    set_disk_fault(each(:full, :error_after(0), :error_after(1)))
    press(writer, "aMass\r2 kg\r", "Not saved")
    set_disk_fault(:ok)
    write_file("pump.json", pump.replace("Bore", "Shaft"))
    wait(1s)
    expect quit(writer) == 1 and saved_names("pump.json") == "Shaft"
  })
}

test "of two writers with one file, the second doesn't overwrite the first, and gets a copy" {
  with_pump(() => {
    (first, second) = (launch("pump.json"), launch("pump.json"))
    press(first, "aMass\r2 kg\r", "4 lb")
    press(second, "aLoad\r9 N\r", "Not saved")
    expect quit(first) == 0 and quit(second) == 1
    expect saved_names("pump.json") == "Bore Mass"
    expect saved_names("pump.recovered-1.json") == "Bore Load"
  })
}

// Saves row X in a new pump.json, and then changes that file from outside.
fn launch_and_interfere() -> HostProcess {
  writer = launch("pump.json")
  press(writer, "aX\r5 mm\r", "0.20 in")
  wait(1s)
  write_file("pump.json", ((read_file("pump.json") else panic("it was saved")).bytes) + "\n")
  writer
}

test "work that can't be saved is in a recovery copy after the terminal has closed" {
  with_empty_folder(() => {
    writer = launch_and_interfere()
    theirs = read_file("pump.json")
    press(writer, "aY\r6 mm\r", "pump.recovered-1.json")
    press(writer, "aZ\r7 mm\r", "0.28 in")
    writer.signal(:hup)
    _ = writer.wait_for_exit(1m)
    expect read_file("pump.json") == theirs and read_file("pump.recovered-2.json") is none
    expect saved_names("pump.recovered-1.json") == "X Y Z"
    press(launch("pump.recovered-1.json"), "", "0.28 in")
  })
}

test "a recovery copy takes the lowest free number, and is named on quitting" {
  with_empty_folder(() => {
    write_file("pump.recovered-1.json", "mine")
    writer = launch_and_interfere()
    press(writer, "aY\r6 mm\r", "pump.recovered-2.json")
    writer.type_text("aZ\r7 mm\r")
    expect quit(writer) == 1
    expect read_file("pump.recovered-1.json") == "mine"
    expect saved_names("pump.recovered-2.json") == "X Y Z"
    expect screen_of(writer).contains("pump.recovered-2.json")
    expect not writer.terminal_output().contains(`"source"`)
  })
}

test "a sitting in which no save fails makes no recovery copy" {
  with_pump(() => {
    writer = launch("pump.json")
    press(writer, "aX\r5 mm\r", "0.20 in")
    wait(1s)
    writer.type_text("aY\r6 mm\r")
    expect quit(writer) == 0 and read_file("pump.recovered-1.json") is none
  })
}

test "the table is printed, and no copy is named, only if the copy can't be written either" {
  with_empty_folder(() => {
    writer = launch_and_interfere()
    if each(true, false) { press(writer, "aY\r6 mm\r", "pump.recovered-1.json") }
    set_disk_fault(:full)
    press(writer, "aZ\r7 mm\r", "will be printed")
    expect not screen_of(writer).contains("recovered")
    expect quit(writer) == 1 and not screen_of(writer).contains("recovered")
    expect writer.terminal_output().contains(`"source": "7 mm"`)
  })
}

test "a copy that someone else changes is left to them, even after the last edit" {
  with_empty_folder(() => {
    writer = launch_and_interfere()
    press(writer, "aY\r6 mm\r", "pump.recovered-1.json")
    write_file("pump.recovered-1.json", "mine")
    if each(true, false) { press(writer, "", "pump.recovered-2.json") }
    expect quit(writer) == 1 and screen_of(writer).contains("pump.recovered-2.json")
    expect read_file("pump.recovered-1.json") == "mine"
    expect saved_names("pump.recovered-2.json") == "X Y"
  })
}

// The first two would end the session. A panic undoes its event, so a copy that was just written is
// forgotten, and can't be told from someone else's.
const session_faults: List<sim.FaultKind> = [:crash, :power_loss, :task_panic]

test "however a copy's write fails, that one copy is tried again" {
  with_empty_folder(() => {
    writer = launch_and_interfere()
    simulate(except: session_faults, () => {
      writer.type_text("aY\r6 mm\r")
      wait(1s)
      writer.type_text("aZ\r7 mm\r")
      wait(1s)
    })

    expect quit(writer) == 1
    power_loss()
    expect file_names().sorted() == ["pump.json", "pump.recovered-1.json"]
    expect saved_names("pump.recovered-1.json") == "X Y Z"
  })
}

test "a signal at any moment of a copy's first write leaves one copy" {
  with_empty_folder(() => {
    writer = launch_and_interfere()
    set_disk_fault(:slow(100ms))
    press(writer, "aY\r6 mm\r", "0.24 in")
    wait(50ms * each(0..12))
    writer.signal(:hup)
    _ = writer.wait_for_exit(1m)
    expect file_names().sorted() == ["pump.json", "pump.recovered-1.json"]
    expect saved_names("pump.recovered-1.json") == "X Y"
  })
}

test "a copy is left as it is once a save succeeds, and a later failure starts another" {
  with_pump(() => {
    writer = launch("pump.json")
    write_file("pump.json", "theirs")
    press(writer, "aY\r6 mm\r", "pump.recovered-1.json")
    write_file("pump.json", pump)
    wait(1s)
    expect saved_names("pump.json") == "Bore Y" and not screen_of(writer).contains("Not saved")

    write_file("pump.json", "theirs")
    press(writer, "aZ\r7 mm\r", "pump.recovered-2.json")
    expect saved_names("pump.recovered-1.json") == "Bore Y"
  })
}

test "writers whose saves fail at the same time get a copy each" {
  with_pump(() => {
    (first, second) = (launch("pump.json"), launch("pump.json"))
    write_file("pump.json", "theirs")
    simulate(except: session_faults, () => {
      first.type_text("aY\r6 mm\r")
      second.type_text("aZ\r7 mm\r")
      wait(1s)
    })

    expect quit(first) == 1 and quit(second) == 1
    copies = file_names().filter(name => name != "pump.json").map(name => saved_names(name))
    expect copies.sorted() == ["Bore Y", "Bore Z"]
  })
}

fn file_names() -> List<Text> {
  main_host().edit_disk(disk => disk.files.keys()).filter(name => name.ends_with(".json"))
}

// Someone else may change or remove the table's file, or any of the first few recovery copies.
type Mishap = add_row | overwrite(FileNumber) | remove(FileNumber) | fill_disk | fail_syncs
type FileNumber = Int where 0 <= it <= 2
type Exit = quit | ctrl_c | end_of_input | term | hup | kill

fn numbered_file(number: FileNumber) -> Text {
  if number == 0 { "pump.json" } else { "pump.recovered-{number}.json" }
}

fn leave(writer: HostProcess, exit: Exit) {
  match exit {
    :quit => writer.type_text("q")
    :ctrl_c => writer.type_text("\x03")
    :end_of_input => writer.close_input()
    :term => writer.signal(:term)
    :hup => writer.signal(:hup)
    :kill => {
      wait(300ms)  // This is just longer than a save is put off.
      writer.signal(:kill)
    }
  }

  _ = writer.wait_for_exit(1m)
}

test "whatever happens to its files, all the work is in one of them, and nobody else's is lost" (
  mishaps: List<Mishap>,
  exit: Exit,
) {
  with_pump(() => {
    writer = launch("pump.json")
    var rows = "Bore", theirs = Set<Text>()
    for index, mishap in mishaps.first_items(12) {
      match mishap {
        :add_row => {
          press(writer, "aR{index}\r5 mm\r", "R{index} ")
          rows.add(" R{index}")
        }
        :overwrite(number) => {
          write_file(numbered_file(number), "theirs")
          theirs.add(numbered_file(number))
        }
        :remove(number) => {
          remove_file(numbered_file(number))
          _ = theirs.swap_remove(numbered_file(number))
        }
        :fill_disk => set_disk_fault(:full, optional: true)
        :fail_syncs => set_disk_fault(:error_after(1), optional: true)
      }

      wait(200ms)
    }

    set_disk_fault(:ok)
    press(writer, "aLast\r1 in\r", "Exact    25.4 mm")
    leave(writer, exit)
    power_loss()
    expect file_names().any(name => not theirs.has(name) and saved_names(name) == "{rows} Last")
    expect theirs.all(name => read_file(name) == "theirs")
  })
}

test "a file that isn't a table is left alone" {
  with_empty_folder(() => {
    write_file("list.txt", "milk")
    refused = run_command("list.txt")
    expect refused.exit_code == 1 and refused.stderr.contains("isn't a valid table")
    expect read_file("list.txt") == "milk"
  })
}

test "a path that ends in . or .. is refused before the screen opens" {
  with_pump(() => {
    writer = start_command(
      each("sheets/.", "no/..", "no/./", "no/..//", ".", "pump.json/."),
      has_terminal: true,
    )
    expect writer.wait_for_exit(1m) == 1
    expect screen_of(writer).contains("dualspec: ") and screen_of(writer).contains("a folder")
    expect not writer.terminal_output().contains("source value") and file_names() == ["pump.json"]
  })
}

test "a table in a missing folder gets a recovery copy" {
  with_empty_folder(() => {
    writer = launch("sheets/t.json")
    press(writer, "aX\r5 mm\r", "0.20 in")
    expect quit(writer) == 1 and saved_names("t.recovered-1.json") == "X"
  })
}

test "any path is either refused at the start, or the work that's done under it ends up in a file" {
  with_pump(() => {
    write_file("parts/list", "")
    folder = each("", "./", "no/", "no/more/", "no/../", "parts/", "parts/no/", "pump.json/")
    path = folder + each("t.json", ".", "..", "...", ".json") + each("", "/", "//")
    writer = start_command(path, has_terminal: true)
    wait(1s)
    if not writer.terminal_output().contains("source value") {
      expect writer.exit_code() == 1 and screen_of(writer).contains("dualspec: ")
      return
    }

    press(writer, "aX\r5 mm\r", "0.20 in")
    expect quit(writer) is some(0 | 1)
    expect main_host().edit_disk(disk => disk.files.any((_, bytes) => bytes.contains(`"5 mm"`)))
  })
}

test "it says so if there's no terminal" {
  with_pump(() => {
    refused = run_command("pump.json")
    expect refused.exit_code == 1 and refused.stderr.contains("can't use the terminal")
  })
}

fn file_has(file: Str, text: Str) -> Bool {
  read_file(file) is some(contents) and contents.contains(text)
}

test "an export's name chooses its format" {
  with_pump(() => {
    writer = launch("pump.json")
    press(writer, "x\r", "Exported to specifications.txt.")
    press(writer, "x{clear_field}pump.md\r", "Exported to pump.md.")
    press(writer, "x{clear_field}pump.csv\r", "End the name with")
    press(writer, "{clear_field}../pump.md\r", "no folder")
    expect file_has("specifications.txt", "Bore  25 ±0.1 mm *  0.981 to 0.988 in\n")
    expect file_has("pump.md", `| Bore | 25 ±0.1 mm \* | 0.981 to 0.988 in |`)
  })
}

test "a look at fractions doesn't change the next export" {
  with_empty_folder(() => {
    writer = launch("new.json")
    press(writer, "aHeight\r412 mm max\r-", "16.2 in max")
    press(writer, "f", "16 7/32 in max")
    press(writer, "fx\r", "Exported")
    expect file_has("specifications.txt", "Height  412 mm max *  16.2 in max\n")
  })
}

const shaft_and_bore = """
  Item   Metric         Inch-based
  -----  -------------  -------------------
  Shaft  20 ±0.25 mm *  0.7874 ±0.0098 in
  Bore   20 ±0.25 mm *  0.7776 to 0.7972 in

  """

test "a row's choice of ± is its own, is in both exports, and outlasts quitting" {
  with_empty_folder(() => {
    first = launch("new.json")
    press(first, "aShaft\r20 ±0.25 mm\raBore\r20 ±0.25 mm\r\x1b[Apx\r", "Exported")
    expect quit(first) == 0 and file_has("specifications.txt", shaft_and_bore)

    second = launch("new.json")
    press(second, "x{clear_field}again.txt\r", "Exported to again.txt")
    press(second, "x{clear_field}again.md\r", "Exported to again.md")
    expect read_file("again.txt") == read_file("specifications.txt")
    expect file_has("again.md", `| Shaft | 20 ±0.25 mm \* | 0.7874 ±0.0098 in   |`)
  })
}

test "a ± that has vanished isn't exported, and p gives the limits back after quitting" {
  with_empty_folder(() => {
    first = launch("new.json")
    press(first, "aPin\r25.5 ±0.2 mm\r-", "1.00 to 1.01 in")
    press(first, "px", "Nothing can be exported")
    expect not screen_of(first).contains("1.00 ±") and quit(first) == 0

    second = launch("new.json")
    press(second, "", "needs precision")
    press(second, "px\r", "Exported")
    expect file_has("specifications.txt", "Pin   25.5 ±0.2 mm *  1.00 to 1.01 in\n")
  })
}

test "an export replaces a file only after y, and never the table's own" {
  with_empty_folder(() => {
    write_file("specifications.txt", "old")
    write_file("table.txt", pump)
    writer = launch("table.txt")
    press(writer, "x\r\r", "Replace specifications.txt?")
    press(writer, "n", "Export to")
    expect read_file("specifications.txt") == "old"

    press(writer, "\ry", "Exported")
    press(writer, "x{clear_field}table.txt\r", "the table's own file")
    expect file_has("specifications.txt", "Bore") and read_file("table.txt") == pump
  })
}

test "an export's name may be in capitals, and is offered again after Esc declines to replace it" {
  with_empty_folder(() => {
    writer = launch("new.json")
    press(writer, "aPin\r5 mm\rx{clear_field}PUMP.MD\r", "Exported to PUMP.MD.")
    expect read_file("PUMP.MD") is some(page) and page.starts_with("# Specifications\n")

    press(writer, "x\r", "Replace PUMP.MD?")
    press(writer, "\x1b", "File      PUMP.MD")
    expect screen_of(writer).contains("Export to the working folder")
  })
}

test "an export can't take the name of a table that hasn't been saved yet" {
  with_empty_folder(() => {
    writer = launch(each("specifications.txt", "./specifications.txt"))
    press(writer, "x\r", "the table's own file")
    expect saved_names("specifications.txt") == ""
  })
}

fn link(at: Str, target: Str) {
  main_host()
    .run_function(() => file_details.make_symlink(system.any_path(target), system.any_path(at)))
}

test "an export can't take the name that a new table's link leads to" {
  with_empty_folder(() => {
    link("t.json", "specifications.txt")
    writer = launch("t.json")
    press(writer, "x\r", "the table's own file")
    writer.type_text("\x1b")
    wait(100ms)
    press(writer, "aMass\r2 kg\r", "4.4 lb")
    expect quit(writer) == 0
    press(launch("t.json"), "", "4.4 lb")
  })
}

// How a table's path can lead to specifications.txt.
table Route   | path: Str {
  plain       | "specifications.txt"
  other_case  | "Specifications.TXT"
  one_link    | "t.json"
  two_links   | "u.json"
  from_folder | "parts/t.json"
  absolute    | "v.json"
}

fn launch_by(route: Route) -> HostProcess {
  main_host().edit_disk(disk => { disk.ignores_case = route is :other_case })
  write_file("parts/list", "")
  link("t.json", "specifications.txt")
  link("u.json", "t.json")
  link("parts/t.json", "../specifications.txt")
  link("v.json", "/here/specifications.txt")
  launch(route.path)
}

test "however a new table's path leads to a name, that export alone is refused" {
  with_empty_folder(() => {
    route = each(Route.all)
    writer = launch_by(route)
    press(writer, "x\r", "the table's own file")
    press(writer, "{clear_field}other.txt\r", "Exported")
    press(writer, "aMass\r2 kg\r", "4.4 lb")
    expect quit(writer) == 0
    press(launch(route.path), "", "4.4 lb")
  })
}

test "an export can't take the place of a table whose file has been removed" {
  with_empty_folder(() => {
    write_file("specifications.txt", pump)
    writer = launch_by(each(:plain, :one_link, :from_folder, :absolute))
    remove_file("specifications.txt")
    press(writer, "x\r", "the table's own file")
    expect read_file("specifications.txt") is none
  })
}

test "a new table that can't have a file can still be exported" {
  with_empty_folder(() => {
    link("t.json", "gone/t.json")
    writer = launch(each("t.json", "gone/t.json"))
    press(writer, "x\r", "Exported")
    expect quit(writer) == 0 and file_names().is_empty()
  })
}

test "an error stops the export, and its row is selected" {
  with_pump(() => {
    writer = launch("pump.json")
    press(writer, "-aMass\r2 kg\rx", "Nothing can be exported")
    expect screen_of(writer).contains("needs more precision")
    expect read_file("specifications.txt") is none
  })
}

// The keys that add a row with each flag.
table Flawed   | keys: Str                          | label: Str        | is_exported: Bool {
  unsafe_limit | "aLast\r25 mm max\ro1 in max\r"    | "unsafe override" | false
  stale        | "aLast\r25 mm max\ro0.90 in max\r" | "stale override"  | false
  unlike       | "aLast\r25 mm max\ro0.98 in min\r" | "unlike source"   | false
  vanished     | "aLast\r25 ±0.1 mm\r--"            | "needs precision" | false
  too_fine     | "aLast\r25 mm max\r+"              | "false precision" | true
  too_coarse   | "aLast\r30 mm\r--"                 | "too coarse"      | true
  rough        | "aLast\r100 mm\ro4 in\r"           | "rough override"  | true
  unconverted  | "wLast\r1.5 kW\r"                  | "unconverted"     | true
}

test "each error stops an export, and no warning does, in the first row, the last or between" {
  with_empty_folder(() => {
    (writer, row) = (launch("new.json"), each(Flawed.all))
    press(writer, "hSize\raFirst\r5 mm\r" + row.keys + "[".repeat(each(0..3)), row.label)
    press(
      writer,
      each("", "\x1b[H") + "x",
      if row.is_exported { "Export to" } else { "Nothing can be exported" },
    )
    writer.type_text("\r")
    wait(1s)
    expect file_has("specifications.txt", "Last") == row.is_exported
    expect (read_file("specifications.txt") is not none) == row.is_exported
  })
}

test "a revised size makes its override stale, and stops the export" {
  with_empty_folder(() => {
    writer = launch("new.json")
    press(writer, "aStroke\r100 +10/-0 mm\ro3.94 +0.39/-0 in\r", "override agrees")
    press(writer, "e{clear_field}110 +0/-10 mm\r", "stale override")
    press(writer, "x", "Nothing can be exported")
  })
}

test "a revised dimension makes its override stale, and stops the export until it's undone" {
  with_empty_folder(() => {
    writer = launch("new.json")
    press(writer, "aCase\r120 x 80 x 40 mm max\ro4.7 x 3.14 x 1.57\r", "override agrees")
    expect screen_of(writer).contains("4.7 × 3.14 × 1.57 in max")
    press(writer, "e{clear_field}120 × 80 × 45 mm max\r", "stale override")
    press(writer, "x", "Nothing can be exported")
    press(writer, "zx\r", "Exported")
    expect file_has(
      "specifications.txt",
      "Case  120 × 80 × 40 mm max *  4.7 × 3.14 × 1.57 in max\n",
    )
  })
}

test "an unconverted text is a warning that n finds, and is exported with no mark" {
  with_pump(() => {
    writer = launch("pump.json")
    press(writer, "wMotor\r1.5 kW\raMass\r2 kg\r", "Source   2 kg")
    expect screen_of(writer).contains("1 warning") and screen_of(writer).contains("unconverted")
    press(writer, "n", "Text     1.5 kW")
    press(writer, "x\r", "Exported")
    expect file_has("specifications.txt", "Motor  1.5 kW        1.5 kW\n")
  })
}

const plain_data_sheet = """
  Specifications

  Item        Metric                  Inch-based
  ----------  ----------------------  -------------------------
  Size
  Case        120 × 80 × 40 mm max *  4.72 × 3.14 × 1.57 in max
  Mass          2 kg *                4.4 lb

  Electrical
  Supply      230 V, 50 Hz            230 V, 50 Hz

  * Source value. The other figure in its row is derived from it.

  """

const markdown_data_sheet = """
  # Specifications

  | Item           | Metric                  | Inch-based                |
  | -------------- | ----------------------- | ------------------------- |
  | **Size**       |                         |                           |
  | Case           | 120 × 80 × 40 mm max \\* | 4.72 × 3.14 × 1.57 in max |
  | Mass           |   2 kg \\*               | 4.4 lb                    |
  | **Electrical** |                         |                           |
  | Supply         | 230 V, 50 Hz            | 230 V, 50 Hz              |

  \\* Source value. The other figure in its row is derived from it.

  """

test "a whole data sheet is exported in both formats, and the same after it's reopened" {
  with_empty_folder(() => {
    first = launch("new.json")
    press(first, data_sheet_keys + "x\r", "Exported")
    expect quit(first) == 0 and read_file("specifications.txt") == plain_data_sheet

    second = launch("new.json")
    press(second, "x{clear_field}again.txt\r", "Exported to again.txt")
    press(second, "x{clear_field}again.md\r", "Exported to again.md")
    expect read_file("again.txt") == plain_data_sheet
    expect read_file("again.md") == markdown_data_sheet
  })
}

test "a whole data sheet that can't be saved is exported the same from its recovery copy" {
  with_empty_folder(() => {
    writer = launch("new.json")
    write_file("new.json", "theirs")
    press(writer, data_sheet_keys, "new.recovered-1.json")
    expect quit(writer) == 1
    press(launch("new.recovered-1.json"), "x\r", "Exported")
    expect read_file("specifications.txt") == plain_data_sheet
  })
}

test "an export that can't be written says so" {
  with_pump(() => {
    writer = launch("pump.json")
    set_disk_fault(:full)
    press(writer, "x\r", "full")
    expect not screen_of(writer).contains("Exported")
  })
}

test "Esc and a key together are an Alt key, and half a second apart they're two keys" {
  with_empty_folder(() => {
    writer = launch("new.json")
    press(writer, "aX\r25 mm\r+", "0.984 in")
    press(writer, "aShaft", "Shaft")
    writer.type_text("\x1bd")
    wait(1s)
    expect screen_of(writer).contains("Item      Shaft")

    for key in ["b", "f", "z", "q", "\x7f"] {
      writer.type_text("\x1b{key}")
      wait(1s)
      expect screen_of(writer).contains("Add a row")
    }

    for keys in ["\x1b", "\x1bd"] {
      writer.type_text(keys)
      wait(1s)
      expect screen_of(writer).contains("0.984 in") and not screen_of(writer).contains("Add a row")
    }

    writer.type_text("a\x1b")
    wait(each(100ms, 500ms))
    press(writer, "d", "The table is empty")
  })
}

// The keys that open each dialog, and fill it in so that it would be accepted.
table Prompt | keys: Str        | title: Str {
  add        | "aMass\r2 kg"    | "Add a row"
  revise     | "e\x152 kg"      | "Edit the row"
  override   | "o1 in"          | "Override the partner"
  heading    | "hSize"          | "Add a heading"
  text       | "wClass\rIP54"   | "Add a text row"
  rename     | "t P-2"          | "Name the table"
  export     | "x\x15new.txt"   | "Export to the"
  confirm    | "x\x15old.txt\r" | "Replace old.txt?"
}

// Each ASCII key but Esc, some others, and the arrows, Delete and F1, as a terminal sends them.
fn all_keys() -> List<Text> {
  var keys: List<Text> = ["\r", "é", "\x1b[A", "\x1b[B", "\x1b[C", "\x1b[D", "\x1b[3~", "\x1bOP"]
  for byte in 0..128 {
    if byte != 0x1b and byte != '\r' { keys.push("{Char(u8(byte))}") }
  }

  keys
}

// Some terminals have a sequence for a key with Alt, and most put Esc before it.
fn alt_keys() -> List<Text> {
  ["\x1b[27;3;13~", "\x1b[27;3u", "\x1b[100;3u", "\x1b[1;3D"] + all_keys().map(key => "\x1b{key}")
}

// Presses each key in turn. None may end the program, take `shown` off the screen or write a file.
fn expect_no_effect(writer: HostProcess, keys: [Text], shown: Str) {
  for key in keys {
    writer.type_text(key)
    wait(100ms)
    expect (key, writer.exit_code(), screen_of(writer).contains(shown)) == (key, none, true)
  }

  wait(1s)
  expect read_file("pump.json") == pump
  expect read_file("old.txt") == "old" and read_file("new.txt") is none
}

test "no Alt key changes the table, opens a dialog or quits" {
  with_pump(() => {
    write_file("old.txt", "old")
    writer = launch("pump.json")
    before = screen_of(writer)
    expect_no_effect(writer, alt_keys(), before)
  })
}

test "in any dialog, no Alt key or other typing closes it, changes the table or quits" {
  with_pump(() => {
    write_file("old.txt", "old")
    (writer, prompt) = (launch("pump.json"), each(Prompt.all))
    press(writer, prompt.keys, prompt.title)

    // These are Ctrl-C and Ctrl-Z, and the keys that answer the dialog.
    answers = if prompt is :confirm { "\x03\x1ayn" } else { "\x03\x1a\r" }
    typing = all_keys().filter(key => not answers.contains(key))
    expect_no_effect(writer, alt_keys() + typing, prompt.title)
  })
}
