// Work that can't be saved is kept in a recovery copy.
import sim
import server/scenarios {
  HostProcess, power_loss, read_file, remove_file, set_disk_fault, wait, write_file,
}
import /src/main {
  file_names, launch, press, pump, quit, saved_names, screen_of, with_empty_folder, with_pump,
}

with scenarios

// Saves row X in a new pump.json, and then changes that file from outside.
fn launch_and_interfere() -> HostProcess {
  writer = launch("pump.json")
  press(writer, "aX\r5 mm\r", "0.20 in")
  wait(1s)
  write_file("pump.json", ((read_file("pump.json") else panic("it was saved")).bytes) + "\n")
  writer
}

// The first two would end the session. A panic undoes its event, so a copy that was just written is
// forgotten, and can't be told from someone else's.
const session_faults: List<sim.FaultKind> = [:crash, :power_loss, :task_panic]

// Someone else may change or remove the table's file, or any of the first few recovery copies.
type Mishap = add_row | overwrite(FileNumber) | remove(FileNumber) | fill_disk | fail_syncs
type FileNumber = Int where 0 <= it <= 2
type Exit = quit | ctrl_c | end_of_input | term | hup | kill

fn numbered_file(number: FileNumber) -> Text {
  if number == 0 { "pump.json" } else { "pump.recovered-{number}.json" }
}

fn leave(writer: HostProcess, exit: Exit) {
  match exit {
    :quit => writer.type_text("q")
    :ctrl_c => writer.type_text("\x03")
    :end_of_input => writer.close_input()
    :term => writer.signal(:term)
    :hup => writer.signal(:hup)
    :kill => {
      wait(300ms)  // This is just longer than a save is put off.
      writer.signal(:kill)
    }
  }

  _ = writer.wait_for_exit(1m)
}

test "of two writers with one file, the second doesn't overwrite the first, and gets a copy" {
  with_pump(() => {
    (first, second) = (launch("pump.json"), launch("pump.json"))
    press(first, "aMass\r2 kg\r", "4 lb")
    press(second, "aLoad\r9 N\r", "Not saved")
    expect quit(first) == 0 and quit(second) == 1
    expect saved_names("pump.json") == "Bore Mass"
    expect saved_names("pump.recovered-1.json") == "Bore Load"
  })
}

test "work that can't be saved is in a recovery copy after the terminal has closed" {
  with_empty_folder(() => {
    writer = launch_and_interfere()
    theirs = read_file("pump.json")
    press(writer, "aY\r6 mm\r", "pump.recovered-1.json")
    press(writer, "aZ\r7 mm\r", "0.28 in")
    writer.signal(:hup)
    _ = writer.wait_for_exit(1m)
    expect read_file("pump.json") == theirs and read_file("pump.recovered-2.json") is none
    expect saved_names("pump.recovered-1.json") == "X Y Z"
    press(launch("pump.recovered-1.json"), "", "0.28 in")
  })
}

test "a recovery copy takes the lowest free number, and is named on quitting" {
  with_empty_folder(() => {
    write_file("pump.recovered-1.json", "mine")
    writer = launch_and_interfere()
    press(writer, "aY\r6 mm\r", "pump.recovered-2.json")
    writer.type_text("aZ\r7 mm\r")
    expect quit(writer) == 1
    expect read_file("pump.recovered-1.json") == "mine"
    expect saved_names("pump.recovered-2.json") == "X Y Z"
    expect screen_of(writer).contains("pump.recovered-2.json")
    expect not writer.terminal_output().contains(`"source"`)
  })
}

test "a sitting in which no save fails makes no recovery copy" {
  with_pump(() => {
    writer = launch("pump.json")
    press(writer, "aX\r5 mm\r", "0.20 in")
    wait(1s)
    writer.type_text("aY\r6 mm\r")
    expect quit(writer) == 0 and read_file("pump.recovered-1.json") is none
  })
}

test "the table is printed, and no copy is named, only if the copy can't be written either" {
  with_empty_folder(() => {
    writer = launch_and_interfere()
    if each(true, false) { press(writer, "aY\r6 mm\r", "pump.recovered-1.json") }
    set_disk_fault(:full)
    press(writer, "aZ\r7 mm\r", "will be printed")
    expect not screen_of(writer).contains("recovered")
    expect quit(writer) == 1 and not screen_of(writer).contains("recovered")
    expect writer.terminal_output().contains(`"source": "7 mm"`)
  })
}

test "a copy that someone else changes is left to them, even after the last edit" {
  with_empty_folder(() => {
    writer = launch_and_interfere()
    press(writer, "aY\r6 mm\r", "pump.recovered-1.json")
    write_file("pump.recovered-1.json", "mine")
    if each(true, false) { press(writer, "", "pump.recovered-2.json") }
    expect quit(writer) == 1 and screen_of(writer).contains("pump.recovered-2.json")
    expect read_file("pump.recovered-1.json") == "mine"
    expect saved_names("pump.recovered-2.json") == "X Y"
  })
}

test "however a copy's write fails, that one copy is tried again" {
  with_empty_folder(() => {
    writer = launch_and_interfere()
    simulate(except: session_faults, () => {
      writer.type_text("aY\r6 mm\r")
      wait(1s)
      writer.type_text("aZ\r7 mm\r")
      wait(1s)
    })

    expect quit(writer) == 1
    power_loss()
    expect file_names().sorted() == ["pump.json", "pump.recovered-1.json"]
    expect saved_names("pump.recovered-1.json") == "X Y Z"
  })
}

test "a signal at any moment of a copy's first write leaves one copy" {
  with_empty_folder(() => {
    writer = launch_and_interfere()
    set_disk_fault(:slow(100ms))
    press(writer, "aY\r6 mm\r", "0.24 in")
    wait(50ms * each(0..12))
    writer.signal(:hup)
    _ = writer.wait_for_exit(1m)
    expect file_names().sorted() == ["pump.json", "pump.recovered-1.json"]
    expect saved_names("pump.recovered-1.json") == "X Y"
  })
}

test "a copy is left as it is once a save succeeds, and a later failure starts another" {
  with_pump(() => {
    writer = launch("pump.json")
    write_file("pump.json", "theirs")
    press(writer, "aY\r6 mm\r", "pump.recovered-1.json")
    write_file("pump.json", pump)
    wait(1s)
    expect saved_names("pump.json") == "Bore Y" and not screen_of(writer).contains("Not saved")

    write_file("pump.json", "theirs")
    press(writer, "aZ\r7 mm\r", "pump.recovered-2.json")
    expect saved_names("pump.recovered-1.json") == "Bore Y"
  })
}

test "writers whose saves fail at the same time get a copy each" {
  with_pump(() => {
    (first, second) = (launch("pump.json"), launch("pump.json"))
    write_file("pump.json", "theirs")
    simulate(except: session_faults, () => {
      first.type_text("aY\r6 mm\r")
      second.type_text("aZ\r7 mm\r")
      wait(1s)
    })

    expect quit(first) == 1 and quit(second) == 1
    copies = file_names().filter(name => name != "pump.json").map(name => saved_names(name))
    expect copies.sorted() == ["Bore Y", "Bore Z"]
  })
}

test "whatever happens to its files, all the work is in one of them, and nobody else's is lost" (
  mishaps: List<Mishap>,
  exit: Exit,
) {
  with_pump(() => {
    writer = launch("pump.json")
    var rows = "Bore", theirs = Set<Text>()
    for index, mishap in mishaps.first_items(12) {
      match mishap {
        :add_row => {
          press(writer, "aR{index}\r5 mm\r", "R{index} ")
          rows.add(" R{index}")
        }
        :overwrite(number) => {
          write_file(numbered_file(number), "theirs")
          theirs.add(numbered_file(number))
        }
        :remove(number) => {
          remove_file(numbered_file(number))
          _ = theirs.swap_remove(numbered_file(number))
        }
        :fill_disk => set_disk_fault(:full, optional: true)
        :fail_syncs => set_disk_fault(:error_after(1), optional: true)
      }

      wait(200ms)
    }

    set_disk_fault(:ok)
    press(writer, "aLast\r1 in\r", "Exact    25.4 mm")
    leave(writer, exit)
    power_loss()
    expect file_names().any(name => not theirs.has(name) and saved_names(name) == "{rows} Last")
    expect theirs.all(name => read_file(name) == "theirs")
  })
}
