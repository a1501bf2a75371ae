// The table is saved as it changes, and opens as it was left.
import server/scenarios { power_loss, read_file, set_disk_fault, wait, write_file }
import /src/main { launch, press, pump, quit, saved_names, screen_of, with_empty_folder, with_pump }

with scenarios

test "a new table is saved once it has changed, and opens again" {
  with_empty_folder(() => {
    expect quit(launch("new.json")) == 0 and read_file("new.json") is none

    writer = launch("new.json")
    press(writer, "aMass\r2.0 kg max\r", "4.4 lb max")
    expect quit(writer) == 0
    press(launch("new.json"), "", "4.4 lb max")
  })
}

test "both of a row's precisions outlast quitting" {
  with_empty_folder(() => {
    first = launch("new.json")
    press(first, "aWidth\r100 mm\r-", "3.9 in")
    press(first, "f", "3 15/16 in")
    expect quit(first) == 0

    second = launch("new.json")
    press(second, "", "3 15/16 in")
    press(second, "f", "3.9 in")
  })
}

test "a row that was saved with one precision opens with it, and comes back to it" {
  with_empty_folder(() => {
    write_file(
      "pump.json",
      `{"title": "Pump", "leading": "metric", "rows": [`
        + `{"name": "Height", "source": "412 mm max", "unit": "in", "step": "1/8"}]}`,
    )
    writer = launch("pump.json")
    press(writer, "", "16 1/8 in max")
    press(writer, "f", "16.22 in max")
    press(writer, "f", "16 1/8 in max")
  })
}

test "a change and its undo are each saved without quitting, and outlast a power cut" {
  with_pump(() => {
    writer = launch("pump.json")
    press(writer, "aMass\r2 kg\raLoad\r9 N\r", "lbf")
    wait(1s)
    expect saved_names("pump.json") == "Bore Mass Load"

    writer.type_text("z")
    wait(1s)
    power_loss()
    expect saved_names("pump.json") == "Bore Mass"
  })
}

test "a kill, a power cut or a failing disk during a save leaves the old table or the new one" {
  with_pump(() => {
    writer = launch("pump.json")
    simulate(() => {
      writer.type_text("aMass\r2 kg\rq")
      _ = writer.wait_for_exit(1m)
    })

    has_saved = writer.wait_for_exit(1m) == 0
    power_loss()
    names = saved_names("pump.json")
    expect names == "Bore Mass" or (names == "Bore" and not has_saved)
  })
}

test "the last change is saved at Ctrl-C" {
  with_pump(() => {
    writer = launch("pump.json")
    writer.type_text("aMass\r2 kg\r\x03")
    expect writer.wait_for_exit(1m) == 130 and saved_names("pump.json") == "Bore Mass"
  })
}

test "the last change is saved at SIGTERM" {
  with_pump(() => {
    writer = launch("pump.json")
    press(writer, "aMass\r2 kg\r", "4 lb")
    writer.signal(:term)
    _ = writer.wait_for_exit(1m)
    expect saved_names("pump.json") == "Bore Mass"
  })
}

test "a save that fails is shown, and is tried again" {
  with_pump(() => {
    writer = launch("pump.json")
    set_disk_fault(:full)
    press(writer, "aMass\r2 kg\r", "Not saved")
    expect saved_names("pump.json") == "Bore"

    set_disk_fault(:ok)
    wait(1s)
    expect saved_names("pump.json") == "Bore Mass" and not screen_of(writer).contains("Not saved")
  })
}

test "a save that fails after it has replaced the file is tried again" {
  with_pump(() => {
    writer = launch("pump.json")
    set_disk_fault(:error_after(1))  // The new file is synced and renamed, but not its folder.
    press(writer, "aMass\r2 kg\r", "Not saved")
    expect saved_names("pump.json") == "Bore Mass"

    // These tries fail sooner, so the file holds neither the last save nor the last try.
    press(writer, "aLoad\r9 N\r", "lbf")
    wait(1s)
    set_disk_fault(:ok)
    wait(1s)
    expect saved_names("pump.json") == "Bore Mass Load"
    expect not screen_of(writer).contains("Not saved") and quit(writer) == 0
  })
}

test "however a save fails, later work is saved once the disk works again" {
  with_pump(() => {
    (file, expected) = each(("pump.json", "Bore Mass Load"), ("new.json", "Mass Load"))
    writer = launch(file)
    simulate(except: [:crash, :power_loss], () => {  // These would end the session.
      writer.type_text("aMass\r2 kg\r")
      wait(1s)
    })

    // The simulator may still have the program paused in its save, so the keys are typed ahead.
    writer.type_text("aLoad\r9 N\r")
    expect quit(writer) == 0
    power_loss()
    expect saved_names(file) == expected
  })
}

test "a save that's tried again doesn't overwrite someone else's change" {
  with_pump(() => {
    writer = launch("pump.json")
    set_disk_fault(each(:full, :error_after(0), :error_after(1)))
    press(writer, "aMass\r2 kg\r", "Not saved")
    set_disk_fault(:ok)
    write_file("pump.json", pump.replace("Bore", "Shaft"))
    wait(1s)
    expect quit(writer) == 1 and saved_names("pump.json") == "Shaft"
  })
}
