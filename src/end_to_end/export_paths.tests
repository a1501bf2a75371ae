// Which file an export writes, and those that it spares.
import file_details
import system
import server/scenarios {
  HostProcess, main_host, read_file, remove_file, set_disk_fault, wait, write_file,
}
import /src/main {
  file_has, file_names, launch, press, pump, quit, saved_names, screen_of, with_empty_folder,
  with_pump,
}
import /src/typing { clear_field }

with scenarios

fn link(at: Str, target: Str) {
  main_host()
    .run_function(() => file_details.make_symlink(system.any_path(target), system.any_path(at)))
}

// How a table's path can lead to specifications.txt.
table Route   | path: Str {
  plain       | "specifications.txt"
  other_case  | "Specifications.TXT"
  one_link    | "t.json"
  two_links   | "u.json"
  from_folder | "parts/t.json"
  absolute    | "v.json"
}

fn launch_by(route: Route) -> HostProcess {
  main_host().edit_disk(disk => { disk.ignores_case = route is :other_case })
  write_file("parts/list", "")
  link("t.json", "specifications.txt")
  link("u.json", "t.json")
  link("parts/t.json", "../specifications.txt")
  link("v.json", "/here/specifications.txt")
  launch(route.path)
}

test "an export replaces a file only after y, and never the table's own" {
  with_empty_folder(() => {
    write_file("specifications.txt", "old")
    write_file("table.txt", pump)
    writer = launch("table.txt")
    press(writer, "x\r\r", "Replace specifications.txt?")
    press(writer, "n", "Export to")
    expect read_file("specifications.txt") == "old"

    press(writer, "\ry", "Exported")
    press(writer, "x{clear_field}table.txt\r", "the table's own file")
    expect file_has("specifications.txt", "Bore") and read_file("table.txt") == pump
  })
}

test "an export's name may be in capitals, and is offered again after Esc declines to replace it" {
  with_empty_folder(() => {
    writer = launch("new.json")
    press(writer, "aPin\r5 mm\rx{clear_field}PUMP.MD\r", "Exported to PUMP.MD.")
    expect read_file("PUMP.MD") is some(page) and page.starts_with("# Specifications\n")

    press(writer, "x\r", "Replace PUMP.MD?")
    press(writer, "\x1b", "File      PUMP.MD")
    expect screen_of(writer).contains("Export to the working folder")
  })
}

test "an export can't take the name of a table that hasn't been saved yet" {
  with_empty_folder(() => {
    writer = launch(each("specifications.txt", "./specifications.txt"))
    press(writer, "x\r", "the table's own file")
    expect saved_names("specifications.txt") == ""
  })
}

test "an export can't take the name that a new table's link leads to" {
  with_empty_folder(() => {
    link("t.json", "specifications.txt")
    writer = launch("t.json")
    press(writer, "x\r", "the table's own file")
    writer.type_text("\x1b")
    wait(100ms)
    press(writer, "aMass\r2 kg\r", "4.4 lb")
    expect quit(writer) == 0
    press(launch("t.json"), "", "4.4 lb")
  })
}

test "however a new table's path leads to a name, that export alone is refused" {
  with_empty_folder(() => {
    route = each(Route.all)
    writer = launch_by(route)
    press(writer, "x\r", "the table's own file")
    press(writer, "{clear_field}other.txt\r", "Exported")
    press(writer, "aMass\r2 kg\r", "4.4 lb")
    expect quit(writer) == 0
    press(launch(route.path), "", "4.4 lb")
  })
}

test "an export can't take the place of a table whose file has been removed" {
  with_empty_folder(() => {
    write_file("specifications.txt", pump)
    writer = launch_by(each(:plain, :one_link, :from_folder, :absolute))
    remove_file("specifications.txt")
    press(writer, "x\r", "the table's own file")
    expect read_file("specifications.txt") is none
  })
}

test "a new table that can't have a file can still be exported" {
  with_empty_folder(() => {
    link("t.json", "gone/t.json")
    writer = launch(each("t.json", "gone/t.json"))
    press(writer, "x\r", "Exported")
    expect quit(writer) == 0 and file_names().is_empty()
  })
}

test "an export that can't be written says so" {
  with_pump(() => {
    writer = launch("pump.json")
    set_disk_fault(:full)
    press(writer, "x\r", "full")
    expect not screen_of(writer).contains("Exported")
  })
}
