// What the program refuses at its start, and the paths that it accepts.
import server/scenarios { main_host, read_file, run_command, start_command, wait, write_file }
import /src/main {
  file_names, launch, press, quit, saved_names, screen_of, with_empty_folder, with_pump,
}

with scenarios

test "a file that isn't a table is left alone" {
  with_empty_folder(() => {
    write_file("list.txt", "milk")
    refused = run_command("list.txt")
    expect refused.exit_code == 1 and refused.stderr.contains("isn't a valid table")
    expect read_file("list.txt") == "milk"
  })
}

test "a path that ends in . or .. is refused before the screen opens" {
  with_pump(() => {
    writer = start_command(
      each("sheets/.", "no/..", "no/./", "no/..//", ".", "pump.json/."),
      has_terminal: true,
    )
    expect writer.wait_for_exit(1m) == 1
    expect screen_of(writer).contains("dualspec: ") and screen_of(writer).contains("a folder")
    expect not writer.terminal_output().contains("source value") and file_names() == ["pump.json"]
  })
}

test "a table in a missing folder gets a recovery copy" {
  with_empty_folder(() => {
    writer = launch("sheets/t.json")
    press(writer, "aX\r5 mm\r", "0.20 in")
    expect quit(writer) == 1 and saved_names("t.recovered-1.json") == "X"
  })
}

test "any path is either refused at the start, or the work that's done under it ends up in a file" {
  with_pump(() => {
    write_file("parts/list", "")
    folder = each("", "./", "no/", "no/more/", "no/../", "parts/", "parts/no/", "pump.json/")
    path = folder + each("t.json", ".", "..", "...", ".json") + each("", "/", "//")
    writer = start_command(path, has_terminal: true)
    wait(1s)
    if not writer.terminal_output().contains("source value") {
      expect writer.exit_code() == 1 and screen_of(writer).contains("dualspec: ")
      return
    }

    press(writer, "aX\r5 mm\r", "0.20 in")
    expect quit(writer) is some(0 | 1)
    expect main_host().edit_disk(disk => disk.files.any((_, bytes) => bytes.contains(`"5 mm"`)))
  })
}

test "it says so if there's no terminal" {
  with_pump(() => {
    refused = run_command("pump.json")
    expect refused.exit_code == 1 and refused.stderr.contains("can't use the terminal")
  })
}
