// No Alt key closes a dialog, changes the table or quits.
import server/scenarios { HostProcess, read_file, wait, write_file }
import /src/main { launch, press, pump, screen_of, with_empty_folder, with_pump }

with scenarios

// The keys that open each dialog, and fill it in so that it would be accepted.
table Prompt | keys: Str        | title: Str {
  add        | "aMass\r2 kg"    | "Add a row"
  revise     | "e\x152 kg"      | "Edit the row"
  override   | "o1 in"          | "Override the partner"
  heading    | "hSize"          | "Add a heading"
  text       | "wClass\rIP54"   | "Add a text row"
  rename     | "t P-2"          | "Name the table"
  export     | "x\x15new.txt"   | "Export to the"
  confirm    | "x\x15old.txt\r" | "Replace old.txt?"
}

// Each ASCII key but Esc, some others, and the arrows, Delete and F1, as a terminal sends them.
fn all_keys() -> List<Text> {
  var keys: List<Text> = ["\r", "é", "\x1b[A", "\x1b[B", "\x1b[C", "\x1b[D", "\x1b[3~", "\x1bOP"]
  for byte in 0..128 {
    if byte != 0x1b and byte != '\r' { keys.push("{Char(u8(byte))}") }
  }

  keys
}

// Some terminals have a sequence for a key with Alt, and most put Esc before it.
fn alt_keys() -> List<Text> {
  ["\x1b[27;3;13~", "\x1b[27;3u", "\x1b[100;3u", "\x1b[1;3D"] + all_keys().map(key => "\x1b{key}")
}

// Presses each key in turn. None may end the program, take `shown` off the screen or write a file.
fn expect_no_effect(writer: HostProcess, keys: [Text], shown: Str) {
  for key in keys {
    writer.type_text(key)
    wait(100ms)
    expect (key, writer.exit_code(), screen_of(writer).contains(shown)) == (key, none, true)
  }

  wait(1s)
  expect read_file("pump.json") == pump
  expect read_file("old.txt") == "old" and read_file("new.txt") is none
}

test "Esc and a key together are an Alt key, and half a second apart they're two keys" {
  with_empty_folder(() => {
    writer = launch("new.json")
    press(writer, "aX\r25 mm\r+", "0.984 in")
    press(writer, "aShaft", "Shaft")
    writer.type_text("\x1bd")
    wait(1s)
    expect screen_of(writer).contains("Item      Shaft")

    for key in ["b", "f", "z", "q", "\x7f"] {
      writer.type_text("\x1b{key}")
      wait(1s)
      expect screen_of(writer).contains("Add a row")
    }

    for keys in ["\x1b", "\x1bd"] {
      writer.type_text(keys)
      wait(1s)
      expect screen_of(writer).contains("0.984 in") and not screen_of(writer).contains("Add a row")
    }

    writer.type_text("a\x1b")
    wait(each(100ms, 500ms))
    press(writer, "d", "The table is empty")
  })
}

test "no Alt key changes the table, opens a dialog or quits" {
  with_pump(() => {
    write_file("old.txt", "old")
    writer = launch("pump.json")
    before = screen_of(writer)
    expect_no_effect(writer, alt_keys(), before)
  })
}

test "in any dialog, no Alt key or other typing closes it, changes the table or quits" {
  with_pump(() => {
    write_file("old.txt", "old")
    (writer, prompt) = (launch("pump.json"), each(Prompt.all))
    press(writer, prompt.keys, prompt.title)

    // These are Ctrl-C and Ctrl-Z, and the keys that answer the dialog.
    answers = if prompt is :confirm { "\x03\x1ayn" } else { "\x03\x1a\r" }
    typing = all_keys().filter(key => not answers.contains(key))
    expect_no_effect(writer, alt_keys() + typing, prompt.title)
  })
}
