// What's exported, and which flags stop an export.
import server/scenarios { read_file, wait, write_file }
import /src/main { file_has, launch, press, quit, screen_of, with_empty_folder, with_pump }
import /src/typing { clear_field, data_sheet_keys }

with scenarios

const shaft_and_bore = """
  Item   Metric         Inch-based
  -----  -------------  -------------------
  Shaft  20 ±0.25 mm *  0.7874 ±0.0098 in
  Bore   20 ±0.25 mm *  0.7776 to 0.7972 in

  """

// The keys that add a row with each flag.
table Flawed      | keys: Str                          | label: Str        | is_exported: Bool {
  unsafe_override | "aLast\r25 mm max\ro1 in max\r"    | "unsafe override" | false
  stale_override  | "aLast\r25 mm max\ro0.90 in max\r" | "stale override"  | false
  unlike_source   | "aLast\r25 mm max\ro0.98 in min\r" | "unlike source"   | false
  needs_precision | "aLast\r25 ±0.1 mm\r--"            | "needs precision" | false
  false_precision | "aLast\r25 mm max\r+"              | "false precision" | true
  too_coarse      | "aLast\r30 mm\r--"                 | "too coarse"      | true
  rough_override  | "aLast\r100 mm\ro4 in\r"           | "rough override"  | true
  unconverted     | "wLast\r1.5 kW\r"                  | "unconverted"     | true
}

const plain_data_sheet = """
  Specifications

  Item        Metric                  Inch-based
  ----------  ----------------------  -------------------------
  Size
  Case        120 × 80 × 40 mm max *  4.72 × 3.14 × 1.57 in max
  Mass          2 kg *                4.4 lb

  Electrical
  Supply      230 V, 50 Hz            230 V, 50 Hz

  * Source value. The other figure in its row is derived from it.

  """

const markdown_data_sheet = """
  # Specifications

  | Item           | Metric                  | Inch-based                |
  | -------------- | ----------------------- | ------------------------- |
  | **Size**       |                         |                           |
  | Case           | 120 × 80 × 40 mm max \\* | 4.72 × 3.14 × 1.57 in max |
  | Mass           |   2 kg \\*               | 4.4 lb                    |
  | **Electrical** |                         |                           |
  | Supply         | 230 V, 50 Hz            | 230 V, 50 Hz              |

  \\* Source value. The other figure in its row is derived from it.

  """

test "an export's name chooses its format" {
  with_pump(() => {
    writer = launch("pump.json")
    press(writer, "x\r", "Exported to specifications.txt.")
    press(writer, "x{clear_field}pump.md\r", "Exported to pump.md.")
    press(writer, "x{clear_field}pump.csv\r", "End the name with")
    press(writer, "{clear_field}../pump.md\r", "no folder")
    expect file_has("specifications.txt", "Bore  25 ±0.1 mm *  0.981 to 0.988 in\n")
    expect file_has("pump.md", `| Bore | 25 ±0.1 mm \* | 0.981 to 0.988 in |`)
  })
}

test "a look at fractions doesn't change the next export" {
  with_empty_folder(() => {
    writer = launch("new.json")
    press(writer, "aHeight\r412 mm max\r-", "16.2 in max")
    press(writer, "f", "16 7/32 in max")
    press(writer, "fx\r", "Exported")
    expect file_has("specifications.txt", "Height  412 mm max *  16.2 in max\n")
  })
}

test "a row's choice of ± is its own, is in both exports, and outlasts quitting" {
  with_empty_folder(() => {
    first = launch("new.json")
    press(first, "aShaft\r20 ±0.25 mm\raBore\r20 ±0.25 mm\r\x1b[Apx\r", "Exported")
    expect quit(first) == 0 and file_has("specifications.txt", shaft_and_bore)

    second = launch("new.json")
    press(second, "x{clear_field}again.txt\r", "Exported to again.txt")
    press(second, "x{clear_field}again.md\r", "Exported to again.md")
    expect read_file("again.txt") == read_file("specifications.txt")
    expect file_has("again.md", `| Shaft | 20 ±0.25 mm \* | 0.7874 ±0.0098 in   |`)
  })
}

test "a ± that has vanished isn't exported, and p gives the limits back after quitting" {
  with_empty_folder(() => {
    first = launch("new.json")
    press(first, "aPin\r25.5 ±0.2 mm\r-", "1.00 to 1.01 in")
    press(first, "px", "Nothing can be exported")
    expect not screen_of(first).contains("1.00 ±") and quit(first) == 0

    second = launch("new.json")
    press(second, "", "needs precision")
    press(second, "px\r", "Exported")
    expect file_has("specifications.txt", "Pin   25.5 ±0.2 mm *  1.00 to 1.01 in\n")
  })
}

test "an error stops the export, and its row is selected" {
  with_pump(() => {
    writer = launch("pump.json")
    press(writer, "-aMass\r2 kg\rx", "Nothing can be exported")
    expect screen_of(writer).contains("needs more precision")
    expect read_file("specifications.txt") is none
  })
}

test "each error stops an export, and no warning does, in the first row, the last or between" {
  with_empty_folder(() => {
    (writer, row) = (launch("new.json"), each(Flawed.all))
    press(writer, "hSize\raFirst\r5 mm\r" + row.keys + "[".repeat(each(0..3)), row.label)
    press(
      writer,
      each("", "\x1b[H") + "x",
      if row.is_exported { "Export to" } else { "Nothing can be exported" },
    )
    writer.type_text("\r")
    wait(1s)
    expect file_has("specifications.txt", "Last") == row.is_exported
    expect (read_file("specifications.txt") is not none) == row.is_exported
  })
}

test "a revised size makes its override stale, and stops the export" {
  with_empty_folder(() => {
    writer = launch("new.json")
    press(writer, "aStroke\r100 +10/-0 mm\ro3.94 +0.39/-0 in\r", "override agrees")
    press(writer, "e{clear_field}110 +0/-10 mm\r", "stale override")
    press(writer, "x", "Nothing can be exported")
  })
}

test "a revised dimension makes its override stale, and stops the export until it's undone" {
  with_empty_folder(() => {
    writer = launch("new.json")
    press(writer, "aCase\r120 x 80 x 40 mm max\ro4.7 x 3.14 x 1.57\r", "override agrees")
    expect screen_of(writer).contains("4.7 × 3.14 × 1.57 in max")
    press(writer, "e{clear_field}120 × 80 × 45 mm max\r", "stale override")
    press(writer, "x", "Nothing can be exported")
    press(writer, "zx\r", "Exported")
    expect file_has(
      "specifications.txt",
      "Case  120 × 80 × 40 mm max *  4.7 × 3.14 × 1.57 in max\n",
    )
  })
}

test "an unconverted text is a warning that n finds, and is exported with no mark" {
  with_pump(() => {
    writer = launch("pump.json")
    press(writer, "wMotor\r1.5 kW\raMass\r2 kg\r", "Source   2 kg")
    expect screen_of(writer).contains("1 warning") and screen_of(writer).contains("unconverted")
    press(writer, "n", "Text     1.5 kW")
    press(writer, "x\r", "Exported")
    expect file_has("specifications.txt", "Motor  1.5 kW        1.5 kW\n")
  })
}

test "a whole data sheet is exported in both formats, and the same after it's reopened" {
  with_empty_folder(() => {
    first = launch("new.json")
    press(first, data_sheet_keys + "x\r", "Exported")
    expect quit(first) == 0 and read_file("specifications.txt") == plain_data_sheet

    second = launch("new.json")
    press(second, "x{clear_field}again.txt\r", "Exported to again.txt")
    press(second, "x{clear_field}again.md\r", "Exported to again.md")
    expect read_file("again.txt") == plain_data_sheet
    expect read_file("again.md") == markdown_data_sheet
  })
}

test "a whole data sheet that can't be saved is exported the same from its recovery copy" {
  with_empty_folder(() => {
    writer = launch("new.json")
    write_file("new.json", "theirs")
    press(writer, data_sheet_keys, "new.recovered-1.json")
    expect quit(writer) == 1
    press(launch("new.recovered-1.json"), "x\r", "Exported")
    expect read_file("specifications.txt") == plain_data_sheet
  })
}
