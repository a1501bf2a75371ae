import ./parse { parse_value }
import ./measured_row { Entry }
import ./samples { Dimensions, Sample, row_of }
import ./units { Unit }
import ./words { Heading, TextRow }

fn entry(name: Str, source: Str) -> Entry { Entry(name, parse_value(source)) }

fn sheet_of(entries: [Entry]) -> Sheet {
  Sheet { title: "Pump", rows: entries.map(one => row_of(one)) }
}

test "plain text lines up its columns and its numbers" {
  pump = sheet_of([
    entry("Height", "1200 mm max"),
    entry("Bore", "25 ±0.1 mm"),
    entry("Outlet", "3/8 in"),
    entry("Inlet", "1 3/8 in"),
    entry("温度", "-10 to 40 C"),
  ])
  expect render(pump, :plain_text) == """
    Pump

    Item    Metric           Inch-based
    ------  ---------------  ------------------
    Height  1200 mm max *    47.24 in max
    Bore      25 ±0.1 mm *    0.981 to 0.988 in
    Outlet     9.5 mm           3/8 in *
    Inlet     34.9 mm         1 3/8 in *
    温度     -10 to 40 °C *  14 to 104 °F

    * Source value. The other figure in its row is derived from it.

    """
}

test "a negative fraction lines up with the others" {
  expect align_numbers(["-1 3/8 in", "3/8 in", "-3/8 in"].map(text => Cell {
    text,
    has_figures: true,
  })) == ["-1 3/8 in", "   3/8 in", "  -3/8 in"]
}

test "any two numbers line up, in either format" (a: Sample, b: Sample, format: Format) {
  // The sizes are kept small, so that many are bare fractions.
  sources = [a, b].map(one => Sample { ..one, steps: one.steps % 200, unit: :meter }.value())
  lines = render(sheet_of(sources.map(source => Entry("Part", source))), format).lines()
  expect end_of_whole_part(lines[4]) == end_of_whole_part(lines[5])
}

// For a bare fraction, this is where a whole part and its space would go.
fn end_of_whole_part(line: Str) -> Int {
  digit = ascii_set("0123456789")
  start = line.find_in(digit) else panic("a row has a number")
  end = line.skip(start, digit)
  if line[end] == '/' { start - 1 } else { end }
}

test "Markdown escapes names, prints overrides and follows the order of the columns" {
  gap = Entry { ..entry("Gap\nA|B", "25 mm"), override: parse_value("1 in") }
  expect render(Sheet { ..sheet_of([gap]), leading: :inch_based }, :markdown) == """
    # Pump

    | Item     | Inch-based | Metric   |
    | -------- | ---------- | -------- |
    | Gap A\\|B | 1 in       | 25 mm \\* |

    \\* Source value. The other figure in its row is derived from it.

    """
}

test "an error stops the export, but a warning doesn't" {
  false_precision = entry("Width", "100 mm").adjusted(:finer)
  vanished = entry("Bore", "25 ±0.1 mm").adjusted(:coarser)
  stale = Entry { ..entry("Gap", "30 mm"), override: parse_value("1 in") }
  expect render(sheet_of([false_precision]), :plain_text).contains("3.937 in")
  expect render(sheet_of([false_precision, vanished]), :markdown) fails RowHasError { index: 1 }
  expect render(sheet_of([stale, vanished]), :plain_text) fails RowHasError { index: 0 }
}

test "each row has one mark, which is on its source" (samples: List<Sample>, leading: System) {
  entries = samples.map(sample => Entry("Part", sample.value()))
  text = render(Sheet { ..sheet_of(entries), leading }, :plain_text)
  lines = text.lines().filter(line => line.starts_with("Part"))
  expect lines.size == entries.size
  for index, line in lines {
    expect line.count("*") == 1 and line.contains(" {entries[index].source} *")
  }
}

test "no value needs escaping in Markdown" (sample: Sample, dimensions: Dimensions) {
  expect escape_markdown("{dimensions.value()}") == "{dimensions.value()}"
  for unit in Unit.all {
    printed = "{Sample { ..sample, unit }.value()}"
    expect escape_markdown(printed) == printed
  }
}

test "no name or title can add a line or a cell" (title: Text, names: List<Text>) {
  awkward = names + ["a\r\nb", "a|b", `a\|b`, `a\`]
  sheet = Sheet { ..sheet_of(awkward.map(name => entry(name, "1 in"))), title: title + "\n" }
  for format in Format.all { expect render(sheet, format).count("\n") == awkward.size + 6 }
  for line in render(sheet, :markdown).lines()[2..awkward.size + 4] {
    expect line.replace(`\\`, "").replace(`\|`, "").count("|") == 4
  }
}

fn heading_row(title: Str) -> Frozen<Row> { Frozen.of(Row.heading(title)) }

test "a heading follows an empty line in plain text unless it's first, and is bold in Markdown" {
  rows = [heading_row("A"), heading_row(" B*\n"), row_of(entry("Bore", "3/8 in"))]
  expect render(Sheet { rows }, :plain_text).lines()[4..8]
    == ["A", "", "B*", "Bore  9.5 mm  3/8 in *"]
  expect render(Sheet { rows }, :markdown).lines()[4..7] == [
    `| **A**   |        |            |`,
    `| **B\*** |        |            |`,
    `| Bore    | 9.5 mm | 3/8 in \*  |`,
  ]
}

fn text_row(name: Str, text: Str) -> Frozen<Row> { Frozen.of(Row.text(TextRow(name, text))) }

test "a text is escaped and kept to one line, and starts at its column's left edge" {
  rows = [text_row("Pins", "A|B"), text_row("Wire", "\t3\nm"), row_of(entry("Run", "120 mm"))]
  expect render(Sheet { rows }, :markdown).lines()[4..7] == [
    `| Pins | A\|B      | A\|B       |`,
    `| Wire | 3 m       | 3 m        |`,
    `| Run  | 120 mm \* | 4.72 in    |`,
  ]
}

// The two value cells of each row named Part, with any indent.
fn part_cells(rows: List<Frozen<Row>>) -> List<List<Text>> {
  render(Sheet { rows }, :markdown)
    .lines()
    .filter(line => line.starts_with("| Part "))
    .map(line => line.split('|').list()[2..4].map(cell => "{cell.trim_end()}"))
}

test "no heading or text changes another row's cells, or adds a line or a cell" (
  samples: List<Sample>,
  texts: List<Text>,
) {
  // The sizes are kept small, so that many are bare fractions.
  parts = samples.map(one => row_of(Entry("Part", Sample { ..one, steps: one.steps % 20 }.value())))
  var rows = parts
  for index, text in texts + ["123456789012 V", "1/2", "a\r\nb", "a|b", `a\`] {
    at = index % (rows.size + 1)
    if Heading.of(text) is some(title) { rows.insert(at, heading_row(title)) }
    rows.insert(at, text_row("Note", text) catch _ { continue })
  }

  expect part_cells(rows) == part_cells(parts)

  lines = render(Sheet { rows }, :markdown).lines()
  expect lines.size == rows.size + 6
  for line in lines[2..rows.size + 4] {
    expect line.replace(`\\`, "").replace(`\|`, "").count("|") == 4
  }
}
