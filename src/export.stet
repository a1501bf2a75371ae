// Writes the table for a manual, with its columns aligned and its source values marked.
import unicode
import ./row { Row }
import ./sheet { Sheet }
import ./units { System }

pub type Format = plain_text | markdown

pub fn Format.for_file(name: Str) -> Format? {
  (_, extension) = name.cut_last('.')
  match (try extension).lower_ascii() {
    "txt" => :plain_text
    "md" => :markdown
    else => none
  }
}

pub const source_mark = "*"
const legend = "{source_mark} Source value. The other figure in its row is derived from it."

pub data RowHasError { index: Size }

pub fn render(sheet: Sheet, format: Format) -> Text {
  // **No error is exported,** and nothing else stops an export.
  claim succeeds == sheet.rows.all(row => not row.has_error())

  if sheet.first_error() is some(index) { fail RowHasError { index } }
  paragraphs = match format {
    :plain_text => [one_line(sheet.title), plain_table(sheet), legend]
    :markdown => [
      "# {escape_markdown(one_line(sheet.title))}",
      markdown_table(sheet),
      escape_markdown(legend),
    ]
  }

  paragraphs.join("\n\n") + "\n"
}

fn plain_table(sheet: Sheet) -> Text {
  lay_out(columns_of(sheet)).map(cells => Text(cells.join("  ").trim_end())).join("\n")
}

fn markdown_table(sheet: Sheet) -> Text {
  escaped = columns_of(sheet)
    .map(column => Column { ..column, cells: column.cells.map(cell => escape_markdown(cell)) })
  lay_out(escaped).map(cells => "| {cells.join(" | ")} |").join("\n")
}

type Column { heading: Text, cells: List<Text> }

fn columns_of(sheet: Sheet) -> List<Column> {
  var columns: List<Column> = [
    Column { heading: "Item", cells: sheet.rows.map(row => one_line(row.entry.name)) },
  ]
  for system in sheet.systems() {
    cells = align_numbers(sheet.rows.map(row => value_cell(row, system)))
    columns.push(Column { heading: system.title, cells })
  }

  columns
}

fn value_cell(row: Row, system: System) -> Text {
  value = row.measurement_in(system) else panic("a row with no error has both of its figures")
  if row.is_source_in(system) { "{value} {source_mark}" } else { "{value}" }
}

// Indents each cell so that the ones digits of their first numbers line up.
fn align_numbers(cells: [Text]) -> List<Text> {
  widest = cells.map(cell => whole_part_width(cell)).max() else return []
  cells.map(cell => " ".repeat(widest - whole_part_width(cell)) + cell)
}

const sign_or_digit = ascii_set("-0123456789")

// A bare 3/8 lines up with the 3/8 of 1 3/8, which is one column past the whole part.
fn whole_part_width(cell: Str) -> Int {
  width = cell.skip(0, sign_or_digit)
  if cell.get(width) == '/' { -1 } else { width }
}

// Returns the padded cells of each line: the headings, a rule, and then the rows.
fn lay_out(columns: [Column]) -> List<List<Text>> {
  padded = columns.map(column => column.padded_lines())
  List.filled_by(padded[0].size, line => padded.map(lines => lines[line]))
}

fn Column.padded_lines(self) -> List<Text> {
  var width = unicode.display_width(@heading)
  for cell in @cells { width = max(width, unicode.display_width(cell)) }
  lines = [@heading, "-".repeat(width)] + @cells
  lines.map(line => unicode.pad_end(line, width))
}

// A name in a file that was edited by hand may hold line breaks or terminal codes.
fn one_line(text: Str) -> Text {
  var line = ""
  for char in text.chars {
    line.push_char(if char.is_space() or char.is_unsafe_to_print() { ' ' } else { char })
  }

  line
}

fn escape_markdown(text: Str) -> Text {
  var escaped = ""
  for char in text.chars {
    if char is '\\' | '`' | '*' | '_' | '[' | ']' | '<' | '|' | '&' | '~' | '#' | '$' {
      escaped.push('\\')
    }

    escaped.push_char(char)
  }

  escaped
}
