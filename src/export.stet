// Writes the table for a manual, with its columns aligned and its source values marked.
import unicode
import ./cells {
  cell_of, is_filled_out, is_indented, is_padded, is_table_of, item_of, joined, spaces,
}
import ./fitness { is_fit_to_publish, stops_an_export }
import ./measured_row { MeasuredRow }
import ./row { Row }
import ./sheet { Sheet }
import ./units { System }
import ./words { one_line }

// `mark` is the source mark as the format spells it.
pub table Format | mark: Str {
  plain_text     | source_mark
  markdown       | `\*`
}

pub fn Format.for_file(name: Str) -> Format? {
  (_, extension) = name.cut_last('.')
  match (try extension).lower_ascii() {
    "txt" => :plain_text
    "md" => :markdown
    else => none
  }
}

pub const source_mark = "*"
const legend = "Source value. The other figure in its row is derived from it."

pub data RowHasError { index: Size }

pub fn render(sheet: Sheet, format: Format) -> Text {
  // **No error is exported,** and nothing else stops an export.
  claim succeeds == sheet.rows.all(row => not stops_an_export(row))

  // **No vanished range is published,** nor a figure that's unsafe or doesn't agree with its
  // source.
  claim if succeeds { sheet.rows.all(row => is_fit_to_publish(row)) }

  // **Each row's cells are its source, marked, and its partner,** under their systems' titles.
  claim if succeeds {
    any lines: List<Text> {
      is_table_of(lines, sheet, format) and result == page(sheet.title, lines, format)
    }
  }

  if sheet.first_error() is some(index) { fail RowHasError { index } }
  page(sheet.title, table_lines(sheet, format), format)
}

fn page(title: Str, lines: [Text], format: Format) -> Text {
  claim result
    == title_line(title, format).bytes
      + "\n\n"
      + lines.join("\n")
      + "\n\n"
      + format.mark.bytes
      + " "
      + legend.bytes
      + "\n"

  "{title_line(title, format)}\n\n{lines.join("\n")}\n\n{format.mark} {legend}\n"
}

fn title_line(title: Str, format: Format) -> Text {
  match format {
    :plain_text => label(title, format)
    :markdown => "# {label(title, format)}"
  }
}

fn table_lines(sheet: Sheet, format: Format) -> List<Text> {
  claim is_table_of(result, sheet, format)

  [leading, trailing] = sheet.systems()
  names = column("Item", sheet.rows.map(row => item_cell(row, format)))
  first = value_column(sheet, leading, format)
  second = value_column(sheet, trailing, format)
  List.filled_by(names.size, line => {
    cells = join_cells([names[line], first[line], second[line]], format)
    if line >= 2 and is_set_apart(sheet, line - 2, format) { "\n" + cells } else { cells }
  })
}

// Plain text has no bold, so an empty line comes before a heading.
fn is_set_apart(sheet: Sheet, index: Size, format: Format) -> Bool {
  format is :plain_text and index > 0 and sheet.rows[index] is :heading(_)
}

fn item_cell(row: Row, format: Format) -> Text {
  claim result == item_of(row, format)

  match row {
    :measured(measured) => label(measured.entry.name, format)
    :heading(title) if format is :markdown => "**{trimmed_label(title, format)}**"
    :heading(title) => trimmed_label(title, format)
    :text(note) => label(note.name, format)
  }
}

fn join_cells(cells: List<Text>, format: Format) -> Text {
  claim result == joined(cells, format)

  match format {
    :plain_text => cells.join("  ").trim_end()
    :markdown => "| {cells.join(" | ")} |"
  }
}

fn value_column(sheet: Sheet, system: System, format: Format) -> List<Text> {
  claim result.size == sheet.rows.size + 2 and is_padded(result[0], system.title)
  claim every index, row in sheet.rows {
    is_padded(result[index + 2], cell_of(row, system, format))
  }

  column(system.title, align_numbers(sheet.rows.map(row => value_cell(row, system, format))))
}

type Cell { text: Text, has_figures: Bool }

fn value_cell(row: Row, system: System, format: Format) -> Cell {
  claim result.text == cell_of(row, system, format)

  match row {
    :measured(measured) => Cell { text: figures_cell(measured, system, format), has_figures: true }
    :heading(_) => Cell { text: "", has_figures: false }
    :text(note) => Cell { text: trimmed_label(note.text, format), has_figures: false }
  }
}

// No figure or unit has a character that Markdown needs escaped.
fn figures_cell(row: MeasuredRow, system: System, format: Format) -> Text {
  value = row.value_in(system) else panic("a row with no error has both of its figures")
  if row.is_source_in(system) { "{value} {format.mark}" } else { "{value}" }
}

// Indents each cell that has figures, so that the ones digits of their first numbers line up.
fn align_numbers(cells: [Cell]) -> List<Text> {
  claim result.size == cells.size
    and every index, cell in cells { is_indented(result[index], cell.text) }

  var widest = -1  // A bare fraction's, which is the least.
  for cell in cells {
    if cell.has_figures { widest = max(widest, whole_part_width(cell.text)) }
  }

  cells.map(
    cell => indent(
      cell.text,
      if cell.has_figures { widest - whole_part_width(cell.text) } else { 0 },
    )
  )
}

fn indent(cell: Str, count: Int) -> Text {
  claim is_indented(result, cell)

  blanks(count) + cell
}

fn blanks(count: Int) -> Text {
  claim result == spaces(count)

  "".pad_start(count)
}

const sign_or_digit = ascii_set("-0123456789")

// A bare 3/8 lines up with the 3/8 of 1 3/8, which is one column past the whole part. The sign of
// -3/8 goes in that column.
fn whole_part_width(cell: Str) -> Int {
  width = cell.skip(0, sign_or_digit)
  if cell.get(width) != '/' { return width }
  if cell.starts_with("-") { 0 } else { -1 }
}

// Returns a cell for each line, all of one width: the title, a rule, and then the rows.
fn column(title: Str, cells: [Text]) -> List<Text> {
  claim result.size == cells.size + 2 and is_filled_out(result[0], title)
  claim every index, cell in cells { is_filled_out(result[index + 2], cell) }

  var width = unicode.display_width(title)
  for cell in cells { width = max(width, unicode.display_width(cell)) }
  [fill_out(title, width), "-".repeat(width)] + cells.map(cell => fill_out(cell, width))
}

fn fill_out(cell: Str, width: Int) -> Text {
  claim is_filled_out(result, cell)

  cell + blanks(width - unicode.display_width(cell))
}

// The title or an item's name.
pub fn label(text: Str, format: Format) -> Text {
  match format {
    :plain_text => one_line(text)
    :markdown => escape_markdown(one_line(text))
  }
}

// A heading or a text. A hand-edited one may have spaces at its ends, and those would undo bold.
pub fn trimmed_label(text: Str, format: Format) -> Text { label(text, format).trim() }

fn escape_markdown(text: Str) -> Text {
  var escaped = ""
  for char in text.chars {
    if char is '\\' | '`' | '*' | '_' | '[' | ']' | '<' | '|' | '&' | '~' | '#' | '$' {
      escaped.push('\\')
    }

    escaped.push_char(char)
  }

  escaped
}
