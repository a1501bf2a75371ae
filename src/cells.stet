// What an export has to show for each row. Only claims use this.
import ./export { Format, label, trimmed_label }
import ./fitness { partner_of, stops_an_export }
import ./reader
import ./measured_row { MeasuredRow }
import ./row { Row }
import ./sheet { Sheet }
import ./units { System }

pub spec fn item_of(row: Row, format: Format) -> [u8] {
  opaque

  match row {
    :measured(measured) => label(measured.entry.name, format)
    :text(note) => label(note.name, format)
    :heading(title) => {
      stars = if format is :markdown { "**".bytes } else { "".bytes }
      stars + trimmed_label(title, format).bytes + stars
    }
  }
}

// **A row's cells depend on that row alone,** so no other row can change its figures or its mark.
pub spec fn cell_of(row: Row, system: System, format: Format) -> [u8] {
  opaque

  match row {
    :measured(measured) => figures_of(measured, system, format)
    :heading(_) => ""
    :text(note) => trimmed_label(note.text, format)
  }
}

// The source has the mark, and its partner has none.
spec fn figures_of(row: MeasuredRow, system: System, format: Format) -> [u8] {
  source = row.entry.source
  if source.unit().system != system { return partner_of(row).printed() }
  match format {
    :plain_text => source.printed() + " *"
    :markdown => source.printed() + ` \*`
  }
}

// **An exported partner is in its own system's column, and has no mark.**
pub proof fn exported_partner_is_unmarked(row: MeasuredRow) {
  require not stops_an_export(:measured(row))

  claim partner_of(row).unit().system == row.entry.source.unit().system.other()
  claim not partner_of(row).printed().contains("*") by { reader.value_is_tidy(partner_of(row)) }
}

// After the columns' titles and a rule, there's one line for each row, in order. In plain text, a
// heading's begins with an empty one, unless it's the first row.
pub spec fn is_table_of(lines: [Text], sheet: Sheet, format: Format) -> Bool {
  (first, second) = (sheet.leading, sheet.leading.other())
  lines.size == sheet.rows.size + 2
    and is_line_of(lines[0], false, "Item", first.title, second.title, format)
    and every index, row in sheet.rows {
      is_line_of(
        lines[index + 2],
        format is :plain_text and index > 0 and row is :heading(_),
        item_of(row, format),
        cell_of(row, first, format),
        cell_of(row, second, format),
        format,
      )
    }
}

spec fn is_line_of(
  line: [u8],
  has_gap: Bool,
  name: [u8],
  first: [u8],
  second: [u8],
  format: Format,
) -> Bool {
  any cells: List<Text> {
    cells.size == 3
      and line == (if has_gap { "\n" + joined(cells, format) } else { joined(cells, format) })
      and is_padded(cells[0], name)
      and is_padded(cells[1], first)
      and is_padded(cells[2], second)
  }
}

const blank = ascii_set(" \t\n\r\x0c")

pub spec fn joined(cells: [Text], format: Format) -> [u8] {
  opaque

  match format {
    :plain_text => cells.join("  ").trim_end_chars(blank)
    :markdown => "| " + cells.join(" | ") + " |"
  }
}

// Whether the cell has these contents, and nothing around them but spaces.
pub spec fn is_padded(cell: [u8], contents: [u8]) -> Bool {
  opaque

  any indent in 0..=cell.size {
    cell == spaces(indent) + contents + spaces(cell.size - indent - contents.size)
  }
}

pub spec fn spaces(count: Int) -> [u8] { repeated_byte(' ', count) }

pub spec fn is_indented(cell: [u8], contents: [u8]) -> Bool {
  opaque

  cell == spaces(cell.size - contents.size) + contents
}

pub spec fn is_filled_out(cell: [u8], contents: [u8]) -> Bool {
  opaque

  claim if result { is_padded(cell, contents) } by {
    prove cell == spaces(0) + contents + spaces(cell.size - contents.size)
  }

  cell == contents + spaces(cell.size - contents.size)
}

proof fn padding_on_both_sides(cell: [u8], indented: [u8], contents: [u8]) {
  about is_filled_out(cell, indented), is_indented(indented, contents)
  claim if is_filled_out(cell, indented) and is_indented(indented, contents) {
    is_padded(cell, contents)
  }
}
