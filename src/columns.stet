// Shares the screen's width among the table's four columns: Item, the two values and Check. The
// text of a value cell is made here too, since that's what gets measured.
import unicode
import ./export { source_mark }
import ./measured_row { MeasuredRow }
import ./row { Row }
import ./units { System }

// A width for each of the two value columns.
pub data ValueWidths { first: Int = 0, second: Int = 0 }

// This holds the longest verdicts, such as "false precision", so that no flag is cut short.
const check_width = 15

const min_item_width = 1
pub const column_gap = 1

// There's a gap between each two columns. The list's scrollbar keeps its place even while every row
// fits, so that the columns don't move when it appears.
const gaps_and_scrollbar = 3 * column_gap + 1

// `widest` has the widest cell that has ever been in view in each value column. The columns go by
// those, so that scrolling doesn't shake them.
pub fn column_widths(
  in_view: [Frozen<Row>],
  systems: [System; 2],
  edit widest: ValueWidths,
  width: Size,
) -> List<Int> {
  [first, second] = systems
  figures = ValueWidths {
    first: figures_width(in_view, first),
    second: figures_width(in_view, second),
  }

  widest.first = max(widest.first, max(figures.first, words_width(in_view, first)))
  widest.second = max(widest.second, max(figures.second, words_width(in_view, second)))

  // Each value column may have a third of the width, and only dimensions may borrow more.
  third = width / 3
  limits = if has_dimensions(in_view) {
    after_borrowing(third, figures)
  } else {
    ValueWidths { first: third, second: third }
  }

  // The items get whatever the values leave.
  room = max(0, width - check_width - gaps_and_scrollbar - min_item_width)
  values = widest.capped_at(limits).squeezed_into(room)
  [min_item_width + room - values.first - values.second, values.first, values.second, check_width]
}

// A column whose figures need more than its share borrows what the other's figures leave of theirs.
fn after_borrowing(share: Int, figures: ValueWidths) -> ValueWidths {
  to_first = loan(shortfall: figures.first - share, spare: share - figures.second)
  to_second = loan(shortfall: figures.second - share, spare: share - figures.first)
  ValueWidths { first: share + to_first - to_second, second: share + to_second - to_first }
}

fn loan(shortfall: Int, spare: Int) -> Int { max(0, min(shortfall, spare)) }

fn ValueWidths.capped_at(self, limits: ValueWidths) -> ValueWidths {
  ValueWidths { first: min(@first, limits.first), second: min(@second, limits.second) }
}

// The wider column gives way first, until each has half of the room.
fn ValueWidths.squeezed_into(self, room: Int) -> ValueWidths {
  first = min(@first, max(room / 2, room - @second))
  ValueWidths { first, second: min(@second, room - first) }
}

fn has_dimensions(rows: [Frozen<Row>]) -> Bool {
  rows.any(row => row is :measured(shown) and shown.entry.source.is_dimensions())
}

fn figures_width(rows: [Frozen<Row>], system: System) -> Int {
  var width = 0
  for row in rows {
    if row is :measured(shown) {
      width = max(width, unicode.display_width(value_text(shown, system)))
    }
  }

  width
}

// The width of the column's title, or of its longest text.
fn words_width(rows: [Frozen<Row>], system: System) -> Int {
  var width = unicode.display_width(unmarked(system.title))
  for row in rows {
    if row is :text(note) {
      width = max(width, unicode.display_width(unmarked(note.text)))
    }
  }

  width
}

// This leaves the source mark's place blank.
pub fn unmarked(text: Str) -> Text { "  {text}" }

pub fn value_text(row: MeasuredRow, system: System) -> Text {
  value = row.value_in(system) else return "  —"

  // The mark comes first, so that it's still seen if the cell is cut short.
  "{if row.is_source_in(system) { source_mark } else { " " }} {value}"
}
