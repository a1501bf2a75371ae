// One row of the table, of any kind.
import ./flags { Flag, is_error }
import ./measured_row { MeasuredRow }
import ./words { Heading, TextRow }

pub type Row = measured(MeasuredRow) | heading(Heading) | text(TextRow)

// What's in its Item cell.
pub fn Row.item(self) -> Text {
  match self {
    :measured(row) => row.entry.name
    :heading(title) => title
    :text(row) => row.name
  }
}

pub fn Row.flag(self) -> Flag? {
  match self {
    :measured(row) => row.flag
    :heading(_) => none
    :text(row) => row.flag
  }
}

pub fn Row.has_error(self) -> Bool { is_error(@flag()) }
