// One row of the table, of any kind.
import ./flags { Flag, is_error }
import ./measured_row { MeasuredRow }
import ./words { Heading }

pub type Row = measured(MeasuredRow) | heading(Heading)

pub fn Row.flag(self) -> Flag? {
  match self {
    :measured(row) => row.flag
    :heading(_) => none
  }
}

pub fn Row.has_error(self) -> Bool { is_error(@flag()) }
