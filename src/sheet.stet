// The whole table, and the JSON that it's saved as.
import json { Json }
import ./measurement { Measurement }
import ./parse { parse_measurement }
import ./precision { Precision }
import ./row { Entry, Row }
import ./units { System, Unit }

// `leading` is the system whose column comes first. Rows are frozen so that undo can share them.
pub data Sheet {
  title: Text = "Specifications",
  leading: System = :metric,
  rows: List<Frozen<Row>> = [],
}

pub fn Sheet.systems(self) -> [System; 2] { [@leading, @leading.other()] }

pub fn Sheet.first_error(self) -> Size? { @rows.find_where(row => row.has_error()) }

// Converted figures and flags aren't saved, so they can't be out of date when a file is opened.
data SavedSheet { title: Text, leading: System, rows: List<SavedRow> }

data SavedRow {
  name: Text,
  source: Text,
  unit: Text,
  step: Text,
  other_step: Text? = none,
  override: Text? = none,
}

SavedSheet is Json { is_saved = true }

pub fn Sheet.to_json(self) -> Text {
  rows = @rows.map(row => saved_row(row.entry))
  json.pretty(json.encode(SavedSheet { title: @title, leading: @leading, rows })) + "\n"
}

fn saved_row(entry: Entry) -> SavedRow {
  SavedRow {
    name: entry.name,
    source: "{entry.source}",
    unit: entry.unit.symbol,
    step: entry.precision.text(),
    other_step: entry.other_precision?.text(),
    override: entry.override.map(typed => "{typed}"),
  }
}

pub data Unreadable { reason: Text }

pub fn Sheet.from_json(bytes: [u8]) -> Sheet {
  saved = json.decode_saved<SavedSheet>(bytes) catch e { fail Unreadable { reason: "{e}" } }
  var sheet = Sheet { title: saved.title, leading: saved.leading }
  for index, row in saved.rows {
    entry = row.to_entry() catch e { fail Unreadable { reason: "row {index + 1}: {e.reason}" } }
    sheet.rows.push(Frozen.of(Row(entry)))
  }

  sheet
}

fn SavedRow.to_entry(self) -> Entry {
  source = read_measurement("source", @source)
  unit = Unit.from_spelling(@unit) else fail Unreadable { reason: "its unit isn't known" }
  if not unit.is_partner_of(source.unit) {
    fail Unreadable { reason: "{unit.symbol} can't be the partner of {source.unit.symbol}" }
  }

  precision = Precision.from_text(@step)
    else fail Unreadable { reason: "its step should be like 1, 0.01 or 1/16" }
  var entry = Entry { name: @name, source, unit, precision }
  if @other_step is some(step) {
    entry.other_precision = read_other_precision(step, precision)
  }

  if @override is some(typed) { entry.override = read_measurement("override", typed) }
  entry
}

fn read_other_precision(step: Str, in_use: Precision) -> Precision {
  other = Precision.from_text(step)
    else fail Unreadable { reason: "its other_step should be like 1, 0.01 or 1/16" }
  if other.notation() == in_use.notation() {
    fail Unreadable { reason: "its step and other_step can't both be {in_use.notation().name}" }
  }

  other
}

fn read_measurement(field: Str, text: Str) -> Measurement {
  parse_measurement(text) catch mistake { fail Unreadable { reason: "{field}: {mistake.message}" } }
}
