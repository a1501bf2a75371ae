// The whole table, and the JSON that it's saved as.
import json { Json }
import ./parse { parse_value }
import ./partner_form { PartnerForm }
import ./precision { Precision }
import ./measured_row { Entry, MeasuredRow }
import ./row { Row }
import ./unit_spelling { find_unit }
import ./units { System }
import ./value { Value }
import ./words { TextRow }

// `leading` is the system whose column comes first. Rows are frozen so that undo can share them.
pub data Sheet {
  title: Text = "Specifications",
  leading: System = :metric,
  rows: List<Frozen<Row>> = [],
}

pub fn Sheet.systems(self) -> [System; 2] { [@leading, @leading.other()] }

pub fn Sheet.first_error(self) -> Size? { @rows.find_where(row => row.has_error()) }

// Converted figures and flags aren't saved, so they can't be out of date when a file is opened.
data SavedSheet { title: Text, leading: System, rows: List<SavedRow> }

// A heading has that field alone, and a text row has just its name and its text.
// `plus_minus` is left out unless it's true, so other rows are saved as they always were.
data SavedRow {
  heading: Text? = none,
  name: Text? = none,
  text: Text? = none,
  source: Text? = none,
  unit: Text? = none,
  step: Text? = none,
  other_step: Text? = none,
  plus_minus: Bool? = none,
  override: Text? = none,
}

SavedSheet is Json { is_saved = true }

// **A saved table reads back as the same table,** and is never refused.
pub proof fn saved_table_reads_back(sheet: Sheet) {
  claim Sheet.from_json(sheet.to_json()) == sheet
}

pub spec fn is_file_of(bytes: [u8], sheet: Sheet) -> Bool {
  text = json.unmarked(bytes)
  is_utf8(text)
    and any saved: SavedSheet { json.means_as_saved(text, saved) and saved.describes(sheet) }
}

spec fn SavedSheet.describes(self, sheet: Sheet) -> Bool {
  opaque

  @title == sheet.title
    and @leading == sheet.leading
    and @rows.size == sheet.rows.size
    and every index, row in @rows { row.describes(sheet.rows[index]) }
}

spec fn SavedRow.describes(self, row: Row) -> Bool {
  opaque

  match row {
    :measured(measured) => @heading is none and @text is none and @describes_entry(measured.entry)
    :heading(heading) => self == SavedRow { heading }
    :text(note) => self == SavedRow { name: note.name, text: note.text }
  }
}

spec fn SavedRow.describes_entry(self, entry: Entry) -> Bool {
  opaque

  has_other_step = if entry.other_precision is some(other) {
    @other_step is some(step) and step == other.written()
  } else {
    @other_step is none
  }

  has_override = if entry.override is some(typed) {
    @override is some(text) and text == typed.printed()
  } else {
    @override is none
  }

  @name == entry.name
    and (@source is some(source) and source == entry.source.printed())
    and (@unit is some(unit) and unit == entry.unit.symbol)
    and (@step is some(step) and step == entry.precision.written())
    and has_other_step
    and (if entry.partner_form is :plus_minus { @plus_minus == true } else { @plus_minus is none })
    and has_override
}

pub fn Sheet.to_json(self) -> Text {
  claim is_file_of(result, self)

  json.pretty(json.encode(saved_sheet(self))) + "\n"
}

fn saved_sheet(sheet: Sheet) -> SavedSheet {
  claim result.describes(sheet)

  rows = sheet.rows.map(row => saved_row(row))
  SavedSheet { title: sheet.title, leading: sheet.leading, rows }
}

fn saved_row(row: Row) -> SavedRow {
  claim result.describes(row)

  match row {
    :measured(measured) => saved_entry(measured.entry)
    :heading(heading) => SavedRow { heading }
    :text(note) => SavedRow { name: note.name, text: note.text }
  }
}

fn saved_entry(entry: Entry) -> SavedRow {
  claim result.describes_entry(entry)

  SavedRow {
    name: entry.name,
    source: "{entry.source}",
    unit: entry.unit.symbol,
    step: entry.precision.text(),
    other_step: entry.other_precision?.text(),
    plus_minus: if entry.partner_form is :plus_minus { true } else { none },
    override: entry.override.map(typed => "{typed}"),
  }
}

pub data Unreadable { reason: Text }

pub fn Sheet.from_json(bytes: [u8]) -> Sheet {
  claim every sheet: Sheet {
    if is_file_of(bytes, sheet) { succeeds and result == sheet }
  }

  saved = json.decode_saved<SavedSheet>(bytes) catch e { fail Unreadable { reason: "{e}" } }
  saved.to_sheet()
}

fn SavedSheet.to_sheet(self) -> Sheet {
  claim every sheet: Sheet {
    if @describes(sheet) { succeeds and result == sheet }
  }

  var rows = List<Frozen<Row>>()
  for index, row in @rows {
    invariant every sheet: Sheet {
      if @describes(sheet) { rows == sheet.rows[..index] }
    }

    opened = row.to_row() catch e { fail Unreadable { reason: "row {index + 1}: {e.reason}" } }
    rows.push(Frozen.of(opened))
  }

  Sheet { title: @title, leading: @leading, rows }
}

fn SavedRow.to_row(self) -> Row {
  claim every row: Row {
    if @describes(row) { succeeds and result == row }
  }

  if @heading is some(heading) {
    if self != SavedRow { heading } { fail Unreadable { reason: "a heading has no other fields" } }
    return :heading(words.heading_of(heading) catch e { fail Unreadable { reason: e.message } })
  }

  if @text is some(text) {
    name = required("name", @name)
    if self != SavedRow { name, text } {
      fail Unreadable { reason: "a text has no other fields but its name" }
    }

    return :text(TextRow(name, text) catch e { fail Unreadable { reason: e.message } })
  }

  :measured(MeasuredRow(@to_entry()))
}

fn SavedRow.to_entry(self) -> Entry {
  claim every entry: Entry {
    if @describes_entry(entry) and entry.could_be_typed() { succeeds and result == entry }
  }

  claim if succeeds { result.could_be_typed() }

  source = read_value("source", required("source", @source))
  unit = find_unit(required("unit", @unit)) else fail Unreadable { reason: "its unit isn't known" }
  if not unit.is_partner_of(source.unit()) {
    fail Unreadable { reason: "{unit.symbol} can't be the partner of {source.unit().symbol}" }
  }

  precision = Precision.from_text(required("step", @step))
    else fail Unreadable { reason: "its step should be like 1, 0.01 or 1/16" }

  // A source that was edited in the file forgets the choice, as it would on the screen.
  chosen: PartnerForm = if @plus_minus == true { :plus_minus } else { :usual }
  partner_form = chosen.kept_for(source)
  var entry = Entry { name: required("name", @name), source, unit, precision, partner_form }
  if @other_step is some(step) {
    entry.other_precision = read_other_precision(step, precision)
  }

  if @override is some(typed) { entry.override = read_value("override", typed) }
  entry
}

fn required(field: Str, text: Str?) -> Str {
  text else fail Unreadable { reason: "it has no {field}" }
}

fn read_other_precision(step: Str, in_use: Precision) -> Precision {
  other = Precision.from_text(step)
    else fail Unreadable { reason: "its other_step should be like 1, 0.01 or 1/16" }
  if other.notation() == in_use.notation() {
    fail Unreadable { reason: "its step and other_step can't both be {in_use.notation().name}" }
  }

  other
}

fn read_value(field: Str, text: Str) -> Value {
  claim every saved: Value {
    if text == saved.printed() and saved.could_be_typed() { succeeds and result == saved }
  }

  claim if succeeds { result.could_be_typed() }

  parse_value(text) catch mistake { fail Unreadable { reason: "{field}: {mistake.message}" } }
}
