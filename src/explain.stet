// Tells the writer how a row was converted, and what to do about its flag.
import ./conversion { convert_each }
import ./fidelity { best_precision }
import ./figure { Figure }
import ./flags { Flag }
import ./fraction { Fraction, ratio, smallest }
import ./measurement { Kind }
import ./precision { Notation, Precision }
import ./measured_row { Entry, MeasuredRow }

// The unrounded conversion, to three more places than the source or the column needs.
pub fn exact_value(row: MeasuredRow) -> Text {
  Entry { source, unit, partner_form, .. } = row.entry
  best_fit = convert_each(source, unit, best_precision(source.parts, unit, :decimals))
  step = smallest([best_fit.step(), row.converted.step()]).scaled(over: 1000)
  precision = Notation.decimals.resolving(step)
  figures = partner_form.exact_figures(source, unit).map(exact => leading_digits(exact, precision))
  joint = if source.is_dimensions() { " × " } else { partner_form.range_joint }
  "{figures.join(joint)} {unit.symbol}"
}

fn leading_digits(value: Fraction, precision: Precision) -> Text {
  sign = if value.is_below(ratio(0)) { "-" } else { "" }
  cut_off = Figure.rounded(value.abs(), precision, :down)
  digits = "{sign}{cut_off}"
  if cut_off.value.equals(value.abs()) { digits.without_trailing_zeros() } else { "{digits}…" }
}

pub fn rounded_value(row: MeasuredRow) -> Text {
  value = if row.converted.is_empty_range() { "nothing is left" } else { "{row.converted}" }
  "{value} ({direction(row.converted.kind())}, in steps of {row.entry.precision.text()})"
}

table direction(kind: Kind) -> Str {
  :nominal => "to the nearest"
  :minimum => "upward"
  :maximum => "downward"
  :range   => "inward"
}

table kind_name(kind: Kind) -> Str {
  :nominal => "a nominal size"
  :minimum => "a minimum"
  :maximum => "a maximum"
  :range   => "a range"
}

pub const unconverted_advice =
  "This text is a measurement, and isn't converted. Press a to add it as one."

pub fn advice(row: MeasuredRow, flag: Flag) -> Text {
  retype = "Press o to retype or clear it."
  match flag {
    :needs_precision =>
      "This range vanishes under rounding, and needs more precision. {remedy(row)}"
    :too_coarse => "Rounding has moved this too far from the source. {remedy(row)}"
    :false_precision => "This suggests more precision than the source has. "
      + if row.entry.override is none { remedy(row) } else { retype }
    :unlike_source => "The override has to be {shape_needed(row.entry)} in "
      + "{row.entry.unit.system.title.lower_ascii()} units of {row.entry.unit.quantity.name}. "
      + retype
    :unsafe_override => "The override allows values that the source doesn't. {retype}"
    :stale_override => "The override doesn't agree with the source. {retype}"
    :rough_override =>
      "The override agrees only roughly, so it could be hiding a revision. {retype}"
    :unconverted => unconverted_advice
  }
}

fn shape_needed(entry: Entry) -> Text {
  kind = kind_name(entry.source.kind())
  if entry.source.is_dimensions() { return "{entry.source.parts.size} dimensions, each {kind}" }
  if entry.override is some(typed) and typed.is_dimensions() { "just {kind}" } else { kind }
}

fn remedy(row: MeasuredRow) -> Text { "Press {precision_keys(row.entry)}." }

fn precision_keys(entry: Entry) -> Text {
  proved require entry.could_be_typed()

  if is_clear(entry.adjusted(:best_fit)) {
    "b for the best precision"
  } else if is_clear(entry.adjusted(:other_notation)) {
    "f to use decimals"
  } else {
    "f to use decimals, and then b for the best precision"
  }
}

fn is_clear(entry: Entry) -> Bool {
  proved require entry.could_be_typed()

  MeasuredRow(entry).flag is none
}
