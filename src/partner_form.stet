// The forms that a row's partner can be written in, and how they differ. flags.stet says when a
// converted figure is flagged, in either form.
import ./conversion { convert_each, convert_plus_minus }
import ./fidelity { best_precision }
import ./flags { Flag, best_plus_minus_precision, check_each_override }
import ./fraction { Fraction }
import ./precision { Notation, Precision }
import ./units { Unit }
import ./value { Value }

// The usual form gives any range as two limits. The other gives a size and a tolerance.
pub table PartnerForm | range_joint: Str {
  usual               | " to "
  plus_minus          | " ±"
}

pub fn PartnerForm.other(self) -> PartnerForm {
  if self is :usual { :plus_minus } else { :usual }
}

pub fn PartnerForm.suits(self, source: Value) -> Bool { self is :usual or source.is_plus_minus() }

// A source that doesn't suit this form gets the usual one.
pub fn PartnerForm.kept_for(self, source: Value) -> PartnerForm {
  if @suits(source) { self } else { :usual }
}

pub fn PartnerForm.convert(self, source: Value, unit: Unit, precision: Precision) -> Value {
  require @suits(source)

  match self {
    :usual => convert_each(source, unit, precision)
    :plus_minus => Value([convert_plus_minus(source.parts[0], unit, precision)])
  }
}

pub fn PartnerForm.best_precision(
  self,
  source: Value,
  unit: Unit,
  notation: Notation,
) -> Precision {
  require @suits(source), not source.is_empty_range()

  match self {
    :usual => best_precision(source.parts, unit, notation)
    :plus_minus => best_plus_minus_precision(source.parts[0], unit, notation)
  }
}

// An override hides the choice of form, so it's always checked against the usual one. `converted`
// is in this form.
pub fn PartnerForm.check_override(
  self,
  source: Value,
  typed: Value,
  converted: Value,
  precision: Precision,
) -> Flag? {
  match self {
    :usual => check_each_override(source, typed, converted)
    :plus_minus =>
      check_each_override(source, typed, convert_each(source, converted.unit(), precision))
  }
}

// What the partner's figures would be if they weren't rounded.
pub fn PartnerForm.exact_figures(self, source: Value, unit: Unit) -> List<Fraction> {
  from = source.unit()
  if self is :plus_minus and source.parts[0].form is :plus_minus(size, margin) {
    return [from.convert(size.value, unit), from.convert_difference(margin.value, unit)]
  }

  source.parts.flat_map(part => part.points()).map(point => from.convert(point, unit))
}
