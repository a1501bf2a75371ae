// What stands in a column: one measurement, or a set of dimensions such as 120 × 80 × 40 mm max.
import ./fraction { Fraction, smallest }
import ./measurement { Kind, Measurement }
import ./numeral { Numeral }
import ./units { Unit }

// Each dimension is a whole measurement, so it's converted and checked as it would be alone.
pub type Value { pub readonly parts: List<Measurement> }
  claim go_together(@parts)

// Dimensions share one unit and one min or max, which are printed once.
pub spec fn go_together(parts: [Measurement]) -> Bool {
  1 <= parts.size <= 3
    and (parts.size == 1 or parts[0].kind() is not :range)
    and every part in parts {
      part.unit == parts[0].unit and part.kind() == parts[0].kind()
    }
}

pub fn Value.new(take parts: List<Measurement>) -> Value {
  proved require go_together(parts)
  claim result.parts == parts

  Value { parts }
}

pub fn Value.unit(self) -> Unit { @parts[0].unit }

pub fn Value.kind(self) -> Kind { @parts[0].kind() }

pub fn Value.is_dimensions(self) -> Bool { @parts.size > 1 }

pub fn Value.is_plus_minus(self) -> Bool { @parts[0].form is :plus_minus(_, _) }

// The step of the most precise figure.
pub fn Value.step(self) -> Fraction { smallest(@parts.map(part => part.step())) }

pub spec fn Value.has_no_room(self) -> Bool { @parts.any(part => part.has_no_room()) }

// Only a single measurement can be a range.
pub fn Value.is_empty_range(self) -> Bool {
  claim result == @has_no_room()

  @parts[0].is_empty_range()
}

// Whether there's a figure for each of the source's, and it's within that one's limits.
pub spec fn Value.is_within(self, source: Value) -> Bool {
  @parts.size == source.parts.size
    and every index, part in @parts { part.is_within(source.parts[index]) }
}

// A conversion may not be, since a dimension can round to zero.
pub spec fn Value.could_be_typed(self) -> Bool {
  opaque

  every part in @parts {
    part.could_be_typed() and (@parts.size == 1 or could_be_dimension(part))
  }
}

pub spec fn could_be_dimension(part: Measurement) -> Bool {
  part.unit.quantity is :length and part.first_figure().value.exact().top > 0
}

pub proof fn typed_parts_are_read(value: Value) {
  require value.could_be_typed()
  claim every part in value.parts { part.is_read_from(part.wording()) }
}

pub proof fn typed_value_has_room(value: Value) {
  about value.could_be_typed()
  claim if value.could_be_typed() { not value.has_no_room() }
}

// What's printed for this value.
pub spec fn Value.printed(self) -> [u8] {
  opaque

  match @parts.size {
    1 => @parts[0].printed()
    2 => @numeral(0).text() + " × " + @parts[1].printed()
    else => @numeral(0).text() + " × " + (@numeral(1).text() + " × " + @parts[2].printed())
  }
}

pub spec fn Value.numeral(self, index: Int) -> Numeral {
  require 0 <= index < @parts.size

  @parts[index].first_figure().numeral()
}

pub Value is Shown {
  fn text(self) -> Text {
    claim result == @printed()

    match @parts.size {
      1 => "{@parts[0]}"
      2 => "{@parts[0].first_figure()} × {@parts[1]}"
      else => "{@parts[0].first_figure()} × {@parts[1].first_figure()} × {@parts[2]}"
    }
  }
}
