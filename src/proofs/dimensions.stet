// Why the reader finds each figure of a printed set of dimensions.
part of reader

proof fn unit_has_no_times_sign(text: [u8], unit: Unit, implied: Unit?) {
  about names(text, unit, implied)
  claim if names(text, unit, implied) { cut_at_times(text) is none } by {
    symbol_has_no_times_sign(unit)
  }
}

pub proof fn symbol_has_no_times_sign(unit: Unit) { claim cut_at_times(unit.symbol) is none }

// The first figure's reader takes all that follows it for a unit.
spec fn times(numeral: Numeral, rest: [u8]) -> [u8] { "× " + numeral.text() + (" " + rest) }

proof fn times_could_be_unit(numeral: Numeral, rest: [u8]) {
  spec text = times(numeral, rest)

  require could_be_unit(rest), rest.size > 0

  claim could_be_unit(text)
}

proof fn times_sign_is_found(rest: [u8]) {
  claim cut_at_times("×" + rest) is some((before, after)) and before.size == 0 and after == rest
}

proof fn factor_is_read(numeral: Numeral, rest: [u8]) {
  require numeral.is_valid(), could_be_unit(rest)
  claim is_bare_factor(times(numeral, rest), numeral, rest)

  times_sign_is_found(" " + numeral.text() + (" " + rest))
  unit_is_read(" ", rest, "")
  numeral_is_read(" ", numeral, " " + rest)
}

// What's printed between the first figure's space and any min or max.
spec fn later_text(value: Value) -> [u8] {
  require value.is_dimensions()

  symbol = value.unit().symbol.bytes
  rest = if value.parts.size == 2 { symbol } else { times(value.numeral(2), symbol) }
  times(value.numeral(1), rest)
}

proof fn later_text_is_read(value: Value) {
  require value.is_dimensions()
  claim could_be_unit(later_text(value)) and lists_later_parts(later_text(value), value)

  symbol = value.unit().symbol.bytes
  if value.parts.size == 2 {
    times_could_be_unit(value.numeral(1), symbol)
    factor_is_read(value.numeral(1), symbol)
  } else {
    // The third figure and the symbol stand where the symbol did.
    times_could_be_unit(value.numeral(2), symbol)
    factor_is_read(value.numeral(2), symbol)
    times_could_be_unit(value.numeral(1), times(value.numeral(2), symbol))
    factor_is_read(value.numeral(1), times(value.numeral(2), symbol))
  }
}

spec fn ending(kind: Kind) -> [u8] {
  match kind {
    :minimum => " min"
    :maximum => " max"
    :nominal | :range => ""
  }
}

proof fn single_is_printed(part: Measurement) {
  spec numeral = part.first_figure().numeral()

  require part.kind() is not :range

  claim part.wording() == single(numeral, part.kind())
  claim part.printed() == numeral.text() + (" " + part.unit.symbol.bytes) + ending(part.kind())
}

proof fn dimensions_are_printed(value: Value) {
  require value.is_dimensions()
  claim value.printed()
    == value.numeral(0).text() + (" " + later_text(value)) + ending(value.kind())

  single_is_printed(value.parts[value.parts.size - 1])
}

proof fn figure_before_is_read(first: Numeral, rest: [u8], kind: Kind) {
  require first.is_valid(), could_be_unit(rest), rest.size > 0
  claim statement_in(first.text() + (" " + rest) + ending(kind), :nominal)
    == (single(first, kind), rest)

  if kind is :minimum {
    limit_marked_after_is_read(first, " ", rest, " ", :min, "min", :nominal)
  } else if kind is :maximum {
    limit_marked_after_is_read(first, " ", rest, " ", :max, "max", :nominal)
  } else {
    bare_value_is_read(first, " ", rest, :nominal)
  }
}
