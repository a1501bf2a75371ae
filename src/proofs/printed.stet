// Why a printed measurement needs no tidying.
part of reader

proof fn symbol_is_tidy(unit: Unit) {
  claim is_tidy(unit.symbol) by { cases unit }
}

proof fn symbol_could_be_unit(unit: Unit) {
  claim could_be_unit(unit.symbol) by { cases unit }
}

proof fn tidy_parts_join(first: [u8], joint: [u8], second: [u8]) {
  require is_tidy(first), is_tidy(second)
  require joint == " " or joint == " to " or joint == " ±" or joint == "/" or joint == " × "
  claim is_tidy(first + joint + second)

  unfold is_tidy(first)
}

proof fn numeral_is_tidy(numeral: Numeral) {
  require numeral.is_valid()
  claim is_tidy(numeral.text())

  prove is_tidy(numeral.magnitude.text()) by { unfold is_tidy(numeral.magnitude.text()) }
}

proof fn wording_is_tidy(wording: Wording, unit: Unit) {
  require wording.is_valid()
  claim is_tidy(wording.text(unit))

  // Each numeral and the symbol is tidy, and so is each join of them.
  symbol_is_tidy(unit)
  if wording is :nominal(only) | :minimum(only) | :maximum(only) {
    numeral_is_tidy(only)
    tidy_parts_join(only.text(), " ", unit.symbol)
    tidy_parts_join(only.text() + " " + unit.symbol.bytes, " ", "min")
    tidy_parts_join(only.text() + " " + unit.symbol.bytes, " ", "max")
  }

  if wording is :limits(first, second) | :plus_minus(first, second) {
    joint = if wording is :limits(_, _) { " to ".bytes } else { " ±".bytes }
    numeral_is_tidy(first)
    numeral_is_tidy(second)
    tidy_parts_join(first.text(), joint, second.text())
    tidy_parts_join(first.text() + joint + second.text(), " ", unit.symbol)
  }

  if wording is :deviations(size, upper, lower) {
    numeral_is_tidy(size)
    numeral_is_tidy(upper)
    numeral_is_tidy(lower)
    tidy_parts_join(size.text(), " ", upper.text())
    tidy_parts_join(size.text() + " " + upper.text(), "/", lower.text())
    tidy_parts_join(size.text() + " " + upper.text() + "/" + lower.text(), " ", unit.symbol)
  }
}

pub proof fn value_is_tidy(value: Value) {
  claim is_tidy(value.printed())

  // The last part is tidy, and so is each figure that's joined on before it.
  last = value.parts[value.parts.size - 1]
  printed_text_is_read(last)
  if value.is_dimensions() {
    (first, second) = (value.numeral(0), value.numeral(1))
    numeral_is_tidy(first)
    numeral_is_tidy(second)
    tidy_parts_join(first.text(), " × ", last.printed())
    tidy_parts_join(second.text(), " × ", last.printed())
    tidy_parts_join(first.text(), " × ", second.text() + " × " + last.printed())
  }
}
