// Each way to type a value, and what the reader takes it for. The parser agrees with the reader.
// A gap is one space or none, and `unit` is empty if the unit is left out.
part of reader

// Whether the text can't be taken for more of the value.
pub spec fn could_be_unit(text: [u8]) -> Bool {
  first = text.first() else return true
  first is 'a'..='z' | 'A'..='Z' | '"' | '\'' | 0xc2 | 0xc3 | 0xce  // These begin °, µ, × and μ.
    and not text.starts_with("to")
    and not text.starts_with("±")
    and text[text.size - 1] > ' '
    and text[text.size - 1] != '/'
    and every marker: Marker { not ends_with_word(text, marker) }
}

// **25 mm** is of the kind that's implied: a nominal size, or for an override, its row's kind.
pub proof fn bare_value_is_read(value: Numeral, gap: [u8], unit: [u8], implied: Kind) {
  spec text = value.text() + (gap + unit)

  require value.is_valid(), is_gap(gap), could_be_unit(unit)

  claim statement_in(text, implied) == (single(value, implied), unit)

  unit_is_read(gap, unit, "")
  nothing_is_marked(value.text(), gap, unit)
  numeral_is_read("", value, gap + unit)
}

// **max 25 mm** and **≥ 25 mm** are limits, in capitals too.
pub proof fn limit_marked_before_is_read(
  marker: Marker,
  word: [u8],
  word_gap: [u8],
  value: Numeral,
  gap: [u8],
  unit: [u8],
  implied: Kind,
) {
  spec rest = word_gap + value.text() + (gap + unit)

  require word.equals_no_case_ascii(marker.spelling), is_gap(word_gap)
  require value.is_valid(), is_gap(gap), could_be_unit(unit)
  require not (marker.is_word and rest.starts_with("."))

  claim statement_in(word + rest, implied) == (limit(marker, value), unit)

  marker_is_found_before(marker, word, rest)
  unit_is_read(gap, unit, "")
  numeral_is_read(word_gap, value, gap + unit)
}

// **25 mm max** is a limit.
pub proof fn limit_marked_after_is_read(
  value: Numeral,
  gap: [u8],
  unit: [u8],
  word_gap: [u8],
  marker: Marker,
  word: [u8],
  implied: Kind,
) {
  spec rest = value.text() + (gap + unit + word_gap)

  require value.is_valid(), is_gap(gap), could_be_unit(unit)
  require is_gap(word_gap), unit.size > 0 or word_gap == ""
  require marker.is_word, word.equals_no_case_ascii(marker.spelling)

  claim statement_in(rest + word, implied) == (limit(marker, value), unit)

  marker_is_found_after(rest, marker, word)
  unit_is_read(gap, unit, word_gap)
  numeral_is_read("", value, gap + unit + word_gap)
}

// This doesn't use the marker's `kind`, so that a slip in that table is caught.
pub spec fn limit(marker: Marker, value: Numeral) -> Wording {
  claim result == single(value, marker.kind)

  if marker.spelling is "maximum" | "max" | "≤" | "<=" { :maximum(value) } else { :minimum(value) }
}

// **10 to 20 mm** is two limits, and **25 ±0.1 mm** is a size and its margin.
pub proof fn range_is_read(
  first: Numeral,
  gap_before: [u8],
  joint: [u8],
  gap_after: [u8],
  second: Numeral,
  gap: [u8],
  unit: [u8],
  implied: Kind,
) {
  spec rest = gap_after + second.text() + (gap + unit)
  spec text = first.text() + (gap_before + (joint + rest))

  require first.is_valid(), second.is_valid(), could_be_unit(unit)
  require is_gap(gap_before), is_gap(gap_after), is_gap(gap)
  require is_to(joint) or is_plus_minus(joint), not (joint == ".." and rest.starts_with("."))

  claim if is_to(joint) {
    statement_in(text, implied) == (Wording.limits(first, second), unit)
  }

  claim if is_plus_minus(joint) {
    statement_in(text, implied) == (Wording.plus_minus(first, second), unit)
  }

  figures = first.text() + gap_before + joint + gap_after + second.text()
  prove text == figures + (gap + unit)
  nothing_is_marked(figures, gap, unit)
  joint_is_read(gap_before, joint, rest)
  numeral_is_read("", first, gap_before + (joint + rest))
  unit_is_read(gap, unit, "")
  numeral_is_read(gap_after, second, gap + unit)
  unfold statement_in(text, implied)
}

pub spec fn is_to(joint: [u8]) -> Bool { joint == "to" or joint == ".." or joint == "–" }

pub spec fn is_plus_minus(joint: [u8]) -> Bool { joint == "±" or joint == "+/-" or joint == "+-" }

// **25 +0.2/-0.1 mm** is a size, its upper deviation and then its lower one.
pub proof fn deviations_are_read(
  size: Numeral,
  upper: Numeral,
  lower: Numeral,
  gap: [u8],
  unit: [u8],
  implied: Kind,
) {
  spec rest = "/" + (lower.text() + (gap + unit))
  spec text = size.text() + (" " + (upper.text() + rest))

  require size.is_valid(), upper.is_valid(), lower.is_valid(), is_gap(gap), could_be_unit(unit)
  require upper.sign is not :unsigned, lower.sign is not :unsigned

  claim statement_in(text, implied) == (Wording.deviations(size, upper, lower), unit)

  figures = size.text() + " " + upper.text() + "/" + lower.text()
  prove text == figures + (gap + unit)
  nothing_is_marked(figures, gap, unit)
  sign_is_read(upper, rest)
  numeral_is_read("", size, " " + (upper.text() + rest))
  slash_is_read(lower, gap + unit)
  numeral_is_read("", upper, rest)
  unit_is_read(gap, unit, "")
  numeral_is_read("", lower, gap + unit)
}

// **25 +2/1 mm** is too, though its lower deviation has no sign.
pub proof fn whole_deviations_are_read(
  size: Numeral,
  upper: Numeral,
  lower: Numeral,
  gap: [u8],
  unit: [u8],
  implied: Kind,
) {
  spec rest = "/" + (lower.text() + (gap + unit))
  spec text = size.text() + (" " + (upper.text() + rest))

  require size.is_valid(), upper.is_valid(), lower.is_valid(), is_gap(gap), could_be_unit(unit)
  require upper.sign is :plus, lower.sign is :unsigned
  require upper.magnitude is :whole(high)
    and lower.magnitude is :whole(low)
    and number(high) > number(low)

  claim statement_in(text, implied) == (Wording.deviations(size, upper, lower), unit)

  figures = size.text() + " " + upper.text() + "/" + lower.text()
  prove text == figures + (gap + unit)
  nothing_is_marked(figures, gap, unit)
  sign_is_read(upper, rest)
  numeral_is_read("", size, " " + (upper.text() + rest))
  unit_is_read(gap, unit, "")
  gap_is_skipped(gap, unit)
  if upper.magnitude is :whole(high) and lower.magnitude is :whole(low) {
    prove upper.text() == "+" + high and lower.text() == low
    whole_deviation_is_read(high, low, gap + unit)
  }

  gap_is_skipped("", rest)
  numeral_is_read("", lower, gap + unit)
}

// Printable ASCII but the comma and the source mark, and the bytes of °, ±, ², ³, µ, · and ×.
pub spec fn is_plain(byte: u8) -> Bool {
  byte is ' '..='~' | 0xc2 | 0xb0..=0xb7 | 0xc3 | 0x97 and byte is not ',' | '*'
}

// Plain words, with one space between each two.
pub spec fn is_tidy(text: [u8]) -> Bool {
  opaque

  claim if result { not text.contains(",") and not text.contains("*") }

  text.size > 0 and every at in 0..text.size {
    is_plain(text[at]) and (text[at] != ' ' or (0 < at < text.size - 1 and text[at + 1] != ' '))
  }
}

// **What's printed can be read in only one way,** which is the way that it was meant.
pub proof fn printed_text_is_read(value: Measurement) {
  spec wording = value.wording()
  spec text = value.printed()
  spec symbol = value.unit.symbol.bytes
  claim is_tidy(text) and statement_in(text, :nominal) == (wording, symbol)

  unfold value.printed()
  wording_is_tidy(wording, value.unit)
  symbol_could_be_unit(value.unit)
  if wording is :nominal(size) { bare_value_is_read(size, " ", symbol, :nominal) }
  if wording is :minimum(low) {
    limit_marked_after_is_read(low, " ", symbol, " ", :min, "min", :nominal)
  }

  if wording is :maximum(high) {
    limit_marked_after_is_read(high, " ", symbol, " ", :max, "max", :nominal)
  }

  if wording is :limits(low, high) {
    range_is_read(low, " ", "to", " ", high, " ", symbol, :nominal)
  }

  if wording is :plus_minus(size, margin) {
    range_is_read(size, " ", "±", "", margin, " ", symbol, :nominal)
  }

  if wording is :deviations(size, upper, lower) {
    deviations_are_read(size, upper, lower, " ", symbol, :nominal)
  }
}

// **So can a printed set of dimensions.**
pub proof fn printed_dimensions_are_read(value: Value) {
  require value.is_dimensions()
  claim statement_in(value.printed(), :nominal) is some((wording, rest))
    and wording == value.parts[0].wording()
    and lists_later_parts(rest, value)

  dimensions_are_printed(value)
  later_text_is_read(value)
  figure_before_is_read(value.numeral(0), later_text(value), value.kind())
}
