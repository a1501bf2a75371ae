// A plain reader of text, which the parser is proved to agree with. Only claims use this.
import ./numeral { Magnitude, Numeral, Sign, is_number, number }
import ./marker { Joint, Marker }
import ./measurement { Kind, Measurement }
import ./units { Unit }
import ./value { Value }
import ./wording { Wording }

part spellings, proofs/dimensions, proofs/numerals, proofs/printed, proofs/words

const digit = ascii_set("0123456789")

pub spec fn leading_digits(text: [u8]) -> [u8] {
  claim result.size <= text.size and (result.size == 0 or is_number(result))

  text[..text.skip(0, digit)]
}

// Each function that reads something also returns the rest of the text.
pub spec fn digits_after(text: [u8], separator: [u8]) -> ([u8], [u8])? {
  opaque

  claim if result is some((digits, _)) { is_number(digits) }

  after = try text.strip_prefix(separator)
  digits = leading_digits(after)
  if digits.size == 0 { none } else { (digits, after[digits.size..]) }
}

// The result isn't valid unless the text begins with a number.
pub spec fn leading_magnitude(text: [u8]) -> (Magnitude, [u8]) {
  opaque

  whole = leading_digits(text)
  after = text[whole.size..]
  if digits_after(after, ".") is some((decimals, rest)) { return (:decimal(whole, decimals), rest) }
  if digits_after(after, "/") is some((below, rest)) { return (:fraction(whole, below), rest) }
  if fraction_part(after) is some((above, below, rest)) {
    return (:mixed(whole, if after.starts_with("-") { '-' } else { ' ' }, above, below), rest)
  }

  (:whole(whole), after)
}

pub spec fn fraction_part(text: [u8]) -> ([u8], [u8], [u8])? {
  (above, after) = try (digits_after(text, " ") else digits_after(text, "-"))
  (below, rest) = try digits_after(after, "/")
  (above, below, rest)
}

pub spec fn unspaced(text: [u8]) -> [u8] { text[text.skip(0, " ")..] }

pub spec fn leading_sign(text: [u8]) -> (Sign, [u8]) {
  if text.strip_prefix("+") is some(rest) { return (:plus, rest) }
  if text.strip_prefix("-") is some(rest) { return (:minus, rest) }
  (:unsigned, text)
}

pub spec fn leading_numeral(text: [u8]) -> (Numeral, [u8])? {
  opaque

  claim if result is some((numeral, _)) { numeral.is_valid() }

  (sign, after) = leading_sign(unspaced(text))
  (magnitude, rest) = leading_magnitude(after)
  if magnitude.is_valid() { (Numeral { sign, magnitude }, rest) } else { none }
}

pub spec fn leading_joint(text: [u8]) -> (Joint, [u8]) {
  opaque

  if text.starts_with("...") { return (:unclear, text) }
  if text.strip_prefix("to") is some(rest) { return (:to, rest) }
  if text.strip_prefix("..") is some(rest) { return (:to, rest) }
  if text.strip_prefix("–") is some(rest) { return (:to, rest) }
  if text.strip_prefix("±") is some(rest) { return (:plus_minus, rest) }
  if text.strip_prefix("+/-") is some(rest) { return (:plus_minus, rest) }
  if text.strip_prefix("+-") is some(rest) { return (:plus_minus, rest) }
  if text.starts_with("+") or text.starts_with("-") { (:sign, text) } else { (:absent, text) }
}

pub spec fn upper_deviation(text: [u8]) -> (Numeral, [u8])? {
  leading_numeral(text) else whole_deviation(text)
}

// The +2 of +2/1, where no second slash follows.
pub spec fn whole_deviation(text: [u8]) -> (Numeral, [u8])? {
  opaque

  sign: Sign = if text.starts_with("-") { :minus } else { :plus }
  (whole, rest) = try digits_after(text, sign.text())
  (_, beyond) = try digits_after(rest, "/")
  if unspaced(beyond).starts_with("/") { return none }
  (Numeral { sign, magnitude: :whole(whole) }, rest)
}

// Reads the range that `first` begins. If there's none, it's a nominal size.
pub spec fn rest_of_value(first: Numeral, text: [u8]) -> (Wording, [u8])? {
  (joint, next) = leading_joint(unspaced(text))
  if joint is :absent { return (:nominal(first), next) }
  if joint is :unclear { return none }

  (second, after) = try (if joint is :sign { upper_deviation(next) } else { leading_numeral(next) })
  if joint is :to { return (:limits(first, second), after) }
  if joint is :plus_minus { return (:plus_minus(first, second), after) }
  (lower, rest) = try leading_numeral(try unspaced(after).strip_prefix("/"))
  (:deviations(first, second, lower), rest)
}

pub spec fn ends_with_word(text: [u8], marker: Marker) -> Bool {
  size = marker.spelling.size
  marker.is_word
    and size <= text.size
    and text[text.size - size..].equals_no_case_ascii(marker.spelling)
    and not follows_slash(text, text.size - size)
}

// A word there belongs to a rate's unit, as in L/min or L / min.
spec fn follows_slash(text: [u8], at: Int) -> Bool {
  text.get(at - 1) == '/' or (text.get(at - 1) == ' ' and text.get(at - 2) == '/')
}

pub spec fn without_marker(text: [u8]) -> (Kind?, [u8])? {
  opaque

  if Marker.all.first_where(each => text.starts_with_no_case_ascii(each.spelling)) is some(marker) {
    rest = text[marker.spelling.size..]
    return if marker.is_word and rest.starts_with(".") { none } else { (marker.kind, rest) }
  }

  marker = Marker.all.first_where(each => ends_with_word(text, each)) else return (none, text)
  (marker.kind, text[..text.size - marker.spelling.size])
}

pub spec fn single(value: Numeral, kind: Kind) -> Wording {
  match kind {
    :minimum => :minimum(value)
    :maximum => :maximum(value)
    :nominal | :range => :nominal(value)
  }
}

// What the text states, and the text of its unit.
pub spec fn statement_in(text: [u8], implied_kind: Kind) -> (Wording, [u8])? {
  opaque

  (kind, unmarked) = try without_marker(text)
  (first, after) = try leading_numeral(unmarked)
  (wording, unit) = try rest_of_value(first, after)
  if wording is :nominal(_) { return (single(first, kind else implied_kind), unit.trim()) }
  if kind is none { (wording, unit.trim()) } else { none }
}

const letter_x = ascii_set("xX")

// What comes before the first times sign, and after it.
pub spec fn cut_at_times(text: [u8]) -> ([u8], [u8])? {
  opaque

  letter = text.find_in_or_end(letter_x)
  if text.find_bytes("×") is some(sign) and sign < letter {
    return (text[..sign], text[sign + 2..])
  }

  if letter == text.size { none } else { (text[..letter], text[letter + 1..]) }
}

// The number after the first times sign, with the text before the sign and after the number.
pub spec fn next_factor(text: [u8]) -> ([u8], Numeral, [u8])? {
  opaque

  (before, after) = try cut_at_times(text)
  (numeral, next) = try leading_numeral(after)
  (joint, rest) = leading_joint(unspaced(next))
  if joint is :absent { (before, numeral, rest) } else { none }
}

// The dimensions that follow the first, and the text of the unit at their end.
pub spec fn later_factors(text: [u8]) -> ([Numeral], [u8])? {
  (_, second, rest) = try next_factor(text)
  if cut_at_times(rest) is none { return ([second], rest) }
  (_, third, unit) = try next_factor(rest)
  if cut_at_times(unit) is none { ([second, third], unit) } else { none }
}

// Whether the value's other figures, and its unit, are those that follow the first in the text.
pub spec fn has_later_factors(value: Value, text: [u8], implied: Unit?) -> Bool {
  later_factors(text) is some((numerals, unit))
    and value.parts.size == numerals.size + 1
    and numerals_are_read(value, numerals)
    and every named: Unit {
      if names(unit, named, implied) { value.unit() == named }
    }
}

spec fn numerals_are_read(value: Value, numerals: [Numeral]) -> Bool {
  require value.parts.size == numerals.size + 1

  every index, numeral in numerals { value.parts[index + 1].first_figure().is_read_from(numeral) }
}

pub spec fn is_bare_factor(text: [u8], numeral: Numeral, rest: [u8]) -> Bool {
  next_factor(text) is some((before, found, after))
    and before.size == 0
    and found == numeral
    and after == rest
}

// Whether the text has the figures after the first as they're printed, and then their unit.
pub spec fn lists_later_parts(text: [u8], value: Value) -> Bool {
  symbol = value.unit().symbol.bytes
  value.is_dimensions()
    and next_factor(text) is some((_, _, rest))
    and is_bare_factor(text, value.numeral(1), rest)
    and if value.parts.size == 2 {
      rest == symbol
    } else {
      is_bare_factor(rest, value.numeral(2), symbol)
    }
}

// Other spellings of a unit are only tested.
pub spec fn names(text: [u8], unit: Unit, implied: Unit?) -> Bool {
  if text.size == 0 { implied == unit } else { text == unit.symbol }
}

pub spec fn is_gap(text: [u8]) -> Bool { text == "" or text == " " }

// Whether a number that comes just before this text has plainly ended.
pub spec fn ends_a_number(rest: [u8]) -> Bool {
  first = rest.first() else return true
  not digit.has(first)
    and not (first is '.' | '/' | ' ' | '-' and rest.size > 1 and digit.has(rest[1]))
}

// **A number can be read in only one way,** which is the way that it was spelled.
pub proof fn numeral_is_read(gap: [u8], numeral: Numeral, rest: [u8]) {
  require is_gap(gap), numeral.is_valid(), ends_a_number(rest)
  claim leading_numeral(gap + numeral.text() + rest) == (numeral, rest)

  after = numeral.magnitude.text() + rest
  magnitude_is_read(numeral.magnitude, rest)
  ends_of_magnitude(numeral.magnitude)
  gap_is_skipped(gap, numeral.sign.text() + after)
  prove leading_sign(numeral.sign.text() + after) == (numeral.sign, after)
}
