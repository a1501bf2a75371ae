// A plain reader of text, which the parser is proved to agree with. Only claims use this.
import ./numeral { Magnitude, Numeral, Sign, is_number }

part proofs/numerals

const digit = ascii_set("0123456789")

pub spec fn leading_digits(text: [u8]) -> [u8] {
  claim result.size <= text.size and (result.size == 0 or is_number(result))

  text[..text.skip(0, digit)]
}

// Each function that reads something also returns the rest of the text.
pub spec fn digits_after(text: [u8], separator: [u8]) -> ([u8], [u8])? {
  opaque

  claim if result is some((digits, _)) { is_number(digits) }

  after = try text.strip_prefix(separator)
  digits = leading_digits(after)
  if digits.size == 0 { none } else { (digits, after[digits.size..]) }
}

// The result isn't valid unless the text begins with a number.
pub spec fn leading_magnitude(text: [u8]) -> (Magnitude, [u8]) {
  opaque

  whole = leading_digits(text)
  after = text[whole.size..]
  if digits_after(after, ".") is some((decimals, rest)) { return (:decimal(whole, decimals), rest) }
  if digits_after(after, "/") is some((below, rest)) { return (:fraction(whole, below), rest) }
  if fraction_part(after) is some((above, below, rest)) {
    return (:mixed(whole, if after.starts_with("-") { '-' } else { ' ' }, above, below), rest)
  }

  (:whole(whole), after)
}

pub spec fn fraction_part(text: [u8]) -> ([u8], [u8], [u8])? {
  (above, after) = try (digits_after(text, " ") else digits_after(text, "-"))
  (below, rest) = try digits_after(after, "/")
  (above, below, rest)
}

pub spec fn unspaced(text: [u8]) -> [u8] { text[text.skip(0, " ")..] }

pub spec fn leading_sign(text: [u8]) -> (Sign, [u8]) {
  if text.strip_prefix("+") is some(rest) { return (:plus, rest) }
  if text.strip_prefix("-") is some(rest) { return (:minus, rest) }
  (:unsigned, text)
}

pub spec fn leading_numeral(text: [u8]) -> (Numeral, [u8])? {
  opaque

  claim if result is some((numeral, _)) { numeral.is_valid() }

  (sign, after) = leading_sign(unspaced(text))
  (magnitude, rest) = leading_magnitude(after)
  if magnitude.is_valid() { (Numeral { sign, magnitude }, rest) } else { none }
}

pub spec fn is_gap(text: [u8]) -> Bool { text == "" or text == " " }

// Whether a number that comes just before this text has plainly ended.
pub spec fn ends_a_number(rest: [u8]) -> Bool {
  first = rest.first() else return true
  not digit.has(first)
    and not (first is '.' | '/' | ' ' | '-' and rest.size > 1 and digit.has(rest[1]))
}

// **A number can be read in only one way,** which is the way that it was spelled.
pub proof fn numeral_is_read(gap: [u8], numeral: Numeral, rest: [u8]) {
  require is_gap(gap), numeral.is_valid(), ends_a_number(rest)
  claim leading_numeral(gap + numeral.text() + rest) == (numeral, rest)

  after = numeral.magnitude.text() + rest
  magnitude_is_read(numeral.magnitude, rest)
  ends_of_magnitude(numeral.magnitude)
  gap_is_skipped(gap, numeral.sign.text() + after)
  prove gap + numeral.text() + rest == gap + (numeral.sign.text() + after)
  prove leading_sign(numeral.sign.text() + after) == (numeral.sign, after)
  unfold leading_numeral(gap + numeral.text() + rest)
}
