// Why the reader finds each number as it was spelled.
part of reader

proof fn gap_is_skipped(gap: [u8], text: [u8]) {
  require is_gap(gap), text.size == 0 or text[0] != ' '
  claim unspaced(gap + text) == text
}

proof fn ends_of_magnitude(magnitude: Magnitude) {
  spec text = magnitude.text()

  require magnitude.is_valid()

  claim text.size > 0 and (digit.has(text[0]) or text[0] == '.') and digit.has(text[text.size - 1])
}

proof fn digits_are_read(digits: [u8], rest: [u8]) {
  require digits.size == 0 or is_number(digits), rest.size == 0 or not digit.has(rest[0])
  claim leading_digits(digits + rest) == digits and (digits + rest)[digits.size..] == rest
}

proof fn digits_after_are_read(separator: [u8], digits: [u8], rest: [u8]) {
  require is_number(digits), rest.size == 0 or not digit.has(rest[0])
  claim digits_after(separator + digits + rest, separator) == (digits, rest)
}

proof fn no_digits_after(text: [u8], separator: [u8]) {
  about digits_after(text, separator)
  claim if separator.size == 1 and digits_after(text, separator) is not none {
    text.size > 1 and text[0] == separator[0] and digit.has(text[1])
  }
}

proof fn magnitude_is_read(magnitude: Magnitude, rest: [u8]) {
  require magnitude.is_valid(), ends_a_number(rest)
  claim leading_magnitude(magnitude.text() + rest) == (magnitude, rest)

  // In each form, every run of digits is read whole, and stops at the sign that follows it.
  if magnitude is :whole(digits) { digits_are_read(digits, rest) }
  if magnitude is :decimal(whole, decimals) {
    digits_are_read(whole, "." + decimals + rest)
    digits_after_are_read(".", decimals, rest)
  }

  if magnitude is :fraction(above, below) {
    digits_are_read(above, "/" + below + rest)
    digits_after_are_read("/", below, rest)
  }

  if magnitude is :mixed(whole, joint, above, below) {
    digits_are_read(whole, [joint] + above + ("/" + below + rest))
    digits_after_are_read([joint], above, "/" + below + rest)
    digits_after_are_read("/", below, rest)
  }
}

proof fn whole_deviation_is_read(high: [u8], low: [u8], after: [u8]) {
  spec rest = "/" + (low + after)
  spec text = "+" + high + rest

  require is_number(high), is_number(low), number(high) > number(low)
  require ends_a_number(after), not unspaced(after).starts_with("/")

  claim upper_deviation(text) == (Numeral { sign: :plus, magnitude: :whole(high) }, rest)

  // As a fraction it would be above 1.
  gap_is_skipped("", text)
  digits_are_read(high, rest)
  digits_after_are_read("/", low, after)
  prove leading_magnitude(high + rest).0 == :fraction(high, low)
  prove leading_numeral(text) is none

  digits_after_are_read("+", high, rest)
}
