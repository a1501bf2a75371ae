// The digits that a figure is printed with, and why they have its value.
part of figure

spec fn decimal_magnitude(steps: Int, places: Int) -> Magnitude {
  opaque

  require steps >= 0, places >= 0
  claim result.is_valid() and result is :whole(_) | :decimal(_, _)
  claim result.value() == Rational { top: steps, bottom: big.power(10, places) }

  digits = zero_padded(steps, places + 1)
  point = digits.size - places
  decimal_back(steps)
  leading_zeros_add_nothing(places + 1 - decimal(steps).size, decimal(steps))
  prove digits[..point] + digits[point..] == digits
  if places == 0 { :whole(digits) } else { :decimal(digits[..point], digits[point..]) }
}

spec fn mixed_magnitude(top: Int, bottom: Int) -> Magnitude {
  opaque

  require top >= 0, bottom > 0
  claim result.value() == Rational { top, bottom }
  claim if result.value().is_reduced() { result.is_valid() }
  claim (result is :fraction(_, _) | :mixed(_, _, _, _)) == (bottom != 1)

  (whole, above) = (top / bottom, top % bottom)
  decimal_back(whole)
  decimal_back(above)
  decimal_back(bottom)
  if bottom == 1 { return :whole(decimal(whole)) }
  if whole == 0 { return :fraction(decimal(above), decimal(bottom)) }
  :mixed(decimal(whole), ' ', decimal(above), decimal(bottom))
}

proof fn leading_zeros_add_nothing(count: Int, digits: [u8]) {
  decreases max(count, 0) + digits.size
  claim number(repeated_byte('0', count) + digits) == number(digits)

  if digits.size > 0 {
    leading_zeros_add_nothing(count, digits[..digits.size - 1])
  } else if count > 0 {
    leading_zeros_add_nothing(count - 1, digits)
  }
}

proof fn places_of_power(places: Int) {
  require places >= 0
  claim places_of(big.power(10, places)) == places

  if places > 0 { places_of_power(places - 1) }
}

proof fn ascii_char_count(text: [u8]) {
  require every byte in text { byte < 128 }
  claim text.char_count() == text.size
}

proof fn one_reading(a: Figure, b: Figure, numeral: Numeral) {
  about a.is_read_from(numeral), b.is_read_from(numeral)
  claim if a.is_read_from(numeral) and b.is_read_from(numeral) { a == b }

  fraction.same_terms_are_equal(a.value, b.value)
}

proof fn what_is_read_prints_alike(figure: Figure, numeral: Numeral) {
  about figure.is_read_from(numeral), figure.numeral()
  claim if figure.is_read_from(numeral) { figure.is_read_from(figure.numeral()) }
}
