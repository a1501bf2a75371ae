// Reads one number: a decimal, a fraction, or a whole number and a fraction.
part of parse

const digit = ascii_set("0123456789")

fn read_figure(edit scanner: Scanner) -> Figure {
  spec found = reader.leading_numeral(old scanner.rest)
  claim succeeds == (found is not none)
  claim if succeeds and found is some((numeral, rest)) {
    result.is_read_from(numeral) and scanner.rest == rest
  }

  scanner.skip_while(" ")
  spec signed = reader.leading_sign(scanner.rest)
  is_negative = not scanner.eat("+") and scanner.eat("-")
  prove scanner.rest == signed.1 and is_negative == (signed.0 is :minus)
  size = read_unsigned(edit scanner)
  if is_negative { size.negated() } else { size }
}

fn read_unsigned(edit scanner: Scanner) -> Figure {
  spec found = reader.leading_magnitude(old scanner.rest)
  claim succeeds == found.0.is_valid()
  claim if succeeds {
    result.is_read_from(Numeral { sign: :unsigned, magnitude: found.0 }) and scanner.rest == found.1
  }

  proof unfold found.0.value()
  whole = scanner.eat_while(digit)
  prove whole == reader.leading_digits(old scanner.rest)
    and scanner.rest == (old scanner.rest).bytes[whole.size..]
  if eat_digits_after(edit scanner, ".") is some(decimals) {
    return Figure.decimal(integer(whole + decimals), decimals.size)
  }

  if whole.is_empty() { fail Mistake.no_number }
  if eat_digits_after(edit scanner, "/") is some(denominator) {
    return fraction_figure(Integer.from_int(0), integer(whole), integer(denominator))
  }

  read_mixed_number(edit scanner, integer(whole)) else Figure.decimal(integer(whole), 0)
}

// Reads the " 3/8" or "-3/8" that may follow a whole number.
fn read_mixed_number(edit scanner: Scanner, whole: Integer) -> Figure? {
  var ahead = copy scanner
  above = try (eat_digits_after(edit ahead, " ") else eat_digits_after(edit ahead, "-"))
  below = try eat_digits_after(edit ahead, "/")
  scanner = ahead

  if whole.is_zero() { fail Mistake.bad_fraction }
  fraction_figure(whole, integer(above), integer(below))
}

// Any other fraction would be printed with other numbers, and may be a pair such as 30/50 psi.
fn fraction_figure(whole: Integer, above: Integer, below: Integer) -> Figure {
  if above.sign() <= 0 or above.compare(below) >= 0 { fail Mistake.bad_fraction }
  value = Fraction(whole.mul(below).add(above), below)
  if not value.is_in_lowest_terms() { fail Mistake.bad_fraction }
  Figure.fractional(value)
}

// Consumes nothing unless `separator` and a digit come next.
fn eat_digits_after(edit scanner: Scanner, separator: Str) -> Text? {
  claim if reader.digits_after(old scanner.rest, separator) is some((digits, rest)) {
    result is some(eaten) and eaten == digits and scanner.rest == rest
  } else {
    result is none and scanner.rest == old scanner.rest
  }

  after = try scanner.rest.strip_prefix(separator)
  if not digit.has(try after.get(0)) { return none }
  _ = scanner.eat(separator)
  scanner.eat_while(digit)
}

fn integer(digits: Str) -> Integer {
  claim result.value() == number(digits)

  size = Nat.parse_decimal(digits, system.no_limit) else panic("only digits were scanned")
  size.to_integer()
}
