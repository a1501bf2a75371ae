// A number as it's printed in a manual, such as 12.50 or 1 3/8.
import big { Integer }
import ./fraction { Fraction, Rational, at_most, same_value }
import ./numeral { Magnitude, Numeral, number }
import ./precision { Notation, Precision }

part proofs/digits

// A decimal's denominator is the power of ten for its places, so 12.50 is 1250/100.
pub type Figure { pub readonly value: Fraction, pub readonly notation: Notation }
  claim if @notation is :decimals {
    @value.exact().bottom == big.power(10, places_of(@value.exact().bottom))
  }

spec fn places_of(denominator: Int) -> Int { signed_decimal(denominator).size - 1 }

pub fn Figure.decimal(take digits: Integer, places: Size) -> Figure {
  claim result.value.exact() == Rational { top: digits.value(), bottom: big.power(10, places) }
  claim result.notation is :decimals

  proof places_of_power(places)
  Figure { value: Fraction(digits, Precision.decimals(places).denominator()), notation: :decimals }
}

pub fn Figure.fractional(take value: Fraction) -> Figure { Figure { value, notation: :fractions } }

pub fn Figure.negated(self) -> Figure { Figure { ..self, value: @value.negated() } }

// Down and up are along the number line, for negative values too.
pub table Direction | rounding: Round {
  down              | :floor
  up                | :ceiling
  nearest           | :half_up
}

// Whether `figure` is the closest figure of this precision to `exact`, in that direction.
pub spec fn is_rounded(
  figure: Fraction,
  exact: Fraction,
  precision: Precision,
  direction: Direction,
) -> Bool {
  Rational { top, bottom } = figure.exact()
  target = exact.exact()
  bottom == precision.steps_per_unit() and match direction {
    :down => at_most(Rational { top, bottom }, target)
      and not at_most(Rational { top: top + 1, bottom }, target)
    :up => at_most(target, Rational { top, bottom })
      and not at_most(target, Rational { top: top - 1, bottom })
    :nearest => at_most(Rational { top: 2 * top - 1, bottom: 2 * bottom }, target)
      and at_most(target, Rational { top: 2 * top + 1, bottom: 2 * bottom })
  }
}

pub fn Figure.rounded(exact: Fraction, precision: Precision, direction: Direction) -> Figure {
  claim is_rounded(result.value, exact, precision, direction)

  denominator = precision.denominator()
  steps = Fraction(exact.numerator.mul(denominator), exact.denominator).to_whole(direction.rounding)
  proof if precision is :decimals(places) { places_of_power(places) }
  Figure { value: Fraction(steps, denominator), notation: precision.notation() }
}

pub spec fn Figure.has_value_of(self, numeral: Numeral) -> Bool {
  numeral.value().bottom > 0 and same_value(numeral.value(), @value.exact())
}

// A typed decimal keeps its trailing zeros, and a typed fraction keeps its denominator.
pub spec fn Figure.is_read_from(self, numeral: Numeral) -> Bool {
  claim if result { @has_value_of(numeral) }

  numeral.is_valid()
    and @value.exact() == numeral.value()
    and (@notation is :fractions) == numeral.is_fraction()
}

// **No fraction that's typed is printed with other numbers.**
pub proof fn typed_fraction_keeps_its_numbers(figure: Figure, typed: Numeral) {
  require figure.is_read_from(typed)
  claim figure.numeral().magnitude.terms() == typed.magnitude.terms()
}

// What's printed for this figure.
pub spec fn Figure.numeral(self) -> Numeral {
  opaque

  // **The digits have the figure's value.**
  claim result.is_valid() and @has_value_of(result)

  // A decimal keeps its trailing zeros, but a fraction is printed in lowest terms.
  claim result.value()
    == if @notation is :decimals { @value.exact() } else { @value.exact().reduced() }
  claim result.is_fraction() == (@notation is :fractions and result.value().bottom != 1)
  claim result.sign == if @value.exact().top < 0 { :minus } else { :unsigned }

  (exact, lowest) = (@value.exact(), @value.exact().reduced())
  magnitude = match @notation {
    :decimals => decimal_magnitude(exact.top.abs(), places_of(exact.bottom))
    :fractions => mixed_magnitude(lowest.top.abs(), lowest.bottom)
  }

  Numeral { sign: if exact.top < 0 { :minus } else { :unsigned }, magnitude }
}

fn Figure.as_printed(self) -> Fraction {
  claim result.exact() == @numeral().value()

  if @notation is :decimals { @value } else { @value.in_lowest_terms() }
}

// The precision that a reader sees: 0.01 for 12.50, and 1/8 for 1 3/8.
pub fn Figure.step(self) -> Fraction {
  claim result.exact() == Rational { top: 1, bottom: @numeral().value().bottom }

  Fraction(Integer.from_int(1), @as_printed().denominator)
}

// Whether the last digit could be dropped without changing the value, as in 12.50.
pub fn Figure.has_trailing_zero(self) -> Bool {
  printed = "{self}"
  printed.contains(".") and printed.ends_with("0")
}

pub Figure is Shown {
  fn text(self) -> Text {
    claim result == @numeral().text()

    size = @as_printed().abs()
    sign = if @value.numerator.sign() < 0 { "-" } else { "" }
    digits = if @notation is :decimals { decimal_text(size) } else { mixed_number_text(size) }
    prove sign == @numeral().sign.text()
    sign + digits
  }
}

fn decimal_text(size: Fraction) -> Text {
  require not size.numerator.negative
  claim result == decimal_magnitude(size.exact().top, places_of(size.exact().bottom)).text()

  places = size.denominator.decimal().size - 1
  digits = size.numerator.decimal().pad_start(places + 1, '0')
  proof ascii_char_count(decimal(size.exact().top))
  point = digits.size - places
  if places == 0 { digits } else { "{digits[..point]}.{digits[point..]}" }
}

fn mixed_number_text(size: Fraction) -> Text {
  require not size.numerator.negative
  claim result == mixed_magnitude(size.exact().top, size.exact().bottom).text()

  whole = size.to_whole(:floor)
  remainder = size.numerator.sub(whole.mul(size.denominator))
  proof big.division_is_unique(
    size.exact().top,
    size.exact().bottom,
    whole.value(),
    remainder.value(),
  )
  if size.denominator.to_int() == 1 { return "{whole}" }
  part = "{remainder}/{size.denominator}"
  if whole.is_zero() { part } else { "{whole} {part}" }
}
