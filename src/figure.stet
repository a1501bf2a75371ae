// A number as it's printed in a manual, such as 12.50 or 1 3/8.
import big { Integer }
import ./fraction { Fraction, Rational, at_most }
import ./precision { Notation, Precision }

// A decimal's denominator is the power of ten for its places, so 12.50 is 1250/100.
pub type Figure { pub readonly value: Fraction, pub readonly notation: Notation }

pub fn Figure.decimal(take digits: Integer, places: Size) -> Figure {
  Figure { value: Fraction(digits, Precision.decimals(places).denominator()), notation: :decimals }
}

pub fn Figure.fractional(value: Fraction) -> Figure {
  lowest = value.in_lowest_terms()
  is_whole = lowest.denominator.to_int() == 1
  Figure { value: lowest, notation: if is_whole { :decimals } else { :fractions } }
}

pub fn Figure.negated(self) -> Figure { Figure { ..self, value: @value.negated() } }

// Down and up are along the number line, for negative values too.
pub table Direction | rounding: Round {
  down              | :floor
  up                | :ceiling
  nearest           | :half_up
}

// Whether `figure` is the closest figure of this precision to `exact`, in that direction.
pub spec fn is_rounded(
  figure: Fraction,
  exact: Fraction,
  precision: Precision,
  direction: Direction,
) -> Bool {
  Rational { top, bottom } = figure.exact()
  target = exact.exact()
  bottom == precision.steps_per_unit() and match direction {
    :down => at_most(Rational { top, bottom }, target)
      and not at_most(Rational { top: top + 1, bottom }, target)
    :up => at_most(target, Rational { top, bottom })
      and not at_most(target, Rational { top: top - 1, bottom })
    :nearest => at_most(Rational { top: 2 * top - 1, bottom: 2 * bottom }, target)
      and at_most(target, Rational { top: 2 * top + 1, bottom: 2 * bottom })
  }
}

pub fn Figure.rounded(exact: Fraction, precision: Precision, direction: Direction) -> Figure {
  claim is_rounded(result.value, exact, precision, direction)

  denominator = precision.denominator()
  steps = Fraction(exact.numerator.mul(denominator), exact.denominator).to_whole(direction.rounding)
  Figure { value: Fraction(steps, denominator), notation: precision.notation() }
}

// A decimal keeps its trailing zeros, but a fraction is printed in lowest terms.
fn Figure.as_printed(self) -> Fraction {
  if @notation is :decimals { @value } else { @value.in_lowest_terms() }
}

// The precision that a reader sees: 0.01 for 12.50, and 1/8 for 1 3/8.
pub fn Figure.step(self) -> Fraction { Fraction(Integer.from_int(1), @as_printed().denominator) }

// Whether the last digit could be dropped without changing the value, as in 12.50.
pub fn Figure.has_trailing_zero(self) -> Bool {
  printed = "{self}"
  printed.contains(".") and printed.ends_with("0")
}

pub Figure is Shown {
  fn text(self) -> Text {
    size = @as_printed().abs()
    sign = if @value.numerator.negative { "-" } else { "" }
    sign + if @notation is :decimals { decimal_text(size) } else { mixed_number_text(size) }
  }
}

fn decimal_text(size: Fraction) -> Text {
  places = size.denominator.decimal().size - 1
  digits = size.numerator.decimal().pad_start(places + 1, '0')
  point = digits.size - places
  if places == 0 { digits } else { "{digits[..point]}.{digits[point..]}" }
}

fn mixed_number_text(size: Fraction) -> Text {
  whole = size.to_whole(:floor)
  remainder = size.numerator.sub(whole.mul(size.denominator))
  if remainder.is_zero() { return "{whole}" }
  part = "{remainder}/{size.denominator}"
  if whole.is_zero() { part } else { "{whole} {part}" }
}
