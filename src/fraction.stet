// Exact fractions of any size.
import big { Integer }

// A fraction isn't kept in lowest terms, so compare values with `equals` and not with `==`.
pub type Fraction { pub readonly numerator: Integer, pub readonly denominator: Integer }
  claim @denominator.value() > 0

pub fn Fraction.new(take numerator: Integer, take denominator: Integer) -> Fraction {
  require not denominator.negative and not denominator.is_zero()

  Fraction { numerator, denominator }
}

pub fn ratio(numerator: Int, denominator: Int = 1) -> Fraction {
  require denominator > 0

  Fraction { numerator: Integer.from_int(numerator), denominator: Integer.from_int(denominator) }
}

pub fn Fraction.plus(self, other: Fraction) -> Fraction {
  Fraction {
    numerator: @numerator.mul(other.denominator).add(other.numerator.mul(@denominator)),
    denominator: @denominator.mul(other.denominator),
  }
}

pub fn Fraction.negated(self) -> Fraction {
  Fraction { numerator: @numerator.neg(), denominator: @denominator }
}

pub fn Fraction.minus(self, other: Fraction) -> Fraction { @plus(other.negated()) }

pub fn Fraction.abs(self) -> Fraction {
  Fraction { numerator: @numerator.abs(), denominator: @denominator }
}

pub fn Fraction.distance_to(self, other: Fraction) -> Fraction { @minus(other).abs() }

pub fn Fraction.scaled(self, times: Int = 1, over: Int = 1) -> Fraction {
  require over > 0

  Fraction { numerator: @numerator.mul_int(times), denominator: @denominator.mul_int(over) }
}

pub fn Fraction.in_lowest_terms(self) -> Fraction {
  common = @numerator.magnitude.gcd(@denominator.magnitude).to_integer()
  Fraction(divide(@numerator, common, :down), divide(@denominator, common, :down))
}

pub fn Fraction.to_whole(self, rounding: Round) -> Integer {
  divide(@numerator, @denominator, rounding)
}

fn divide(dividend: Integer, divisor: Integer, rounding: Round) -> Integer {
  dividend.div_rounded(divisor, rounding) else panic("a denominator and its factors aren't zero")
}

pub fn Fraction.is_at_most(self, other: Fraction) -> Bool {
  claim result == at_most(@exact(), other.exact())

  @numerator.mul(other.denominator).compare(other.numerator.mul(@denominator)) <= 0
}

pub fn Fraction.is_below(self, other: Fraction) -> Bool { not other.is_at_most(self) }

pub fn Fraction.equals(self, other: Fraction) -> Bool {
  @is_at_most(other) and other.is_at_most(self)
}

pub fn smallest(values: [Fraction]) -> Fraction {
  require not values.is_empty()

  var least = values[0]
  for value in values[1..] {
    if value.is_below(least) { least = value }
  }

  least
}

// A fraction as claims see it, in the prover's own unlimited integers.
pub spec data Rational { top: Int, bottom: Int }

pub spec fn Fraction.exact(self) -> Rational {
  Rational { top: @numerator.value(), bottom: @denominator.value() }
}

pub spec fn at_most(a: Rational, b: Rational) -> Bool { a.top * b.bottom <= b.top * a.bottom }

pub spec fn same_value(a: Rational, b: Rational) -> Bool { a.top * b.bottom == b.top * a.bottom }
