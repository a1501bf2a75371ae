// Exact fractions of any size.
import big { Integer, Nat }

part proofs/equal_values, proofs/lowest_terms

// A fraction isn't kept in lowest terms, so compare values with `equals` and not with `==`.
pub type Fraction { pub readonly numerator: Integer, pub readonly denominator: Integer }
  claim @denominator.value() > 0

pub fn Fraction.new(take numerator: Integer, take denominator: Integer) -> Fraction {
  require not denominator.negative and not denominator.is_zero()

  Fraction { numerator, denominator }
}

pub fn ratio(numerator: Int, denominator: Int = 1) -> Fraction {
  require denominator > 0

  Fraction { numerator: Integer.from_int(numerator), denominator: Integer.from_int(denominator) }
}

pub fn Fraction.plus(self, other: Fraction) -> Fraction {
  Fraction {
    numerator: @numerator.mul(other.denominator).add(other.numerator.mul(@denominator)),
    denominator: @denominator.mul(other.denominator),
  }
}

pub fn Fraction.negated(self) -> Fraction {
  Fraction { numerator: @numerator.neg(), denominator: @denominator }
}

pub fn Fraction.minus(self, other: Fraction) -> Fraction { @plus(other.negated()) }

pub fn Fraction.abs(self) -> Fraction {
  Fraction { numerator: @numerator.abs(), denominator: @denominator }
}

pub fn Fraction.distance_to(self, other: Fraction) -> Fraction { @minus(other).abs() }

pub fn Fraction.scaled(self, times: Int = 1, over: Int = 1) -> Fraction {
  require over > 0

  Fraction { numerator: @numerator.mul_int(times), denominator: @denominator.mul_int(over) }
}

pub fn Fraction.in_lowest_terms(self) -> Fraction {
  claim result.exact() == @exact().reduced()

  common = common_factor(@numerator.magnitude, @denominator.magnitude).to_integer()
  (top, bottom) = (divide(@numerator, common, :down), divide(@denominator, common, :down))
  proof exact_quotient(top.value(), @exact().reduced().top, common.value())
  proof exact_quotient(bottom.value(), @exact().reduced().bottom, common.value())
  Fraction(top, bottom)
}

pub fn Fraction.is_in_lowest_terms(self) -> Bool {
  claim result == @exact().is_reduced()

  common_factor(@numerator.magnitude, @denominator.magnitude).to_integer().to_int() == 1
}

// `Nat.gcd` has no claim, and every printed fraction rests on this.
fn common_factor(take a: Nat, take b: Nat) -> Nat {
  claim result.value() == gcd(old a.value(), old b.value())

  while a.div_rem(b) is some(division) {
    // Taking a remainder keeps the common factors.
    invariant gcd(a.value(), b.value()) == gcd(old a.value(), old b.value())

    a = replace(edit b, division.remainder)
  }

  a
}

pub fn Fraction.to_whole(self, rounding: Round) -> Integer {
  divide(@numerator, @denominator, rounding)
}

fn divide(dividend: Integer, divisor: Integer, rounding: Round) -> Integer {
  dividend.div_rounded(divisor, rounding) else panic("a denominator and its factors aren't zero")
}

pub fn Fraction.is_at_most(self, other: Fraction) -> Bool {
  claim result == at_most(@exact(), other.exact())

  @numerator.mul(other.denominator).compare(other.numerator.mul(@denominator)) <= 0
}

pub fn Fraction.is_below(self, other: Fraction) -> Bool { not other.is_at_most(self) }

pub fn Fraction.equals(self, other: Fraction) -> Bool {
  @is_at_most(other) and other.is_at_most(self)
}

pub fn smallest(values: [Fraction]) -> Fraction {
  require not values.is_empty()
  claim result.exact() == least_of(values)
  claim values.has(result)

  var least = values[0]
  for done, value in values[1..] {
    invariant least.exact() == least_of(values[..done + 1])

    if value.is_below(least) { least = value }
  }

  least
}

// A fraction as claims see it, in the prover's own unlimited integers.
pub spec data Rational { top: Int, bottom: Int }

pub spec fn Fraction.exact(self) -> Rational {
  Rational { top: @numerator.value(), bottom: @denominator.value() }
}

pub spec fn at_most(a: Rational, b: Rational) -> Bool { a.top * b.bottom <= b.top * a.bottom }

pub spec fn below(a: Rational, b: Rational) -> Bool { not at_most(b, a) }

pub spec fn lesser(a: Rational, b: Rational) -> Rational {
  if below(b, a) { b } else { a }
}

pub spec fn least_of(values: [Fraction]) -> Rational {
  require values.size > 0

  last = values[values.size - 1].exact()
  if values.size == 1 { last } else { lesser(least_of(values[..values.size - 1]), last) }
}

pub spec fn same_value(a: Rational, b: Rational) -> Bool { a.top * b.bottom == b.top * a.bottom }

pub spec fn Rational.negated(self) -> Rational { Rational { top: -@top, bottom: @bottom } }

pub spec fn Rational.abs(self) -> Rational { Rational { top: @top.abs(), bottom: @bottom } }

pub spec fn Rational.scaled(self, times: Int, over: Int) -> Rational {
  Rational { top: @top * times, bottom: @bottom * over }
}

pub spec fn Rational.plus(self, other: Rational) -> Rational {
  Rational { top: @top * other.bottom + other.top * @bottom, bottom: @bottom * other.bottom }
}

pub spec fn Rational.is_reduced(self) -> Bool { gcd(@top.abs(), @bottom) == 1 }

pub spec fn Rational.reduced(self) -> Rational {
  opaque
  spec common = gcd(@top.abs(), @bottom)
  claim if @bottom > 0 {
    result.top * common == @top and result.bottom * common == @bottom
  }

  claim if @bottom > 0 { result.bottom > 0 and (result.top < 0) == (@top < 0) }
  claim if @bottom > 0 { same_value(result, self) and result.is_reduced() }
  claim if @is_reduced() { result == self }

  if @bottom <= 0 { return self }
  (size, bottom) = cofactors(@top.abs(), @bottom)
  Rational { top: if @top < 0 { -size } else { size }, bottom }
}

spec fn gcd(a: Int, b: Int) -> Int {
  decreases max(b, 0)
  claim if a >= 0 and b >= 0 and a + b > 0 { result > 0 }

  if b <= 0 or a < 0 { a } else { gcd(b, a % b) }
}
