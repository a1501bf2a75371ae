// Fractions of the same value can stand in for each other.
part of fraction

pub proof fn equal_sums(a: Rational, b: Rational, like_a: Rational, like_b: Rational) {
  require same_value(a, like_a), same_value(b, like_b)
  claim same_value(a.plus(b), like_a.plus(like_b))
}

pub proof fn equals_compare_alike(a: Rational, like_a: Rational, other: Rational) {
  require same_value(a, like_a), a.bottom > 0, like_a.bottom > 0, other.bottom > 0

  claim at_most(a, other) == at_most(like_a, other)
  claim at_most(other, a) == at_most(other, like_a)
}

pub proof fn same_terms_are_equal(a: Fraction, b: Fraction) {
  claim (a == b) == (a.exact() == b.exact())

  a.numerator.equals_by_value(b.numerator)
  a.denominator.equals_by_value(b.denominator)
}
