// Why dividing by the greatest common factor keeps a fraction's value, and leaves no other.
part of fraction

// What's left of each number once their common factors are taken out.
spec fn cofactors(a: Int, b: Int) -> (Int, Int) {
  require a >= 0, b > 0
  claim result.0 * gcd(a, b) == a, result.1 * gcd(a, b) == b
  claim result.0 >= 0, result.1 > 0, gcd(result.0, result.1) == 1

  common = gcd(a, b)
  gcd_divides(a, b)
  gcd_scales(a / common, b / common, common)
  (a / common, b / common)
}

proof fn gcd_divides(a: Int, b: Int) {
  require a >= 0, b >= 0, a + b > 0
  decreases b
  claim a / gcd(a, b) * gcd(a, b) == a, b / gcd(a, b) * gcd(a, b) == b

  common = gcd(a, b)
  if b > 0 {
    gcd_divides(b, a % b)
    big.division_is_unique(a, common, a / b * (b / common) + a % b / common, 0)
  }
}

proof fn gcd_scales(a: Int, b: Int, factor: Int) {
  require a >= 0, b >= 0, factor > 0
  decreases b
  claim gcd(a * factor, b * factor) == gcd(a, b) * factor

  if b > 0 { gcd_scales(b, a % b, factor) }
}

proof fn exact_quotient(quotient: Int, exact: Int, divisor: Int) {
  require -divisor < quotient * divisor - exact * divisor < divisor

  claim quotient == exact
}
