type Denominator = Int where 1 <= it <= 1000

test "a tenth and two tenths make exactly three tenths" {
  expect ratio(1, 10).plus(ratio(2, 10)).equals(ratio(3, 10))
}

test "fractions are ordered by value" {
  expect ratio(-1, 2).is_below(ratio(-1, 3))
  expect not ratio(2, 4).is_below(ratio(1, 2))
  expect smallest([ratio(3, 8), ratio(1, 3)]) == ratio(1, 3)
  expect ratio(-1, 2).distance_to(ratio(1, 4)).equals(ratio(3, 4))
}

test "lowest terms keep the sign" {
  expect ratio(-12, 16).in_lowest_terms() == ratio(-3, 4)
  expect ratio(0, 16).in_lowest_terms() == ratio(0)
}

test "arithmetic can be undone exactly" (a: Int, b: Denominator, c: Int, d: Denominator) {
  start = ratio(a, b)
  expect start.plus(ratio(c, d)).minus(ratio(c, d)).equals(start)
  expect start.scaled(times: b, over: d).scaled(times: d, over: b).equals(start)
  expect start.in_lowest_terms().equals(start)
}
