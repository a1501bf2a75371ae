import ./fraction { ratio }

// Returns the value rounded down, to the nearest and up.
fn roundings(exact: Fraction, precision: Precision) -> Text {
  [Direction.down, :nearest, :up]
    .map(direction => "{Figure.rounded(exact, precision, direction)}")
    .join(", ")
}

test "decimals are rounded in each direction, and keep their trailing zeros" {
  expect roundings(ratio(1000, 254), :decimals(2)) == "3.93, 3.94, 3.94"
  expect roundings(ratio(1, 254), :decimals(3)) == "0.003, 0.004, 0.004"
  expect roundings(ratio(9999, 1000), :decimals(1)) == "9.9, 10.0, 10.0"
  expect roundings(ratio(1, 2), :decimals(3)) == "0.500, 0.500, 0.500"
}

test "fractions are printed as mixed numbers in lowest terms" {
  expect roundings(ratio(1000, 254), :fractions(:sixteenths)) == "3 7/8, 3 15/16, 3 15/16"
  expect roundings(ratio(250, 254), :fractions(:eighths)) == "7/8, 1, 1"
  expect roundings(ratio(-13, 10), :fractions(:quarters)) == "-1 1/2, -1 1/4, -1 1/4"
}

test "a tie goes away from zero, and zero has no sign" {
  expect roundings(ratio(5, 2), :decimals(0)) == "2, 3, 3"
  expect roundings(ratio(-5, 2), :decimals(0)) == "-3, -3, -2"
  expect roundings(ratio(-1, 100), :decimals(1)) == "-0.1, 0.0, 0.0"
}

test "a figure's step is the one that a reader sees" {
  expect Figure.rounded(ratio(1, 2), :decimals(2), :nearest).step() == ratio(1, 100)
  expect Figure.rounded(ratio(3, 8), :fractions(:sixty_fourths), :nearest).step() == ratio(1, 8)
}
