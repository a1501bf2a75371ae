test "precision moves one step at a time, and stops at the ends" {
  expect Precision.decimals(2).finer() == :decimals(3)
  expect Precision.decimals(0).coarser() is none
  expect Precision.fractions(:eighths).coarser() == :fractions(:quarters)
  expect Precision.fractions(:halves).coarser() is none
  expect Precision.fractions(:hundred_twenty_eighths).finer() is none
}

test "a step is resolved by the coarsest precision that's at least as fine" {
  expect Notation.decimals.resolving(ratio(25)) == :decimals(0)
  expect Notation.decimals.resolving(ratio(1)) == :decimals(0)
  expect Notation.decimals.resolving(ratio(1, 100)) == :decimals(2)
  expect Notation.decimals.resolving(ratio(1, 101)) == :decimals(3)
  expect Notation.fractions.resolving(ratio(1, 16)) == :fractions(:sixteenths)
  expect Notation.fractions.resolving(ratio(1, 17)) == :fractions(:thirty_seconds)
  expect Notation.fractions.resolving(ratio(1, 1000)) == :fractions(:hundred_twenty_eighths)
}

test "a precision is read from its step" {
  expect Precision.from_text("1") == :decimals(0)
  expect Precision.from_text("0.001") == :decimals(3)
  expect Precision.from_text("1/16") == :fractions(:sixteenths)
  expect Precision.from_text(each("", "0.", "0.5", "1/3", "10")) is none
}
