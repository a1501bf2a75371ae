import ./conversion { convert }
import ./samples { Sample, parse_measurement }

fn false_precision(source: Str, partner: Str) -> Bool {
  has_false_precision(parse_measurement(source), parse_measurement(partner))
}

fn too_coarse(source: Str, partner: Str) -> Bool {
  is_too_coarse(parse_measurement(source), parse_measurement(partner))
}

fn best_fit(typed: Str, unit: Unit, notation: Notation) -> Text {
  source = parse_measurement(typed)
  "{convert(source, unit, best_precision([source], unit, notation))}"
}

test "digits that the source can't support are false precision" {
  expect false_precision("100 mm", "3.937 in") and not false_precision("100 mm", "3.94 in")
  expect not false_precision("100.0 mm", "3.937 in")
  expect false_precision("2 m", "78 47/64 in")
  expect false_precision("20 C", "68.0 F")
}

test "whole numbers and exact conversions aren't false precision, unless they're padded" {
  expect not false_precision("2 in", each("51 mm", "50.8 mm"))
  expect false_precision("2 in", "50.80 mm")
  expect not false_precision("3/8 in", each("9.5 mm", "9.525 mm"))
}

test "a step is false precision only if it's over ten times finer than the resolution" {
  expect false_precision("20 m", "21.9 yd") and not false_precision("2 m", "2.2 yd")
  expect not false_precision("100 mm", "3 237/254 in") and false_precision("100 mm", "3 239/255 in")
}

test "a range is let off only if both ends are exact, and one of them needs its last digit" {
  expect not false_precision("2 to 5 in", "50.8 to 127.0 mm")
  expect false_precision("2 to 5 in", "50.80 to 127.00 mm")
  expect false_precision("127 to 200 mm", "5.000 to 7.874 in")
}

test "a figure that rounding has moved far is too coarse" {
  expect too_coarse("30 mm", "1 in")
  expect too_coarse("1 mm max", "0.0 in max")
  expect too_coarse("3/8 in", "10 mm")
  expect not too_coarse("100 mm", "4 in")
  expect not too_coarse("10 mm", "3/8 in")
}

test "a range that loses over half of its width is too coarse" {
  expect too_coarse("25.2 to 25.9 mm", "1.00 to 1.01 in")
  expect not too_coarse("25.3 to 25.7 mm", "1.00 to 1.01 in")
}

test "the best precision follows the source's digits" {
  expect best_fit("100 mm", :inch, :decimals) == "3.94 in"
  expect best_fit("100.00 mm", :inch, :decimals) == "3.9370 in"
  expect best_fit("100 mm", :inch, :fractions) == "3 15/16 in"
  expect best_fit("1/2 in", :millimeter, :decimals) == "12.7 mm"
  expect best_fit("-10 to 40 C", :fahrenheit, :decimals) == "14 to 104 °F"
}

test "the best decimals never mislead or lose a range" (sample: Sample) {
  source = sample.measurement()
  for unit in source.unit.partners() {
    partner = convert(source, unit, best_precision([source], unit, :decimals))
    expect not partner.is_empty_range()
    expect not has_false_precision(source, partner) and not is_too_coarse(source, partner)
  }
}
