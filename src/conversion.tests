import ./precision { Division }
import ./samples { parse_measurement }

fn converted(source: Str, unit: Unit, precision: Precision) -> Text {
  "{convert(parse_measurement(source), unit, precision)}"
}

test "a size rounds to the nearest figure, a maximum down and a minimum up" {
  expect converted("100 mm", :inch, :decimals(2)) == "3.94 in"
  expect converted("100 mm max", :inch, :decimals(2)) == "3.93 in max"
  expect converted("100 mm", :inch, :decimals(1)) == "3.9 in"
  expect converted("100 mm min", :inch, :decimals(1)) == "4.0 in min"
  expect converted("100 mm max", :inch, :fractions(:sixteenths)) == "3 7/8 in max"
}

test "below zero, down is still colder" {
  expect converted("0 F max", :celsius, :decimals(0)) == "-18 °C max"
  expect converted("0 F min", :celsius, :decimals(0)) == "-17 °C min"
}

test "a limit that converts exactly stays put, and one that's a hair off doesn't" {
  expect converted("76.2 mm max", :inch, :decimals(3)) == "3.000 in max"
  expect converted("76.2 mm min", :inch, :decimals(3)) == "3.000 in min"
  expect converted("76.199999999999999999999 mm max", :inch, :decimals(3)) == "2.999 in max"
  expect converted("76.200000000000000000001 mm min", :inch, :decimals(3)) == "3.001 in min"
}

test "a tolerance becomes two limits, which are rounded inward" {
  expect converted("25 ±0.1 mm", :inch, :decimals(3)) == "0.981 to 0.988 in"
  expect converted("1/2 +1/32/-0 in", :millimeter, :decimals(1)) == "12.7 to 13.4 mm"
  expect converted("20 ±5 C", :fahrenheit, :decimals(0)) == "59 to 77 °F"
}

type Tenths = Int where 0 <= it <= 3000

// Names the mark on a rule that has `parts` marks to the inch.
fn mark_name(mark: Int, parts: Int) -> Text {
  var above = mark % parts, below = parts
  if above == 0 { return "{mark / parts}" }
  while above % 2 == 0 { (above, below) = (above / 2, below / 2) }
  if mark < parts { "{above}/{below}" } else { "{mark / parts} {above}/{below}" }
}

test "limits match a walk along the marks of a rule" (tenths_of_mm: Tenths, division: Division) {
  var last_below = 0, first_above = 0
  while (last_below + 1) * 254 <= tenths_of_mm * division.parts { last_below += 1 }
  while first_above * 254 < tenths_of_mm * division.parts { first_above += 1 }

  size = "{tenths_of_mm / 10}.{tenths_of_mm % 10} mm"
  expect converted("{size} max", :inch, :fractions(division))
    == "{mark_name(last_below, division.parts)} in max"
  expect converted("{size} min", :inch, :fractions(division))
    == "{mark_name(first_above, division.parts)} in min"
}
