import ./precision { Division }
import ./samples { parse_measurement }

fn converted(source: Str, unit: Unit, precision: Precision) -> Text {
  "{convert(parse_measurement(source), unit, precision)}"
}

test "a size rounds to the nearest figure, a maximum down and a minimum up" {
  expect converted("100 mm", :inch, :decimals(2)) == "3.94 in"
  expect converted("100 mm max", :inch, :decimals(2)) == "3.93 in max"
  expect converted("100 mm", :inch, :decimals(1)) == "3.9 in"
  expect converted("100 mm min", :inch, :decimals(1)) == "4.0 in min"
  expect converted("100 mm max", :inch, :fractions(:sixteenths)) == "3 7/8 in max"
}

test "below zero, down is still colder" {
  expect converted("0 F max", :celsius, :decimals(0)) == "-18 °C max"
  expect converted("0 F min", :celsius, :decimals(0)) == "-17 °C min"
}

test "a limit that converts exactly stays put, and one that's a hair off doesn't" {
  expect converted("76.2 mm max", :inch, :decimals(3)) == "3.000 in max"
  expect converted("76.2 mm min", :inch, :decimals(3)) == "3.000 in min"
  expect converted("76.199999999999999999999 mm max", :inch, :decimals(3)) == "2.999 in max"
  expect converted("76.200000000000000000001 mm min", :inch, :decimals(3)) == "3.001 in min"
}

test "a tolerance becomes two limits, which are rounded inward" {
  expect converted("25 ±0.1 mm", :inch, :decimals(3)) == "0.981 to 0.988 in"
  expect converted("1/2 +1/32/-0 in", :millimeter, :decimals(1)) == "12.7 to 13.4 mm"
  expect converted("20 ±5 C", :fahrenheit, :decimals(0)) == "59 to 77 °F"
}

type Tenths = Int where 0 <= it <= 3000

// Names the mark on a rule that has `parts` marks to the inch.
fn mark_name(mark: Int, parts: Int) -> Text {
  var above = mark % parts, below = parts
  if above == 0 { return "{mark / parts}" }
  while above % 2 == 0 { (above, below) = (above / 2, below / 2) }
  if mark < parts { "{above}/{below}" } else { "{mark / parts} {above}/{below}" }
}

test "limits match a walk along the marks of a rule" (tenths_of_mm: Tenths, division: Division) {
  var last_below = 0, first_above = 0
  while (last_below + 1) * 254 <= tenths_of_mm * division.parts { last_below += 1 }
  while first_above * 254 < tenths_of_mm * division.parts { first_above += 1 }

  size = "{tenths_of_mm / 10}.{tenths_of_mm % 10} mm"
  expect converted("{size} max", :inch, :fractions(division))
    == "{mark_name(last_below, division.parts)} in max"
  expect converted("{size} min", :inch, :fractions(division))
    == "{mark_name(first_above, division.parts)} in min"
}

fn as_plus_minus(source: Str, unit: Unit, precision: Precision) -> Text {
  "{convert_plus_minus(parse_measurement(source), unit, precision)}"
}

test "a ± keeps its form, and a temperature's margin is converted as a difference" {
  expect as_plus_minus("20 ±0.25 mm", :inch, :decimals(4)) == "0.7874 ±0.0098 in"
  expect as_plus_minus("20 ±5 C", :fahrenheit, :decimals(0)) == "68 ±9 °F"
  expect as_plus_minus("-40 ±9 F", :celsius, :decimals(1)) == "-40.0 ±5.0 °C"
}

test "a margin is never rounded up, and gives up what its size has moved" {
  expect as_plus_minus("25 ±0.1 mm", :inch, :decimals(3)) == "0.984 ±0.003 in"
  expect as_plus_minus("25.4 ±0.254 mm", :inch, :decimals(3)) == "1.000 ±0.010 in"
  expect as_plus_minus(each("25.39 ±0.254 mm", "25.41 ±0.254 mm"), :inch, :decimals(3))
    == "1.000 ±0.009 in"
}

test "a ± matches a walk outward from the nearest mark of a rule" (
  tenths_of_mm: Tenths,
  margin: Tenths,
  division: Division,
) {
  (parts, tolerance) = (division.parts, margin + 1)
  nearest = (tenths_of_mm * parts + 127) / 254
  var marks = 0
  while (nearest - marks - 1) * 254 >= (tenths_of_mm - tolerance) * parts
      and (nearest + marks + 1) * 254 <= (tenths_of_mm + tolerance) * parts {
    marks += 1
  }

  source = "{tenths_of_mm / 10}.{tenths_of_mm % 10} ±{tolerance / 10}.{tolerance % 10} mm"
  partner = convert_plus_minus(parse_measurement(source), :inch, :fractions(division))
  expect partner.is_empty_range() == (marks == 0)
  expect marks == 0 or "{partner}" == "{mark_name(nearest, parts)} ±{mark_name(marks, parts)} in"
}
