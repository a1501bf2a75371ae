import ./conversion { convert }
import ./samples { Digits, Sample, parse_measurement }
import ./units { usual_partner }

fn best_conversion(source: Measurement) -> Measurement {
  unit = usual_partner(source.unit)
  convert(source, unit, best_precision([source], unit, :decimals))
}

fn verdict(source_text: Str, typed: Str) -> Flag? {
  source = parse_measurement(source_text)
  check_override(source, parse_measurement(typed), best_conversion(source))
}

test "an override agrees if it's the source, rightly rounded to the digits that were typed" {
  expect verdict("25 mm", each("1 in", "1.0 in", "0.98 in", "63/64 in", "0.08 ft")) is none
  expect verdict("100 mm max", each("3.9 in max", "3.93 in max")) is none
  expect verdict("76.2 mm min", "3 in min") is none
  expect verdict("25 ±0.1 mm", each("0.981 to 0.988 in", "0.984 ±0.003 in")) is none
}

test "at a tie, both neighbors agree" { expect verdict("1/4 in", each("6.3 mm", "6.4 mm")) is none }

test "a typo or a figure from an earlier revision is stale" {
  expect verdict("100 mm", each("3.49 in", "3.93 in", "39.4 in", "-3.94 in")) == :stale_override
  expect verdict("100 mm max", "3.92 in max") == :stale_override
  expect verdict("76.2 mm max", "2.99 in max") == :stale_override
  expect verdict("25 ±0.1 mm", each("0.982 to 0.988 in", "0.984 ±0.002 in")) == :stale_override
}

test "a round figure can't hide a revision" {
  expect verdict("30 mm", "1 in") == :stale_override
  expect verdict("14 mm", "1/2 in") == :stale_override
  expect verdict("1 mi max", "1 km max") == :stale_override
  expect verdict("3 m", "10 ft") is none
  expect verdict("266.7 mm", "10 1/2 in") is none
  expect verdict("270.0 mm", "10 1/2 in") == :rough_override
  expect verdict("100 mm", "4 in") == :rough_override
}

test "an override is rough once either end is off by a whole step of the source" {
  expect verdict("128 mm", "5 in") == :rough_override
  expect verdict(each("126 to 254 mm", "127 to 255 mm"), "5 to 10 in") == :rough_override
  expect verdict("127 to 254 mm", "5 to 10 in") is none
}

test "both ends of an override's range are judged at the finer one's digits" {
  expect verdict("0.5 to 25 bar", "7.3 to 362 psi") == :stale_override
  expect verdict("0.5 to 25 bar", "7.3 to 362.5 psi") is none
}

test "an override isn't rough if the column would show the same" {
  source = parse_measurement("270.0 mm")
  converted = convert(source, :inch, :fractions(:halves))
  expect check_override(source, parse_measurement("10 1/2 in"), converted) is none
}

test "an override that allows more than the source is unsafe, however slightly" {
  expect verdict("100 mm max", each("3.94 in max", "3.9370079 in max")) == :unsafe_override
  expect verdict("0 F min", "-18 C min") == :unsafe_override
  expect verdict("25 ±0.1 mm", each("0.984 ±0.004 in", "0.981 to 0.989 in")) == :unsafe_override
}

test "an override of another kind, quantity or system is unlike its source" {
  expect verdict("100 mm max", each("3.93 in", "3.94 in min", "3.93 lb max", "10 cm max"))
    == :unlike_source
}

test "an override can have false precision too" {
  expect verdict("100 mm", "3.93701 in") == :false_precision
}

test "the table's own figure agrees when it's typed by hand" (sample: Sample) {
  source = sample.measurement()
  expect verdict("{source}", "{best_conversion(source)}") is none
}

test "a margin that could be a whole step wider is stale" {
  expect verdict("20 ±5 C", "68 ±9 F") is none
  expect verdict("20 ±5 C", each("68 ±8 F", "69 ±8 F")) == :stale_override
}

test "a tolerance's size has to agree, as well as its limits" {
  expect verdict("100 +10/-0 mm", "3.94 +0.39/-0 in") is none
  expect verdict("110 +0/-10 mm", "3.94 +0.39/-0 in") == :stale_override
  expect verdict("110 +0/-10 mm", "4.33 +0/-0.39 in") is none
  expect verdict("25 ±0.1 mm", "0.985 +0.003/-0.004 in") is none
  expect verdict("25 ±0.1 mm", "0.983 +0.005/-0.002 in") == :stale_override
}

test "only the limits count if either is written as two limits" {
  expect verdict("110 +0/-10 mm", "3.94 to 4.33 in") is none
  expect verdict("100 to 110 mm", "3.94 +0.39/-0 in") is none
}

type Slip = Int where -2 <= it <= 2

// Each limit is in whole millimeters, and then in hundredths of an inch. Near zero, even the right
// hundredth can be too coarse.
fn is_too_rough(limits: [(Int, Int)]) -> Bool {
  var resolution = 1000  // in µm
  for (millimeters, _) in limits {
    if millimeters != 0 { resolution = min(resolution, millimeters.abs() * 100) }
  }

  limits.any(((millimeters, hundredths)) => {
    moved = (millimeters * 1000 - hundredths * 254).abs()
    moved >= resolution and moved > millimeters.abs() * 20
  })
}

test "any slip in a maximum's last digit is caught" (millimeters: u16, slip: Slip) {
  hundredths = Int(millimeters) * 1000 / 254 + slip
  is_stale_figure = slip < 0 or is_too_rough([(Int(millimeters), hundredths)])
  expected: Flag? = if slip > 0 {
    :unsafe_override
  } else if is_stale_figure {
    :stale_override
  } else {
    none
  }

  expect verdict("{millimeters} mm max", "{Digits.hundredths.write(hundredths)} in max") == expected
}

test "with the right limits, only a size within one step agrees" (millimeters: u16, slip: Slip) {
  exact = Int(millimeters) * 1000  // in 254ths of a hundredth of an inch
  (low, high) = ((exact - 5000).ceil_div(254), (exact + 5000) / 254)
  size = exact / 254 + slip
  (upper, lower) = (Digits.hundredths.write(high - size), Digits.hundredths.write(low - size))
  typed = "{Digits.hundredths.write(size)} +{upper}/{lower} in"
  is_fair = (size * 254 - exact).abs() < 254
    and not is_too_rough([(Int(millimeters) - 5, low), (Int(millimeters) + 5, high)])
  expected: Flag? = if is_fair { none } else { :stale_override }
  for tolerance in ["±5", "+5/-5"] {
    expect verdict("{millimeters} {tolerance} mm", typed) == expected
  }
}
