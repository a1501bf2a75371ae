import ./fraction { ratio }
import ./samples { Digits, Dimensions, Sample, parse_measurement }
import ./units { usual_partner }

type Term = Int where 0 <= it <= 40

fn tidied(typed: Str) -> Text { "{parse_value(typed)}" }

test "nominal sizes keep the digits that were typed" {
  expect tidied(" 12.50mm ") == "12.50 mm"
  expect tidied(".5\"") == "0.5 in"
  expect tidied("−40\u{a0}C") == "-40 °C"
  expect tidied("3/8 in") == "3/8 in"
  expect tidied(each("1 3/8 in", "1-3/8in")) == "1 3/8 in"
  expect tidied("-1 1/2 in") == "-1 1/2 in"
  expect tidied("123456789012345678901234567890.5 m") == "123456789012345678901234567890.5 m"
}

test "a limit is marked before or after its value" {
  expect tidied(each("max 5 kg", "5 kg MAX", "<=5kg", "≤ 5 kg", "Maximum 5 kg")) == "5 kg max"
  expect tidied(each("min 5 in", "5 in min", ">=5in", "≥ 5 in", "5 in minimum")) == "5 in min"
}

test "the /min of a unit never makes a minimum" {
  expect tidied(each("40 L/min", "40l/MIN", "40 L / min", "40 L/min.")) == "40 L/min"
  expect tidied(each("min 40 L/min", "40 L/min min", ">= 40 L/min")) == "40 L/min min"
  expect tidied(each("max 40 L/min", "40 L/min max")) == "40 L/min max"
  expect tidied("30 to 40 ft3/min") == "30 to 40 ft³/min"
  expect tidied(each("40 mm/min", "40/min", "40 L/minimum", "40 L/-min")) fails Mistake.unknown_unit
  expect "{parse_measurement("10.5 gal/min", :gal_per_min, :maximum)}" == "10.5 US gal/min max"
}

test "a range has three forms" {
  expect tidied(each("-10 to 40 C", "-10..40C", "-10–40 °C")) == "-10 to 40 °C"
  expect tidied(each("25±0.1mm", "25 +- 0.1 mm", "25 +/-0.1 mm")) == "25 ±0.1 mm"
  expect tidied("25 +0.2/0 mm") == "25 +0.2/-0 mm"
  expect tidied("1 1/2 +1/16/-1/32 in") == "1 1/2 +1/16/-1/32 in"
}

test "both deviations may be on one side of the size" {
  shaft = parse_measurement("25 -0.02/-0.04 mm")
  expect shaft.low is some(low) and low.equals(ratio(2496, 100))
  expect shaft.high is some(high) and high.equals(ratio(2498, 100))
}

test "whole-number deviations aren't taken for a fraction" {
  expect tidied("25 +2/0 mm") == "25 +2/-0 mm"
  expect tidied("25 +2/1 mm") == "25 +2/+1 mm"
  expect tidied("1 +1/8/0 in") == "1 +1/8/-0 in"
  expect tidied("1 +1/2 in") fails Mistake.bad_range
  expect tidied(each("25 +2/2 mm", "25 +2/4 mm", "25 -2/1 mm")) fails Mistake.empty_range
  expect tidied(
    each("1 +5/4/0 in", "1 +2/16/0 in", "1 +3/1/2 in", "1 +5/4 / -0 in")
  ) fails Mistake.bad_fraction
}

fn accepted(typed: Str) -> Value? {
  parse_value(typed) catch Mistake(_) { none }
}

test "a lower deviation with no sign is read as it is with a plus, whatever their digits" (
  upper_steps: Term,
  lower_steps: Term,
) {
  for upper in Digits.all.map(digits => digits.write(upper_steps)) {
    for lower in Digits.all.map(digits => digits.write(lower_steps)) {
      // In +2/1/2, either slash could be the fraction's.
      is_unclear = upper.to_int() is not none and lower.contains("/") and not lower.contains(" ")
      for start in ["25 +", "25+", "2 1/2 +", "25 -"] {
        for unit in [" mm", `"`, " L/min"] {
          typed = "{start}{upper}/{lower}{unit}"
          expected = if is_unclear { none } else { accepted("{start}{upper}/+{lower}{unit}") }
          expect (typed, accepted(typed)) == (typed, expected)
        }
      }
    }
  }
}

test "text that could be misread is refused" {
  expect tidied(each("", "mm", "max", "- 5 mm", "5 to mm")) fails Mistake.no_number
  expect tidied("1,250 mm") fails Mistake.comma
  expect tidied(
    each("1/0 in", "1 9/8 in", "0-1/2 in", "6/16 in", "11/8 in")
  ) fails Mistake.bad_fraction
  expect tidied(each("10-20 mm", "25 +0.2 mm")) fails Mistake.bad_range
  expect tidied(each("25", "25 min")) fails Mistake.no_unit
  expect tidied(
    each("5 cubits", "1 250 mm", "5 ft 3 in", "1e3 mm", "5 mm <=")
  ) fails Mistake.unknown_unit
  expect tidied("max 1 to 2 mm") fails Mistake.range_as_limit
  expect tidied(each("2 to 1 mm", "1 to 1.0 mm", "5 ±0 mm", "5 ±-1 mm")) fails Mistake.empty_range
}

test "a point that may not be a decimal point is refused" {
  expect tidied(each("0...10 bar", "-10 ...40 C", "1 ... 5 mm")) fails Mistake.bad_range
  expect tidied(each("min.5 mm", "Max.25 kg")) fails Mistake.no_number
  expect tidied(each("0.. .5 mm", "0 to .5 mm")) == "0 to 0.5 mm"
  expect tidied(each("max .5 mm", "<=.5 mm")) == "0.5 mm max"
}

test "a product, a count or another prefix isn't read as a known unit" {
  expect tidied(each("5 m·m", "25 mm*2", "5 mPa *", "5 Ml", "45 °N")) fails Mistake.unknown_unit
}

fn complaint(typed: Str, implied_unit: Unit? = none) -> Text {
  _ = parse_value(typed, implied_unit) catch mistake { return mistake.message }
  "none"
}

test "a unit that may be meant as another is refused, with the spelling to use" {
  expect complaint("50 G max").ends_with("write g.")
  expect complaint("5 ML").ends_with("write mL.")
  expect complaint("20 NM").ends_with("write Nm.")
  expect complaint("5 kn.").ends_with("write kN.")
}

test "a fraction is refused unless it's in lowest terms, above 0 and below 1" {
  typed = each(
    "30/50 psi",
    "18/22 Nm",
    "10/16 bar",
    "50/30 psi",
    "0/1 bar",
    "8/16 in",
    "5/4 in",
    "1 2/8 in",
    "1 ±2/64 in",
    "1/2 x 6/8 in",
  )
  expect complaint(typed).contains("lowest terms")
  expect complaint(typed).contains("two rows or a range")
}

test "wherever a fraction is typed, it's either printed as it was typed or refused" (
  whole: Term,
  above: Term,
  below: Term,
) {
  is_sound = 0 < above < below and above.gcd(below) == 1
  for figure in ["{above}/{below}", "{whole + 1} {above}/{below}"] {
    for place in [
      "F in", "-F in", "F in max", "F to 99 in", "-1 to F in", "F ±1 in", "1 ±F in", "F +1/-0 in",
      "1 +F/-0 in", "1 +0/-F in", "F × 1 in", "1 × F in", "1 × 1 × F in min",
    ] {
      typed = place.replace("F", figure)
      if is_sound {
        expect tidied(typed) == typed
      } else {
        expect tidied(typed) fails Mistake.bad_fraction
      }
    }
  }
}

test "other capitals are still read" {
  expect ["50 g max", "5 ml", "20 Nm", "20 N-M", "5 KN", "5 KG", "5 MM"].map(typed => tidied(typed))
    == ["50 g max", "5 mL", "20 N·m", "20 N·m", "5 kN", "5 kg", "5 mm"]
}

// Every way to write the text in small letters and capitals.
fn casings(text: Str) -> List<Text> {
  var found: List<Text> = [""]
  for char in text.chars {
    letter = "{char}"
    found = found.flat_map(start => [start + letter.lower_ascii(), start + letter.upper_ascii()])
  }

  Set.of(found).keys()
}

test "in any case and any place, a unit is read as itself unless that spelling has another meaning" {
  // Gravities, megaliters, nautical miles, knots, nanometers, megameters and millipascals.
  others = ["G", "ML", "Ml", "NM", "kn", "nm", "Mm", "Mm²", "mPa"]
  for unit in Unit.all {
    for spelling in casings(unit.symbol) + casings(unit.symbol.replace("·", "")) {
      for typed in ["5 U", "5U.", "5 U max", "min 5 U.", "5. U", "1 to 2 U *"] {
        for implied_unit in [none, usual_partner(unit)] {
          text = typed.replace("U", spelling)
          found: Unit? = parse_measurement(text, implied_unit).unit catch Mistake(_) { none }
          expect (text, found) == (text, if others.has(spelling) { none } else { unit })
        }
      }
    }
  }
}

test "a unit and a kind are implied only where the text has none" {
  expect "{parse_measurement("3/8", :inch, :maximum)}" == "3/8 in max"
  expect "{parse_measurement("2 ft min", :inch, :maximum)}" == "2 ft min"
}

const pieces = [
  "0", "1", "3", "16", "2.50", "3/8", " ", " ", "/", ".", "-", "+", "/-", "±", " to ", "max", "é",
  "x",
]

test "whatever is accepted reads back the same from its printed text" (
  choices: List<u8>,
  unit: Unit,
) {
  typed = choices.first_items(8).map(choice => pieces[choice % pieces.size]).join("")
  parsed = parse_value(typed, unit) catch Mistake(_) { return }
  expect parse_value("{parsed}") == parsed
}

test "odd spaces and a true minus sign don't change what's read" (sample: Sample) {
  printed = "{sample.measurement()}"
  for space in [" ", "  ", "\t", "\u{a0}", "\u{2009}", " \u{202f}"] {
    expect tidied(printed.replace(" ", space)) == printed
    expect tidied("{space}{printed.replace("-", "−")}{space}") == printed
  }
}

test "dimensions are printed in the order typed, with one unit and one min or max" {
  expect tidied("120 x 80 x 40 mm") == "120 × 80 × 40 mm"
  expect tidied(each("120x80x40mm max", "MAX 120X80×40 MM", "≤120mmx80mmx40mm"))
    == "120 × 80 × 40 mm max"
  expect tidied("min 120 mm X 80 mm X 40 mm") == "120 × 80 × 40 mm min"
  expect tidied(each(`8 1/2" × 11"`, `8-1/2 in. x 11"`)) == "8 1/2 × 11 in"
  expect tidied(".5x2.50 m") == "0.5 × 2.50 m"
}

test "dimensions are two or three lengths above zero, in one unit" {
  expect tidied("1 x 2 x 3 x 4 mm") fails Mistake.four_figures
  expect tidied(
    each("2 m x 80 mm", "1 mm x 2 x 3 mm", "1 x 2 mm x 3 mm", "1 m x 2 mm x 3 m")
  ) fails Mistake.mixed_units
  expect tidied(each("2 x 5 kg", "2 x 5 mm2", "2 m/s x 5 m/s")) fails Mistake.not_lengths
  expect tidied(
    each("120 x 80 +-1 mm", "120 ±1 x 80 mm", "1 x 2 to 3 x 4 mm", "1 x 2 x 3 +1/-0 mm")
  ) fails Mistake.ranged_figure
  expect tidied(each("120 x 0 mm", "-1 x 2 mm", "1 x 2 x 0.0 mm")) fails Mistake.not_above_zero
  expect tidied(each("120 x mm", "x 80 mm", "1 xx 2 mm", "1 x max 2 mm")) fails Mistake.no_number
  expect tidied(each("120 x 80", "120 mm x 80")) fails Mistake.no_unit
  expect tidied(
    each("1 mm max x 2 mm max", "min 1 x 2 mm max", "1 Mm x 2 mm", "5 lux")
  ) fails Mistake.unknown_unit
}

test "dimensions take a unit and a kind only where they have none" {
  expect "{parse_value("4.7 x 3 1/8", :inch, :maximum)}" == "4.7 × 3 1/8 in max"
  expect "{parse_value("2 x 3 ft min", :inch, :maximum)}" == "2 × 3 ft min"
  expect "{parse_value("2 x 3", :inch, :range)}" == "2 × 3 in"
  expect parse_value("2 in x 3", :inch) fails Mistake.mixed_units
  expect parse_value("2 x 5", :pound) fails Mistake.not_lengths
}

test "each dimension is read as it would be alone, however they're joined" (sample: Dimensions) {
  alone = sample.each_alone().map(typed => parse_measurement(typed))
  for sign in ["x", "X", "×"] {
    for joint in [sign, " {sign} ", "{sign}\u{a0}", "  {sign}"] {
      for repeated in ["", sample.unit().symbol, " {sample.unit().symbol}"] {
        value = parse_value(sample.joined_by(repeated + joint))
        expect value.parts == alone and parse_value("{value}") == value
      }
    }
  }
}
