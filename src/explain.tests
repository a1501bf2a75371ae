import ./parse { parse_value }
import ./measured_row { Adjustment }
import ./samples { Dimensions, Sample }

fn entry(source: Str) -> Entry { Entry("Width", parse_value(source)) }

test "the exact value ends in an ellipsis only if digits are left out" {
  expect exact_value(MeasuredRow(entry("25 ±0.1 mm"))) == "0.980314… to 0.988188… in"
  expect exact_value(MeasuredRow(entry("3/8 in"))) == "9.525 mm"
  expect exact_value(MeasuredRow(entry("100 in"))) == "2540 mm"
  expect exact_value(MeasuredRow(entry("0 F"))) == "-17.7777… °C"
  expect exact_value(MeasuredRow(entry("120 x 127 x 40 mm max"))) == "4.72440… × 5 × 1.57480… in"
}

test "the rounded value says which way it went" {
  expect rounded_value(MeasuredRow(entry("100 mm max")))
    == "3.93 in max (downward, in steps of 0.01)"
  expect rounded_value(MeasuredRow(entry("25 ±0.1 mm").adjusted(:coarser)))
    == "nothing is left (inward, in steps of 0.01)"
}

test "a ± is explained as a size and a tolerance, unless it has vanished" {
  shaft = entry("20 ±0.25 mm").adjusted(:other_form)
  expect exact_value(MeasuredRow(shaft)) == "0.7874015… ±0.0098425… in"
  expect rounded_value(MeasuredRow(shaft)) == "0.7874 ±0.0098 in (inward, in steps of 0.0001)"
  expect rounded_value(MeasuredRow(shaft.adjusted(:coarser).adjusted(:coarser)))
    == "nothing is left (inward, in steps of 0.01)"
  expect exact_value(MeasuredRow(entry("20 ±5 C").adjusted(:other_form))) == "68 ±9 °F"
}

test "the advice for a vanished range names a key that brings it back" {
  expect advice(MeasuredRow(entry("25 ±0.1 mm").adjusted(:coarser)), :needs_precision)
    .contains("Press b")
  expect advice(MeasuredRow(entry("25 ±0.01 mm").adjusted(:other_notation)), :needs_precision)
    .contains("Press f")
}

test "the advice adds b if the decimals that f goes back to are flagged too" {
  row = MeasuredRow(entry("25 ±0.01 mm").adjusted(each(:coarser, :finer)).adjusted(:other_notation))
  expect advice(row, :needs_precision).contains("Press f to use decimals, and then b")
  expect after_advice(row).flag is none
}

test "the advice for a ± leads to its best precision, and keeps the ±" {
  shaft = MeasuredRow(entry("20 ±0.25 mm").adjusted(:other_form).adjusted(:finer))
  expect advice(shaft, :false_precision).ends_with(" Press b for the best precision.")

  // After p the mass is 40 ±1 lb, which is under half of the source's ±2.2 lb.
  coarse = MeasuredRow(entry(each("18 ±1 kg", "25 ±0.1 mm")).adjusted(:other_form))
  expect advice(coarse, :too_coarse).ends_with(" Press b for the best precision.")

  pin = MeasuredRow(entry("6 ±1 mm").adjusted(:other_form).adjusted(:other_notation))
  expect advice(pin, :too_coarse)
    .ends_with(" Press f to use decimals, and then b for the best precision.")
  expect "{after_advice(pin).converted}" == "0.236 ±0.039 in" and after_advice(pin).flag is none
}

test "the advice for an override that's unlike its source says what it has to be" {
  row = MeasuredRow(Entry { ..entry("25 ±0.1 mm"), override: parse_value("1 in") })
  expect advice(row, :unlike_source)
    == "The override has to be a range in inch-based units of length. Press o to retype or clear it."
}

test "the advice for an override with another count of figures says how many it needs" {
  box = MeasuredRow(Entry { ..entry("120 x 80 x 40 mm max"), override: parse_value("4.72 in max") })
  expect advice(box, :unlike_source)
    .contains("has to be 3 dimensions, each a maximum in inch-based")
  width = MeasuredRow(Entry { ..entry("120 mm"), override: parse_value("4.72 x 3.15 in") })
  expect advice(width, :unlike_source).contains("has to be just a nominal size in inch-based")
}

// Presses each key that the row's advice names, in order.
fn after_advice(row: MeasuredRow) -> MeasuredRow {
  flag = row.flag else return row
  var followed = row.entry
  for word in advice(row, flag).words() {
    expect word != "p"
    if word == "f" { followed = followed.adjusted(:other_notation) }
    if word == "b" { followed = followed.adjusted(:best_fit) }
  }

  MeasuredRow(followed)
}

test "after any adjustments, following the advice clears the flag" (
  sample: Sample,
  dimensions: Dimensions,
  adjustments: List<Adjustment>,
) {
  for source in [
    sample.value(),
    Sample { ..sample, shape: :plus_minus }.value(),
    dimensions.value(),
  ] {
    var adjusted = Entry("Width", source)
    for adjustment in adjustments {
      adjusted = adjusted.adjusted(adjustment)
      expect after_advice(MeasuredRow(adjusted)).flag is none
    }
  }
}
