import ./parse { parse_measurement }
import ./samples { Sample }

fn entry_after(source: Str, adjustments: [Adjustment]) -> Entry {
  var entry = Entry("Width", parse_measurement(source))
  for adjustment in adjustments { entry = entry.adjusted(adjustment) }
  entry
}

fn shown(entry: Entry) -> (Text, Flag?) {
  row = Row(entry)
  (if row.partner() is some(partner) { "{partner}" } else { "" }, row.flag)
}

test "a range is flagged once its rounded ends meet or cross" {
  expect shown(entry_after("25 ±0.1 mm", [])) == ("0.981 to 0.988 in", none)
  expect shown(entry_after("25 ±0.1 mm", [:coarser])) == ("", :vanished)
  expect shown(entry_after("25.4 ±0.1 mm", [:coarser])) == ("", :vanished)
  expect shown(entry_after("25 ±0.01 mm", [:other_notation])) == ("", :vanished)
}

test "misleading precision is flagged, and the best fit clears it" {
  expect shown(entry_after("30 mm", [:finer])) == ("1.181 in", :too_fine)
  expect shown(entry_after("30 mm", [:coarser, :coarser, :coarser])) == ("1 in", :too_coarse)
  expect shown(entry_after("30 mm", [:finer, :best_fit])) == ("1.18 in", none)
}

test "a source with few digits starts close to its value" {
  for (source, partner) in [
    ("1 mi max", "1.6 km max"),
    ("1 m min", "3.3 ft min"),
    ("2 kg max", "4.4 lb max"),
    ("3 m", "9.8 ft"),
    ("-3 m", "-9.8 ft"),
    ("0.1 to 10 bar", "1.5 to 145.0 psi"),
    ("-10 to -0.1 bar", "-145.0 to -1.5 psi"),
    ("5.1 ±5.0 bar", "1.5 to 146.4 psi"),
    ("412 mm max", "16.22 in max"),
  ] {
    expect shown(entry_after(source, [])) == ("{partner}", none)
  }
}

test "a zero or a temperature asks for no more digits" {
  expect shown(entry_after("0 to 10 bar", [])) == ("0 to 145 psi", none)
  expect shown(entry_after("0 m", [])) == ("0 ft", none)
  expect shown(entry_after("1 C min", [])) == ("34 °F min", none)
}

test "a figure that's far off is flagged, however few digits its source has" {
  expect shown(entry_after("1 mi max", [:coarser])) == ("1 km max", :too_coarse)
  expect shown(entry_after("1 mi max", [:coarser, :best_fit])) == ("1.6 km max", none)
  expect shown(entry_after("1 mi max", [:coarser, :best_fit, :finer])) == ("1.60 km max", :too_fine)
}

test "a revised source keeps its partner's settings, unless it needs another unit" {
  entry = entry_after("100 mm", [:other_notation])
  expect shown(entry.revised("Width", parse_measurement("50 mm"))) == ("1 31/32 in", none)
  expect shown(entry.revised("Width", parse_measurement("2.00 in"))) == ("50.8 mm", none)
}

test "after any adjustments, a tour of the units ends where it began" (
  sample: Sample,
  adjustments: List<Adjustment>,
) {
  var entry = Entry("Width", sample.measurement())
  for adjustment in adjustments { entry = entry.adjusted(adjustment) }
  before = Row(entry)
  for _ in entry.source.unit.partners() { entry = entry.adjusted(:next_unit) }
  expect Row(entry) == before and entry.source == sample.measurement()
}

test "an override is checked again whenever its source is revised" {
  entry = Entry { ..entry_after("25 mm", []), override: parse_measurement("1 in") }
  expect shown(entry) == ("1 in", none)
  expect shown(entry.revised("Width", parse_measurement("28 mm"))) == ("1 in", :disagrees)
  expect shown(entry.revised("Width", parse_measurement("25 kg"))) == ("1 in", :mismatched)
}

test "an override can stand in for a range that has vanished" {
  entry = Entry {
    ..entry_after("25 ±0.1 mm", [:coarser]),
    override: parse_measurement("0.984 ±0.003 in"),
  }

  expect shown(entry) == ("0.984 ±0.003 in", none)
}
