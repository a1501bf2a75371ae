import ./fidelity { distorts_plus_minus, has_false_precision, is_too_coarse }
import ./figure { Figure }
import ./mistake { Mistake }
import ./parse { parse_value }
import ./samples { Dimensions, Sample, first_that_will_do }

fn entry_after(source: Str, adjustments: [Adjustment]) -> Entry {
  var entry = Entry("Width", parse_value(source))
  for adjustment in adjustments { entry = entry.adjusted(adjustment) }
  entry
}

fn shown(entry: Entry) -> (Text, Flag?) {
  row = MeasuredRow(entry)
  (if row.partner() is some(partner) { "{partner}" } else { "" }, row.flag)
}

test "a range is flagged once its rounded ends meet or cross" {
  expect shown(entry_after("25 ±0.1 mm", [])) == ("0.981 to 0.988 in", none)
  expect shown(entry_after("25 ±0.1 mm", [:coarser])) == ("", :needs_precision)
  expect shown(entry_after("25.4 ±0.1 mm", [:coarser])) == ("", :needs_precision)
  expect shown(entry_after("25 ±0.01 mm", [:other_notation])) == ("", :needs_precision)
}

test "misleading precision is flagged, and the best fit clears it" {
  expect shown(entry_after("30 mm", [:finer])) == ("1.181 in", :false_precision)
  expect shown(entry_after("30 mm", [:coarser, :coarser, :coarser])) == ("1 in", :too_coarse)
  expect shown(entry_after("30 mm", [:finer, :best_fit])) == ("1.18 in", none)
}

test "a source with few digits starts close to its value" {
  for (source, partner) in [
    ("1 mi max", "1.6 km max"),
    ("1 m min", "3.3 ft min"),
    ("2 kg max", "4.4 lb max"),
    ("3 m", "9.8 ft"),
    ("-3 m", "-9.8 ft"),
    ("0.1 to 10 bar", "1.5 to 145.0 psi"),
    ("-10 to -0.1 bar", "-145.0 to -1.5 psi"),
    ("5.1 ±5.0 bar", "1.5 to 146.4 psi"),
    ("412 mm max", "16.22 in max"),
  ] {
    expect shown(entry_after(source, [])) == ("{partner}", none)
  }
}

test "any fraction in lowest terms is converted, even one that could be a pair" {
  expect shown(entry_after("3/4 in", [])) == ("19.1 mm", none)
  expect shown(entry_after(`1-3/8"`, [])) == ("34.9 mm", none)
  expect shown(entry_after("1/3 hp", [])) == ("0.25 kW", none)
  expect shown(entry_after("16/25 bar", [])) == ("9.3 psi", none)
}

test "deviations are converted though the lower one has no sign" {
  expect shown(entry_after("25 +2/0 mm", [])) == ("0.99 to 1.06 in", none)
  expect shown(entry_after("25 +2/1 mm", [])) == ("1.024 to 1.062 in", none)
  expect shown(entry_after("1 +1/8/0 in", [])) == ("25.4 to 28.5 mm", none)
}

test "a zero or a temperature asks for no more digits" {
  expect shown(entry_after("0 to 10 bar", [])) == ("0 to 145 psi", none)
  expect shown(entry_after("0 m", [])) == ("0 ft", none)
  expect shown(entry_after("1 C min", [])) == ("34 °F min", none)
}

test "a figure that's far off is flagged, however few digits its source has" {
  expect shown(entry_after("1 mi max", [:coarser])) == ("1 km max", :too_coarse)
  expect shown(entry_after("1 mi max", [:coarser, :best_fit])) == ("1.6 km max", none)
  expect shown(entry_after("1 mi max", [:coarser, :best_fit, :finer]))
    == ("1.60 km max", :false_precision)
}

test "a revised source keeps its partner's settings, unless it needs another unit" {
  entry = entry_after("100 mm", [:other_notation])
  expect shown(entry.revised("Width", parse_value("50 mm"))) == ("1 31/32 in", none)
  expect shown(entry.revised("Width", parse_value("2.00 in"))) == ("50.8 mm", none)
}

test "after any adjustments, a tour of the units ends where it began" (
  sample: Sample,
  adjustments: List<Adjustment>,
) {
  var entry = Entry("Width", sample.value())
  for adjustment in adjustments { entry = entry.adjusted(adjustment) }
  before = MeasuredRow(entry)
  for _ in entry.source.unit().partners() { entry = entry.adjusted(:next_unit) }
  expect MeasuredRow(entry) == before and entry.source == sample.value()
}

test "an override is checked again whenever its source is revised" {
  entry = Entry { ..entry_after("25 mm", []), override: parse_value("1 in") }
  expect shown(entry) == ("1 in", none)
  expect shown(entry.revised("Width", parse_value("28 mm"))) == ("1 in", :stale_override)
  expect shown(entry.revised("Width", parse_value("25 kg"))) == ("1 in", :unlike_source)
}

test "an override can stand in for a range that has vanished" {
  entry = Entry {
    ..entry_after("25 ±0.1 mm", [:coarser]),
    override: parse_value("0.984 ±0.003 in"),
  }

  expect shown(entry) == ("0.984 ±0.003 in", none)
}

test "dimensions start with no flag, and each is rounded in its limit's direction" {
  expect shown(entry_after("120 x 80 x 40 mm", [])) == ("4.72 × 3.15 × 1.57 in", none)
  expect shown(entry_after("120x80x40mm max", [])) == ("4.72 × 3.14 × 1.57 in max", none)
  expect shown(entry_after("120x80x40mm max", [:other_notation]))
    == ("4 23/32 × 3 1/8 × 1 9/16 in max", none)
  expect shown(entry_after("min 120 mm X 80 mm X 40 mm", [])) == ("4.73 × 3.15 × 1.58 in min", none)
  expect shown(entry_after(`8 1/2" × 11"`, [])) == ("215.9 × 279.4 mm", none)
}

test "dimensions are too coarse if any figure is, and have false precision only if all do" {
  plate = "1200 x 800 x 1.5 mm"
  expect shown(entry_after(plate, [])) == ("47.244 × 31.496 × 0.059 in", none)
  expect shown(entry_after(plate, [:finer])).1 == :false_precision
  expect shown(entry_after(plate, [:finer, :best_fit, :coarser]))
    == ("47.24 × 31.50 × 0.06 in", none)
  expect shown(entry_after(plate, [:finer, :best_fit, :coarser, :coarser]))
    == ("47.2 × 31.5 × 0.1 in", :too_coarse)
}

fn with_override(entry: Entry, typed: Str) -> Entry {
  Entry { ..entry, override: parse_value(typed, entry.unit, entry.source.kind()) }
}

fn verdict(source: Str, typed: Str) -> Flag? {
  MeasuredRow(with_override(entry_after(source, []), typed)).flag
}

test "each figure of an override is judged at its own digits, against the one in its place" {
  expect verdict("1200 x 800 x 1.5 mm", "47.24 x 31.5 x 0.06") is none
  expect verdict("1200 x 800 x 1.5 mm", "47.2 x 31.5 x 0.06") == :rough_override
  expect verdict("120 x 80 x 40 mm max", "4.7 x 3.14 x 1.57") is none
  expect verdict("120 x 80 x 40 mm max", "4.72 x 3.10 x 1.57") == :stale_override
  expect verdict("120 x 80 x 40 mm max", "4.72 x 3.10 x 1.58") == :unsafe_override
  expect verdict("120 x 80 x 40 mm", "3.15 x 4.72 x 1.57") == :stale_override
}

test "an override needs as many figures as its source" {
  expect verdict("120 x 80 x 40 mm max", each("4.72 x 3.14", "4.72")) == :unlike_source
  expect verdict(each("120 x 80 mm", "120 mm", "120 ±1 mm"), "4.72 x 3.15 x 1.57") == :unlike_source
}

// The flag for a set of dimensions, as NOTES.md words it.
fn worst_of(alone: [MeasuredRow]) -> Flag? {
  for flag in [
    Flag.unlike_source,
    :unsafe_override,
    :stale_override,
    :rough_override,
    :too_coarse,
  ] {
    if alone.any(row => row.flag == flag) { return flag }
  }

  if alone.all(row => row.flag == :false_precision) { :false_precision } else { none }
}

// A row for each figure, with the unit and the precision of the whole.
fn split_up(entry: Entry, sample: Dimensions) -> List<Entry> {
  sample.each_alone().map(typed => Entry { ..entry, source: parse_value(typed) })
}

test "after any keys, each dimension has the figure and the checks that it would have alone" (
  sample: Dimensions,
  adjustments: List<Adjustment>,
) {
  var entry = Entry("Case", sample.value())
  for adjustment in adjustments {
    entry = entry.adjusted(adjustment)
    alone = split_up(entry, sample).map(one => MeasuredRow(one))
    expect MeasuredRow(entry).converted.parts == alone.flat_map(row => row.converted.parts)
    expect MeasuredRow(entry).flag == worst_of(alone)

    own_best = alone.map(row => row.entry.adjusted(:best_fit).precision)
    expect entry.adjusted(:best_fit).precision
      == own_best.max_by(precision => precision.denominator().to_int() else panic("it's small"))
  }
}

type Slip = Int where -1 <= it <= 1
type Places = Int where 0 <= it <= 5

test "an override that's near its source gets the worst flag that its figures would get alone" (
  sample: Dimensions,
  typing: [(Places, Slip); 3],
) {
  entry = Entry("Case", sample.value())
  singles = split_up(entry, sample)
  figures = List.filled_by(singles.size, index => {
    (places, slip) = typing[index]
    fair = MeasuredRow(Entry { ..singles[index], precision: :decimals(places) }).converted.parts[0]
    Figure.decimal(fair.first_figure().value.numerator.add_int(slip), places)
  })

  typed = figures.map(figure => "{figure}").join(" x ")
  if figures.any(figure => figure.value.numerator.sign() <= 0) {
    expect with_override(entry, typed) fails Mistake.not_above_zero
    return
  }

  alone =
    List.filled_by(singles.size, at => MeasuredRow(with_override(singles[at], "{figures[at]}")))
  expect MeasuredRow(with_override(entry, typed)).flag == worst_of(alone)
}

test "a ± has vanished if no tolerance is left, even where two limits haven't" {
  expect shown(entry_after("25.5 ±0.2 mm", [:coarser])) == ("1.00 to 1.01 in", none)
  expect shown(entry_after("25.5 ±0.2 mm", [:coarser, :other_form])) == ("", :needs_precision)
  expect shown(entry_after("25 ±0.01 mm", [:other_form, :other_notation])) == ("", :needs_precision)
}

test "an override's flag is the same under either form, even if it's what a form would show" {
  limits = entry_after("20.00 ±0.25 mm", [:coarser])
  entry = each(limits, limits.adjusted(:other_form))
  expect shown(with_override(entry, "0.778 to 0.797")) == ("0.778 to 0.797 in", none)
  expect shown(with_override(entry, "0.787 ±0.009")) == ("0.787 ±0.009 in", :rough_override)
}

fn as_plus_minus(source: Str) -> (Text, Flag?) { shown(entry_after(source, [:other_form])) }

test "a ± is too coarse if its tolerance or its size is off by a tenth, though its limits aren't" {
  expect as_plus_minus("25 ±0.1 mm") == ("0.984 ±0.003 in", :too_coarse)
  expect as_plus_minus("1 ±50 mi") == ("2 ±80 km", :too_coarse)
  expect shown(entry_after(each("25 ±0.1 mm", "1 ±50 mi"), [])).1 is none

  // The tolerance is exactly 0.010 in, and the size's rounding costs exactly a tenth of it.
  expect shown(entry_after("25.39 ±0.254 mm", [:other_form, :coarser, :coarser]))
    == ("1.000 ±0.009 in", :too_coarse)
}

test "a temperature's ± and a size of zero are let off that rule" {
  expect as_plus_minus("70 ±5 F") == ("21.1 ±2.7 °C", none)
  expect as_plus_minus("21 ±2 C") == ("70 ±3 °F", none)
  expect as_plus_minus("0 ±0.25 mm") == ("0.0000 ±0.0098 in", none)
}

test "after any keys, a ± is within the two limits, and touches one of them" (
  sample: Sample,
  adjustments: List<Adjustment>,
) {
  var entry = Entry("Shaft", Sample { ..sample, shape: :plus_minus }.value())
  for adjustment in adjustments {
    entry = entry.adjusted(adjustment)
    limits = MeasuredRow(Entry { ..entry, partner_form: :usual }).converted.parts[0].points()
    stated = MeasuredRow(Entry { ..entry, partner_form: :plus_minus }).converted.parts[0].points()
    expect limits[0].is_at_most(stated[0]) and stated[1].is_at_most(limits[1])
    expect limits[0].equals(stated[0]) or stated[1].equals(limits[1])
  }
}

test "a ±'s best precision is the first that will do, and has no flag" (sample: Sample) {
  // The sizes are kept small, so that their tolerances matter.
  source = Sample { ..sample, shape: :plus_minus, steps: sample.steps % 3000 }.value()
  for unit in source.unit().partners() {
    decimals = Entry { ..Entry("Shaft", source), unit }
    for start in [decimals, decimals.adjusted(:other_notation)] {
      limits = start.adjusted(:best_fit)
      best = MeasuredRow(start.adjusted(:other_form).adjusted(:best_fit))
      if first_that_will_do(source, unit, limits.precision) is some(precision) {
        expect best.entry.precision == precision and best.flag is none
      } else {
        expect best.entry.precision == limits.precision and limits.precision is :fractions(_)
      }
    }
  }
}

// The flag that a row's one converted figure would have if nothing were let off.
fn strict_flag(row: MeasuredRow) -> Flag? {
  (source, partner) = (row.entry.source.parts[0], row.converted.parts[0])
  if partner.is_empty_range() { return :needs_precision }
  if is_too_coarse(source, partner) or distorts_plus_minus(source, partner) { return :too_coarse }
  if has_false_precision(source, partner) { :false_precision } else { none }
}

test "a ± is let off false precision only at its best precision" (
  sample: Sample,
  adjustments: List<Adjustment>,
) {
  var entry = Entry("Shaft", Sample { ..sample, shape: :plus_minus }.value())
  for adjustment in adjustments {
    entry = entry.adjusted(adjustment)
    row = MeasuredRow(entry)
    strict = strict_flag(row)
    is_best = entry.partner_form is :plus_minus and entry == entry.adjusted(:best_fit)
    expect row.flag == if is_best and strict == :false_precision { none } else { strict }
  }
}
