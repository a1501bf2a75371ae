// Converts a source value for its partner column.
import ./figure { Direction, Figure, is_rounded }
import ./fraction { Fraction, Rational, at_most, equals_compare_alike, lesser }
import ./measurement { Form, Measurement }
import ./precision { Precision }
import ./units { Unit, larger_reading_is_larger_amount, same_reading_is_same_amount }
import ./value { Value }
import ./wording { Wording }

pub fn convert_each(source: Value, unit: Unit, precision: Precision) -> Value {
  // **Each dimension is converted as it would be alone.**
  claim result.parts.size == source.parts.size
  claim every index, part in source.parts { result.parts[index] == convert(part, unit, precision) }

  Value(source.parts.map(part => convert(part, unit, precision)))
}

// A tolerance is converted by its two limits, since rounding its size and its margin separately
// could widen it. The result may be an empty range.
pub fn convert(source: Measurement, unit: Unit, precision: Precision) -> Measurement {
  claim result.unit == unit and result.kind() == source.kind()

  // **Safe direction.** A maximum never rounds upward, and a minimum never rounds downward.
  claim result.is_within(source)

  // **Closest figure.** Nothing is rounded further than it has to be.
  claim if source.form is :nominal(size) {
    result.form is :nominal(figure)
      and is_rounded(figure.value, source.unit.convert(size.value, unit), precision, :nearest)
  }

  claim if source.low is some(limit) {
    result.low is some(low) and is_rounded(low, source.unit.convert(limit, unit), precision, :up)
  }

  claim if source.high is some(limit) {
    result.high is some(high)
      and is_rounded(high, source.unit.convert(limit, unit), precision, :down)
  }

  conversion = Conversion { from: source.unit, to: unit, precision }
  form: Form = match (source.low, source.high) {
    (some(low), some(high)) => :limits(conversion.round(low, :up), conversion.round(high, :down))
    (some(low), none) => :minimum(conversion.round(low, :up))
    (none, some(high)) => :maximum(conversion.round(high, :down))
    (none, none) => {
      :nominal(size) = source.form else panic("only a nominal size has no limits")
      :nominal(conversion.round(size.value, :nearest))
    }
  }

  Measurement(form, unit)
}

// The margin is measured from the size as it's rounded, so that neither limit moves outward. It may
// come to zero or less, which is an empty range.
pub fn convert_plus_minus(source: Measurement, unit: Unit, precision: Precision) -> Measurement {
  require source.form is :plus_minus(_, _)
  claim result.unit == unit

  // **Safe direction.** The limits that the size and its margin state are within the source's.
  claim result.is_within(source)

  // **Closest figures.** The size is the nearest one, and the margin couldn't be a step wider.
  claim source.form is :plus_minus(original, _)
    and result.form is :plus_minus(size, margin)
    and is_rounded(size.value, source.unit.convert(original.value, unit), precision, :nearest)
    and margin.value.exact().bottom == precision.steps_per_unit()
    and source.low is some(low)
    and source.high is some(high)
    and not fits(
      size.value.exact(),
      one_step_wider(margin.value.exact()),
      source.unit.convert(low, unit).exact(),
      source.unit.convert(high, unit).exact(),
    )

  (some(original), some(low), some(high)) =
    (source.basic_size(), source.low, source.high) else panic("a ± has a size and two limits")
  size = Conversion { from: source.unit, to: unit, precision }.round(original, :nearest)
  (exact_low, exact_high) = (source.unit.convert(low, unit), source.unit.convert(high, unit))
  margin = widest_margin(size.value, exact_low, exact_high, precision)
  partner = Measurement(:plus_minus(size, margin), unit)
  proof if partner.low is some(stated) { keeps_order(source.unit, low, unit, stated) }
  proof if partner.high is some(stated) { keeps_order(source.unit, high, unit, stated) }
  partner
}

fn widest_margin(size: Fraction, low: Fraction, high: Fraction, precision: Precision) -> Figure {
  claim result.value.exact().bottom == precision.steps_per_unit()
  claim fits(size.exact(), result.value.exact(), low.exact(), high.exact())
  claim not fits(size.exact(), one_step_wider(result.value.exact()), low.exact(), high.exact())

  (under, over) = (size.minus(low), high.minus(size))
  room = if over.is_below(under) { over } else { under }
  margin = Figure.rounded(room, precision, :down)
  proof fits_in_the_lesser_room(size.exact(), margin.value.exact(), low.exact(), high.exact())
  proof fits_in_the_lesser_room(
    size.exact(),
    one_step_wider(margin.value.exact()),
    low.exact(),
    high.exact(),
  )
  margin
}

// Whether size ± margin is within these limits.
spec fn fits(size: Rational, margin: Rational, low: Rational, high: Rational) -> Bool {
  at_most(low, size.plus(margin.negated())) and at_most(size.plus(margin), high)
}

spec fn one_step_wider(margin: Rational) -> Rational {
  Rational { top: margin.top + 1, bottom: margin.bottom }
}

proof fn fits_in_the_lesser_room(size: Rational, margin: Rational, low: Rational, high: Rational) {
  spec under = size.plus(low.negated())
  spec over = high.plus(size.negated())

  require size.bottom > 0, margin.bottom > 0, low.bottom > 0, high.bottom > 0

  claim fits(size, margin, low, high) == at_most(margin, lesser(under, over))

  // Each limit is kept exactly if the margin is within the room on its side.
  prove at_most(low, size.plus(margin.negated())) == at_most(margin, under)
  prove at_most(size.plus(margin), high) == at_most(margin, over)
}

// A figure compares with a limit as it does with that limit's exact conversion.
proof fn keeps_order(from: Unit, limit: Fraction, to: Unit, figure: Fraction) {
  spec exact = from.convert(limit, to)

  claim at_most(from.amount(limit), to.amount(figure)) == at_most(exact.exact(), figure.exact())
  claim at_most(to.amount(figure), from.amount(limit)) == at_most(figure.exact(), exact.exact())

  larger_reading_is_larger_amount(to, exact, figure)
  larger_reading_is_larger_amount(to, figure, exact)
}

type Conversion { from: Unit, to: Unit, precision: Precision }

fn Conversion.round(self, reading: Fraction, direction: Direction) -> Figure {
  claim is_rounded(result.value, @from.convert(reading, @to), @precision, direction)
  claim if direction is :down { at_most(@to.amount(result.value), @from.amount(reading)) }
  claim if direction is :up { at_most(@from.amount(reading), @to.amount(result.value)) }

  exact = @from.convert(reading, @to)
  rounded = Figure.rounded(exact, @precision, direction)
  proof larger_reading_is_larger_amount(@to, rounded.value, exact)
  proof larger_reading_is_larger_amount(@to, exact, rounded.value)
  rounded
}

spec fn passes(actual: Rational, limits: Measurement) -> Bool {
  is_undersize = limits.low is some(low) and not at_most(limits.unit.amount(low), actual)
  is_oversize = limits.high is some(high) and not at_most(actual, limits.unit.amount(high))
  not is_undersize and not is_oversize
}

// **No bad part passes.** An inspector who reads only the partner column accepts nothing that the
// source would reject.
pub proof fn no_bad_part_passes(actual: Fraction, partner: Measurement, source: Measurement) {
  require partner.is_within(source), passes(actual.exact(), partner)

  claim passes(actual.exact(), source)
}

// **Nor by the printed digits,** which are all that a manual's reader sees.
pub proof fn no_bad_part_passes_in_print(
  actual: Fraction,
  partner: Measurement,
  source: Measurement,
) {
  require partner.is_within(source), partner.wording().allows(partner.unit, actual.exact())
  claim source.wording().allows(source.unit, actual.exact())

  // From the partner's digits to its values, and from those to the source's.
  same_limits_pass_same_parts(actual, partner, partner.wording())
  no_bad_part_passes(actual, partner, source)

  // Back from the source's values to its digits.
  same_limits_pass_same_parts(actual, source, source.wording())
}

proof fn same_limits_pass_same_parts(actual: Fraction, limits: Measurement, wording: Wording) {
  require limits.has_limits_of(wording)
  claim wording.allows(limits.unit, actual.exact()) == passes(actual.exact(), limits)

  unit = limits.unit

  // The written minimum is the same amount, so a part compares alike with it.
  if limits.low is some(low) and wording.low() is some(written) {
    same_reading_is_same_amount(unit, written, low.exact())
    equals_compare_alike(unit.amount_of(written), unit.amount(low), actual.exact())
  }

  // So is the written maximum.
  if limits.high is some(high) and wording.high() is some(written) {
    same_reading_is_same_amount(unit, written, high.exact())
    equals_compare_alike(unit.amount_of(written), unit.amount(high), actual.exact())
  }
}
