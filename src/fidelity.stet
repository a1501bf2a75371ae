// Judges whether a partner figure suggests the same precision as its source. In each function, the
// partner is the same kind of measurement as the source.
import ./agreement {
  Gap, gaps, has_lost_half, is_coarse, is_far_off_plus_minus, magnitude_of, resolution_of,
}
import ./fraction { Fraction, ratio, smallest }
import ./measurement { Measurement }
import ./precision { Notation, Precision }
import ./units { Unit }

// 1/2 in doesn't mean "to the nearest half", so a source fraction counts as read from a fine rule.
const marks_on_a_fine_rule = 64

// Units seldom differ by a power of ten, so a partner may need up to one more digit.
const max_times_finer = 10

// A shift within this share of the value is ordinary rounding, as when 100 mm is called 4 in.
const tolerable_percent = 2

// The smallest difference that matters to the source, in `unit`.
fn resolution(source: Measurement, unit: Unit) -> Fraction {
  claim result.exact() == resolution_of(source, unit)
  claim if not source.has_no_room() { result.exact().top > 0 }

  var steps: List<Fraction> = [source.step()]
  if has_fraction(source) { steps.push(ratio(1, marks_on_a_fine_rule)) }

  // Rounding both ends by less than this keeps more than half of a range.
  if source.width() is some(width) { steps.push(width.scaled(over: 4)) }

  // 1 mi has only one digit, but it doesn't mean "give or take a mile".
  if magnitude(source) is some(size) { steps.push(size.scaled(over: 10)) }
  proof unfold fraction.least_of(steps) 4
  prove source.has_no_room() or steps.all(step => step.exact().top > 0)
  source.unit.convert_difference(smallest(steps), unit)
}

// How near the size or the limits come to zero, leaving out any that is zero. A temperature's zero
// is arbitrary, so it has none.
fn magnitude(source: Measurement) -> Fraction? {
  claim result?.exact() == magnitude_of(source) by { unfold magnitude_of(source) }
  claim if result is some(size) { size.exact().top > 0 }

  if source.unit.quantity is :temperature { return none }
  sizes = source.points().filter(point => not point.numerator.is_zero()).map(point => point.abs())
  proof unfold fraction.least_of(sizes) 2
  if sizes.is_empty() { none } else { smallest(sizes) }
}

fn has_fraction(source: Measurement) -> Bool {
  claim result == agreement.has_fraction(source)

  source.figures().any(figure => figure.notation is :fractions)
}

// The finest of the precisions that each part would get alone.
pub fn best_precision(parts: [Measurement], unit: Unit, notation: Notation) -> Precision {
  require not parts.is_empty(), not parts.any(part => part.is_empty_range())

  notation.resolving(smallest(parts.map(part => resolution(part, unit))))
}

// How far a size or a limit of the partner is from the exact conversion, in the partner's unit.
pub data Shift { exact: Fraction, distance: Fraction }

pub fn shifts(source: Measurement, partner: Measurement) -> List<Shift> {
  require partner.kind() == source.kind()
  spec expected = gaps(source, partner)
  claim result.size == expected.size and every index, shift in result {
    expected[index] == Gap { exact: shift.exact.exact(), distance: shift.distance.exact() }
  } by {
    unfold gaps(source, partner)
  }

  (originals, printed) = (source.points(), partner.points())
  List.filled_by(originals.size, index => {
    exact = source.unit.convert(originals[index], partner.unit)
    Shift { exact, distance: exact.distance_to(printed[index]) }
  })
}

// Whether the partner suggests much more precision than the source has. A whole number can't be
// written more coarsely, and an exact conversion such as 2 in (50.8 mm) needs all of its digits.
pub fn has_false_precision(source: Measurement, partner: Measurement) -> Bool {
  is_whole = partner.step().equals(ratio(1))
  is_exact = shifts(source, partner).all(shift => shift.distance.equals(ratio(0)))
  is_padded = partner.figures().all(figure => figure.has_trailing_zero())
  if is_whole or (is_exact and not is_padded) { return false }

  partner.step().scaled(times: max_times_finer).is_below(resolution(source, partner.unit))
}

// Whether the partner is off by enough to show in the source's last digit.
pub fn is_rough(source: Measurement, partner: Measurement) -> Bool {
  noticeable = resolution(source, partner.unit)
  shifts(source, partner).any(shift => noticeable.is_at_most(shift.distance))
}

// Whether rounding has noticeably changed a value, or has cost a range over half of its width.
pub fn is_too_coarse(source: Measurement, partner: Measurement) -> Bool {
  claim result == is_coarse(source, partner) by { unfold is_coarse(source, partner) }

  noticeable = resolution(source, partner.unit)
  loses_most_of_range(source, partner) or shifts(source, partner).any(shift => {
    tolerable = shift.exact.abs().scaled(times: tolerable_percent, over: 100)
    noticeable.is_at_most(shift.distance) and tolerable.is_below(shift.distance)
  })
}

// Whether a ±'s size or its margin is off by a tenth, as either can be while its limits are close.
pub fn distorts_plus_minus(source: Measurement, partner: Measurement) -> Bool {
  claim result == is_far_off_plus_minus(source, partner) by {
    unfold is_far_off_plus_minus(source, partner)
  }

  :plus_minus(shown_size, shown_margin) = partner.form else return false
  :plus_minus(size, margin) = source.form else return false
  if source.unit.quantity is :temperature { return false }
  is_off_by_a_tenth(source.unit.convert(size.value, partner.unit), shown_size.value)
    or is_off_by_a_tenth(
      source.unit.convert_difference(margin.value, partner.unit),
      shown_margin.value,
    )
}

fn is_off_by_a_tenth(exact: Fraction, shown: Fraction) -> Bool {
  not exact.numerator.is_zero()
    and exact.abs().scaled(over: 10).is_at_most(exact.distance_to(shown))
}

fn loses_most_of_range(source: Measurement, partner: Measurement) -> Bool {
  claim result == has_lost_half(source, partner)

  (some(whole), some(kept)) = (source.width(), partner.width()) else return false
  kept.scaled(times: 2).is_below(source.unit.convert_difference(whole, partner.unit))
}
