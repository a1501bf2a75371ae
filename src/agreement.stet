// When a hand-typed figure agrees with its source, by the rules in NOTES.md. Only claims use this.
// The numbers are written out, so that a slip in one of the code's constants is caught.
import ./figure { Figure, is_rounded }
import ./fraction { Fraction, Rational, at_most, below, lesser }
import ./measurement { Measurement }
import ./precision { Precision }
import ./units { Unit }
import ./value { Value }

part proofs/far_off

pub spec fn is_like_source(source: Measurement, typed: Measurement) -> Bool {
  typed.kind() == source.kind()
    and typed.unit.quantity == source.unit.quantity
    and typed.unit.system != source.unit.system
}

pub spec fn agrees(source: Measurement, typed: Measurement) -> Bool {
  is_close(source, typed) and has_same_size(source, typed) and not is_coarse(source, typed)
}

pub spec fn is_stale(source: Measurement, typed: Measurement) -> Bool {
  is_like_source(source, typed)
    and typed.is_within(source)
    and not typed.has_no_room()
    and not agrees(source, typed)
}

// It has a figure for each of the source's, of the same kind and within that one's limits.
spec fn is_safe_override(source: Value, typed: Value) -> Bool {
  typed.is_within(source)
    and every index, part in typed.parts { is_like_source(source.parts[index], part) }
}

pub spec fn is_sound_override(source: Value, typed: Value) -> Bool {
  is_safe_override(source, typed)
    and every index, part in typed.parts { agrees(source.parts[index], part) }
}

pub spec fn is_stale_value(source: Value, typed: Value) -> Bool {
  is_safe_override(source, typed)
    and any index, part in typed.parts { is_stale(source.parts[index], part) }
}

pub spec fn has_far_off_figure(source: Value, partner: Value) -> Bool {
  partner.parts.size == source.parts.size and any index, part in partner.parts {
    is_far_off(source.parts[index], part) or is_far_off_plus_minus(source.parts[index], part)
  }
}

// **No wrong digit passes.** A size that agrees is one that the table could have printed itself.
pub proof fn agreeing_size_is_rightly_rounded(
  source: Measurement,
  typed: Measurement,
  precision: Precision,
) {
  require agrees(source, typed), step_of(typed).bottom == precision.steps_per_unit()
  claim if source.form is :nominal(size)
      and typed.form is :nominal(figure)
      and figure.is_read_from(figure.numeral()) {
    is_rounded(figure.value, source.unit.convert(size.value, typed.unit), precision, :nearest)
  }

  unfold gaps(source, typed)
  unfold step_of(typed)
  if source.form is :nominal(size)
      and typed.form is :nominal(figure)
      and figure.is_read_from(figure.numeral()) {
    within_half_a_step(typed.unit.reading_of(source.unit.amount(size.value)), figure.value.exact())
  }
}

proof fn within_half_a_step(exact: Rational, figure: Rational) {
  spec step = Rational { top: 1, bottom: figure.bottom }

  require figure.bottom > 0, at_most(exact.plus(figure.negated()).abs(), step.scaled(1, 2))

  claim at_most(Rational { top: 2 * figure.top - 1, bottom: 2 * figure.bottom }, exact)
  claim at_most(exact, Rational { top: 2 * figure.top + 1, bottom: 2 * figure.bottom })
}

// One step of the finest digit or division that's printed.
pub spec fn step_of(value: Measurement) -> Rational {
  opaque

  match value.form {
    :nominal(only) | :minimum(only) | :maximum(only) => printed_step(only)
    :limits(first, second) | :plus_minus(first, second) =>
      lesser(printed_step(first), printed_step(second))
    :deviations(size, upper, lower) =>
      lesser(lesser(printed_step(size), printed_step(upper)), printed_step(lower))
  }
}

spec fn printed_step(figure: Figure) -> Rational {
  Rational { top: 1, bottom: figure.numeral().value().bottom }
}

// A size or a limit: the source's exact conversion, and how far the typed one is from that.
pub spec data Gap { exact: Rational, distance: Rational }

pub spec fn gaps(source: Measurement, typed: Measurement) -> [Gap] {
  opaque

  claim if typed.kind() == source.kind() {
    result.size == if source.kind() is :range { 2 } else { 1 }
  }

  if source.form is :nominal(size) and typed.form is :nominal(figure) {
    return gap(size.value, source.unit, figure.value, typed.unit)
  }

  gap(source.low, source.unit, typed.low, typed.unit)
    + gap(source.high, source.unit, typed.high, typed.unit)
}

spec fn gap(original: Fraction?, from: Unit, typed: Fraction?, to: Unit) -> [Gap] {
  (some(reading), some(figure)) = (original, typed) else return []
  exact = to.reading_of(from.amount(reading))
  [Gap { exact, distance: exact.plus(figure.exact().negated()).abs() }]
}

// A size is within half a step, and a limit within one. One limit of a ± may be within two.
pub spec fn is_close(source: Measurement, typed: Measurement) -> Bool {
  opaque

  (step, found) = (step_of(typed), gaps(source, typed))
  if typed.form is :nominal(_) {
    return found.all(each => at_most(each.distance, step.scaled(1, 2)))
  }

  if typed.form is :plus_minus(_, _) {
    return found.any(each => below(each.distance, step))
      and found.all(each => below(each.distance, step.scaled(2, 1)))
  }

  found.all(each => below(each.distance, step))
}

// If both are a size with a tolerance, the sizes are less than one step apart.
pub spec fn has_same_size(source: Measurement, typed: Measurement) -> Bool {
  opaque

  gap(toleranced_size(source), source.unit, toleranced_size(typed), typed.unit)
    .all(each => below(each.distance, step_of(typed)))
}

spec fn toleranced_size(value: Measurement) -> Fraction? {
  match value.form {
    :plus_minus(size, _) | :deviations(size, _, _) => size.value
    :nominal(_) | :minimum(_) | :maximum(_) | :limits(_, _) => none
  }
}

// It has moved by at least the resolution and by over 2%, or its range has lost over half of its
// width.
pub spec fn is_coarse(source: Measurement, typed: Measurement) -> Bool {
  opaque

  has_lost_half(source, typed)
    or gaps(source, typed).any(
      each => at_most(resolution_of(source, typed.unit), each.distance)
        and below(each.exact.abs().scaled(2, 100), each.distance)
    )
}

// Temperatures and zeros aside, a figure is off by a tenth of its exact value or more.
pub spec fn is_far_off(source: Measurement, partner: Measurement) -> Bool {
  opaque

  source.unit.quantity is not :temperature
    and gaps(source, partner)
      .any(each => each.exact.top != 0 and at_most(each.exact.abs().scaled(1, 10), each.distance))
}

// The same of a ±'s own two figures, its size and its margin, and not of the limits that they
// state.
pub spec fn is_far_off_plus_minus(source: Measurement, partner: Measurement) -> Bool {
  opaque

  source.unit.quantity is not :temperature
    and source.form is :plus_minus(size, margin)
    and partner.form is :plus_minus(shown_size, shown_margin)
    and (misses_by_a_tenth(partner.unit.reading_of(source.unit.amount(size.value)), shown_size)
      or misses_by_a_tenth(
        difference_in(partner.unit, margin.value.exact(), source.unit),
        shown_margin,
      ))
}

spec fn misses_by_a_tenth(exact: Rational, figure: Figure) -> Bool {
  exact.top != 0
    and at_most(exact.abs().scaled(1, 10), exact.plus(figure.value.exact().negated()).abs())
}

pub spec fn has_lost_half(source: Measurement, typed: Measurement) -> Bool {
  width_of(source) is some(whole)
    and width_of(typed) is some(kept)
    and below(kept.scaled(2, 1), difference_in(typed.unit, whole, source.unit))
}

// The written resolution, but at most a tenth of the source's size or of each limit.
pub spec fn resolution_of(source: Measurement, unit: Unit) -> Rational {
  opaque

  var least = written_resolution(source)
  if magnitude_of(source) is some(size) { least = lesser(least, size.scaled(1, 10)) }
  difference_in(unit, least, source.unit)
}

// The source's step, but at most 1/64 if it has a fraction, and a quarter of a range's width.
spec fn written_resolution(source: Measurement) -> Rational {
  claim result.bottom > 0 by { unfold step_of(source) }

  var least = step_of(source)
  if has_fraction(source) { least = lesser(least, Rational { top: 1, bottom: 64 }) }
  if width_of(source) is some(width) { least = lesser(least, width.scaled(1, 4)) }
  least
}

// The nominal size or the smaller limit, without its sign. Zeros and temperatures are left out.
pub spec fn magnitude_of(value: Measurement) -> Rational? {
  opaque

  if value.unit.quantity is :temperature { return none }
  if value.form is :nominal(size) { return unless_zero(size.value) }
  (low, high) = (unless_zero(value.low), unless_zero(value.high))
  if low is some(first) and high is some(second) { lesser(first, second) } else { low else high }
}

spec fn unless_zero(reading: Fraction?) -> Rational? {
  exact = (try reading).exact()
  if exact.top == 0 { none } else { exact.abs() }
}

pub spec fn has_fraction(value: Measurement) -> Bool {
  match value.form {
    :nominal(only) | :minimum(only) | :maximum(only) => only.notation is :fractions
    :limits(a, b) | :plus_minus(a, b) => a.notation is :fractions or b.notation is :fractions
    :deviations(a, b, c) =>
      a.notation is :fractions or b.notation is :fractions or c.notation is :fractions
  }
}

pub spec fn width_of(value: Measurement) -> Rational? {
  (try value.high).exact().plus((try value.low).exact().negated())
}

spec fn difference_in(to: Unit, difference: Rational, from: Unit) -> Rational {
  difference.scaled(from.size, from.per).scaled(to.per, to.size)
}
