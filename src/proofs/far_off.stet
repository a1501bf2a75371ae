// A figure that's off by a tenth has moved by at least the resolution, and by over 2%.
part of agreement

pub proof fn far_off_is_coarse(source: Measurement, partner: Measurement) {
  require partner.unit.quantity == source.unit.quantity
  claim if is_far_off(source, partner) { is_coarse(source, partner) }

  unfold is_far_off(source, partner)
  if source.form is :nominal(size) and partner.form is :nominal(figure) {
    far_gap_is_coarse(source, size.value, figure.value, partner.unit)
  }

  if source.low is some(limit) and partner.low is some(low) {
    far_gap_is_coarse(source, limit, low, partner.unit)
  }

  if source.high is some(limit) and partner.high is some(high) {
    far_gap_is_coarse(source, limit, high, partner.unit)
  }
}

spec fn is_size_or_limit(reading: Fraction, value: Measurement) -> Bool {
  (value.form is :nominal(size) and size.value == reading)
    or value.low == reading
    or value.high == reading
}

proof fn far_gap_is_coarse(source: Measurement, reading: Fraction, figure: Fraction, to: Unit) {
  spec exact = to.reading_of(source.unit.amount(reading))
  spec distance = exact.plus(figure.exact().negated()).abs()
  spec tenth = exact.abs().scaled(1, 10)

  require to.quantity == source.unit.quantity, is_size_or_limit(reading, source)

  claim if to.quantity is not :temperature and exact.top != 0 and at_most(tenth, distance) {
    at_most(resolution_of(source, to), distance) and below(exact.abs().scaled(2, 100), distance)
  }

  if to.quantity is not :temperature and exact.top != 0 and at_most(tenth, distance) {
    conversion_is_a_scaling(reading.exact(), source.unit, to)
    resolution_is_within_a_tenth(source, reading, to)

    // The resolution is at most a tenth, which is at most the distance.
    at_most_carries_over(resolution_of(source, to), tenth, distance)
    a_tenth_is_over_two_percent(exact.abs(), distance)
  }
}

proof fn conversion_is_a_scaling(reading: Rational, from: Unit, to: Unit) {
  require from.quantity is not :temperature, to.quantity is not :temperature
  claim to.reading_of(from.amount_of(reading)) == difference_in(to, reading, from)
  claim difference_in(to, reading, from).abs().scaled(1, 10)
    == difference_in(to, reading.abs().scaled(1, 10), from)
}

proof fn resolution_is_within_a_tenth(source: Measurement, reading: Fraction, to: Unit) {
  spec tenth = reading.exact().abs().scaled(1, 10)

  require source.unit.quantity is not :temperature
  require is_size_or_limit(reading, source), reading.exact().top != 0

  claim resolution_of(source, to).bottom > 0
  claim at_most(resolution_of(source, to), difference_in(to, tenth, source.unit))

  if magnitude_of(source) is some(size) {
    least = lesser(written_resolution(source), size.scaled(1, 10))
    at_most_carries_over(least, size.scaled(1, 10), tenth)
    scaling_keeps_order(least, tenth, source.unit, to)
  }
}

proof fn scaling_keeps_order(a: Rational, b: Rational, from: Unit, to: Unit) {
  require at_most(a, b), a.bottom > 0
  claim at_most(difference_in(to, a, from), difference_in(to, b, from))
  claim difference_in(to, a, from).bottom > 0
}

proof fn at_most_carries_over(a: Rational, b: Rational, c: Rational) {
  require at_most(a, b), at_most(b, c), a.bottom > 0, b.bottom > 0, c.bottom > 0
  claim at_most(a, c)
}

proof fn a_tenth_is_over_two_percent(size: Rational, distance: Rational) {
  require size.top > 0, distance.bottom > 0, at_most(size.scaled(1, 10), distance)
  claim below(size.scaled(2, 100), distance)
}
