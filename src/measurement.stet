// A size, a limit or a tolerance range with its unit, as a manual prints it.
import ./agreement { step_of, width_of }
import ./figure { Figure }
import ./fraction { Fraction, Rational, at_most, equal_sums, same_value, smallest }
import ./numeral { Numeral, Sign }
import ./units { Unit }
import ./wording { Wording }

pub type Kind = nominal | minimum | maximum | range

pub type Form =
  | nominal(Figure)                                         // 25
  | minimum(Figure)                                         // 25 min
  | maximum(Figure)                                         // 25 max
  | limits(low: Figure, high: Figure)                       // 24.9 to 25.1
  | plus_minus(size: Figure, margin: Figure)                // 25 ±0.1
  | deviations(size: Figure, upper: Figure, lower: Figure)  // 25 +0.2/-0.1

// `low` and `high` are the limits that the figures state. A nominal size has neither.
pub type Measurement {
  pub readonly form: Form,
  pub readonly unit: Unit,
  pub readonly low: Fraction?,
  pub readonly high: Fraction?,
}
  claim states_limits(@form, @low, @high)

spec fn states_limits(form: Form, low: Fraction?, high: Fraction?) -> Bool {
  match form {
    :nominal(_) => low is none and high is none
    :minimum(limit) => low == limit.value and high is none
    :maximum(limit) => low is none and high == limit.value
    :limits(from, to) => low == from.value and high == to.value
    :plus_minus(size, margin) =>
      is_offset(low, size, -1, margin) and is_offset(high, size, 1, margin)
    :deviations(size, upper, lower) =>
      is_offset(low, size, 1, lower) and is_offset(high, size, 1, upper)
  }
}

spec fn is_offset(limit: Fraction?, size: Figure, sign: Int, offset: Figure) -> Bool {
  a = size.value.exact()
  b = offset.value.exact()
  limit is some(value)
    and value.exact()
      == Rational { top: a.top * b.bottom + sign * b.top * a.bottom, bottom: a.bottom * b.bottom }
}

pub fn Measurement.new(take form: Form, unit: Unit) -> Measurement {
  claim result.form == form and result.unit == unit

  (low, high) = form.limits_stated()
  Measurement { form, unit, low, high }
}

fn Form.limits_stated(self) -> (Fraction?, Fraction?) {
  match self {
    :nominal(_) => (none, none)
    :minimum(limit) => (limit.value, none)
    :maximum(limit) => (none, limit.value)
    :limits(low, high) => (low.value, high.value)
    :plus_minus(size, margin) => (size.value.minus(margin.value), size.value.plus(margin.value))
    :deviations(size, upper, lower) => (size.value.plus(lower.value), size.value.plus(upper.value))
  }
}

pub fn Measurement.kind(self) -> Kind {
  match @form {
    :nominal(_) => :nominal
    :minimum(_) => :minimum
    :maximum(_) => :maximum
    :limits(_, _) | :plus_minus(_, _) | :deviations(_, _, _) => :range
  }
}

pub fn Measurement.figures(self) -> List<Figure> {
  match @form {
    :nominal(only) | :minimum(only) | :maximum(only) => [only]
    :limits(first, second) | :plus_minus(first, second) => [first, second]
    :deviations(size, upper, lower) => [size, upper, lower]
  }
}

// This is the only figure, unless it's a range.
pub fn Measurement.first_figure(self) -> Figure {
  match @form {
    :nominal(first) | :minimum(first) | :maximum(first) => first
    :limits(first, _) | :plus_minus(first, _) | :deviations(first, _, _) => first
  }
}

// The nominal size, or else the limits from low to high.
pub fn Measurement.points(self) -> List<Fraction> {
  if @form is :nominal(size) { [size.value] } else { [@low, @high].filter_map(limit => limit) }
}

// The size that a ± or two deviations are measured from.
pub fn Measurement.basic_size(self) -> Fraction? {
  if @form is :plus_minus(size, _) | :deviations(size, _, _) { size.value } else { none }
}

// Only a range has a width.
pub fn Measurement.width(self) -> Fraction? {
  claim result?.exact() == width_of(self)

  (try @high).minus(try @low)
}

// The step of the most precise figure.
pub fn Measurement.step(self) -> Fraction {
  claim result.exact() == step_of(self) by { unfold step_of(self) }
  claim result.exact().top == 1

  smallest(@figures().map(each => each.step()))
}

// Whether this is a range whose ends meet or cross.
pub spec fn Measurement.has_no_room(self) -> Bool {
  @low is some(low) and @high is some(high) and at_most(high.exact(), low.exact())
}

pub fn Measurement.is_empty_range(self) -> Bool {
  claim result == @has_no_room()

  @low is some(low) and @high is some(high) and high.is_at_most(low)
}

// Whether this has each limit that `source` has, at the same place or further in.
pub spec fn Measurement.is_within(self, source: Measurement) -> Bool {
  keeps_minimum = if source.low is some(limit) {
    @low is some(low) and at_most(source.unit.amount(limit), @unit.amount(low))
  } else {
    true
  }

  keeps_maximum = if source.high is some(limit) {
    @high is some(high) and at_most(@unit.amount(high), source.unit.amount(limit))
  } else {
    true
  }

  keeps_minimum and keeps_maximum
}

// What's printed for this measurement.
pub spec fn Measurement.wording(self) -> Wording {
  // **The printed limits are the measurement's own.**
  claim result.is_valid() and @has_limits_of(result) by {
    same_figures_give_same_limits(self, result)
  }

  match @form {
    :nominal(size) => :nominal(size.numeral())
    :minimum(limit) => :minimum(limit.numeral())
    :maximum(limit) => :maximum(limit.numeral())
    :limits(low, high) => :limits(low.numeral(), high.numeral())
    :plus_minus(size, margin) => :plus_minus(size.numeral(), margin.numeral())
    :deviations(size, upper, lower) =>
      :deviations(size.numeral(), signed_numeral(upper, :plus), signed_numeral(lower, :minus))
  }
}

pub spec fn Measurement.printed(self) -> [u8] {
  opaque

  @wording().text(@unit)
}

spec fn signed_numeral(deviation: Figure, sign_of_zero: Sign) -> Numeral {
  claim result.value() == deviation.numeral().value()

  top = deviation.value.exact().top
  sign: Sign = if top == 0 { sign_of_zero } else if top > 0 { :plus } else { :minus }
  Numeral { sign, magnitude: deviation.numeral().magnitude }
}

pub spec fn Measurement.has_limits_of(self, wording: Wording) -> Bool {
  is_same_limit(@low, wording.low()) and is_same_limit(@high, wording.high())
}

spec fn is_same_limit(limit: Fraction?, written: Rational?) -> Bool {
  value = limit else return written is none
  written is some(stated) and stated.bottom > 0 and same_value(stated, value.exact())
}

// Whether this has the wording's shape, with figures that each pass `is_match` with their numeral.
pub spec fn Form.matches(self, wording: Wording, is_match: fn(Figure, Numeral) -> Bool) -> Bool {
  match self {
    :nominal(size) => wording is :nominal(a) and is_match(size, a)
    :minimum(limit) => wording is :minimum(a) and is_match(limit, a)
    :maximum(limit) => wording is :maximum(a) and is_match(limit, a)
    :limits(low, high) => wording is :limits(a, b) and is_match(low, a) and is_match(high, b)
    :plus_minus(size, margin) =>
      wording is :plus_minus(a, b) and is_match(size, a) and is_match(margin, b)
    :deviations(size, upper, lower) => wording is :deviations(a, b, c)
      and is_match(size, a)
      and is_match(upper, b)
      and is_match(lower, c)
  }
}

pub spec fn Form.is_read_from(self, wording: Wording) -> Bool {
  @matches(wording, (figure, numeral) => figure.is_read_from(numeral))
}

pub spec fn Measurement.is_read_from(self, wording: Wording) -> Bool {
  opaque

  claim result == @form.is_read_from(wording)
  claim if result { @has_limits_of(wording) } by { same_figures_give_same_limits(self, wording) }

  @form.is_read_from(wording)
}

// A conversion may not be, since its range can vanish and its fractions aren't in lowest terms.
pub spec fn Measurement.could_be_typed(self) -> Bool {
  opaque

  @is_read_from(@wording()) and not @has_no_room()
}

proof fn what_is_read_could_be_typed(parsed: Measurement, wording: Wording) {
  about parsed.is_read_from(wording), parsed.could_be_typed()
  claim if parsed.is_read_from(wording) and not parsed.has_no_room() { parsed.could_be_typed() }
}

proof fn one_reading(a: Measurement, b: Measurement, wording: Wording) {
  about a.is_read_from(wording), b.is_read_from(wording)
  claim if a.is_read_from(wording) and b.is_read_from(wording) and a.unit == b.unit { a == b } by {
    if a.low is some(low) and b.low is some(other) { fraction.same_terms_are_equal(low, other) }
    if a.high is some(high) and b.high is some(other) { fraction.same_terms_are_equal(high, other) }
  }
}

proof fn same_figures_give_same_limits(measurement: Measurement, wording: Wording) {
  require measurement.form.matches(wording, (figure, numeral) => figure.has_value_of(numeral))
  claim measurement.has_limits_of(wording)

  // A tolerance's limits are sums, and equal figures have equal sums.
  if measurement.form is :plus_minus(size, margin) and wording is :plus_minus(a, b) {
    equal_sums(a.value(), b.value().negated(), size.value.exact(), margin.value.exact().negated())
  }

  if measurement.form is :deviations(size, upper, lower) and wording is :deviations(a, b, c) {
    equal_sums(a.value(), b.value(), size.value.exact(), upper.value.exact())
    equal_sums(a.value(), c.value(), size.value.exact(), lower.value.exact())
  }
}

pub Measurement is Shown {
  fn text(self) -> Text {
    claim result == @printed()

    symbol = @unit.symbol
    match @form {
      :nominal(size) => "{size} {symbol}"
      :minimum(limit) => "{limit} {symbol} min"
      :maximum(limit) => "{limit} {symbol} max"
      :limits(low, high) => "{low} to {high} {symbol}"
      :plus_minus(size, margin) => "{size} ±{margin} {symbol}"
      :deviations(size, upper, lower) => "{size} {signed(upper, "+")}/{signed(lower, "-")} {symbol}"
    }
  }
}

fn signed(deviation: Figure, sign_of_zero: Str) -> Text {
  claim if sign_of_zero == "+" { result == signed_numeral(deviation, :plus).text() }
  claim if sign_of_zero == "-" { result == signed_numeral(deviation, :minus).text() }

  match deviation.value.numerator.sign() {
    0 => "{sign_of_zero}{deviation}"
    1 => "+{deviation}"
    else => "{deviation}"
  }
}
