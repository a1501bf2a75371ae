// What a measurement says in writing, and the limits that a reader takes from it. Only claims use
// this.
import ./fraction { Rational, at_most, same_value }
import ./numeral { Numeral }
import ./units { Unit }

pub spec type Wording =
  | nominal(Numeral)
  | minimum(Numeral)
  | maximum(Numeral)
  | limits(low: Numeral, high: Numeral)
  | plus_minus(size: Numeral, margin: Numeral)
  | deviations(size: Numeral, upper: Numeral, lower: Numeral)

pub spec fn Wording.is_valid(self) -> Bool {
  match self {
    :nominal(only) | :minimum(only) | :maximum(only) => only.is_valid()
    :limits(first, second) | :plus_minus(first, second) => first.is_valid() and second.is_valid()
    :deviations(size, upper, lower) => size.is_valid() and upper.is_valid() and lower.is_valid()
  }
}

pub spec fn Wording.low(self) -> Rational? {
  match self {
    :nominal(_) | :maximum(_) => none
    :minimum(low) | :limits(low, _) => low.value()
    :plus_minus(size, margin) => size.value().plus(margin.value().negated())
    :deviations(size, _, lower) => size.value().plus(lower.value())
  }
}

pub spec fn Wording.high(self) -> Rational? {
  match self {
    :nominal(_) | :minimum(_) => none
    :maximum(high) | :limits(_, high) => high.value()
    :plus_minus(size, upper) | :deviations(size, upper, _) => size.value().plus(upper.value())
  }
}

// As a manual prints it.
pub spec fn Wording.text(self, unit: Unit) -> [u8] {
  symbol = " " + unit.symbol.bytes
  match self {
    :nominal(size) => size.text() + symbol
    :minimum(limit) => limit.text() + symbol + " min"
    :maximum(limit) => limit.text() + symbol + " max"
    :limits(low, high) => low.text() + " to " + high.text() + symbol
    :plus_minus(size, margin) => size.text() + " ±" + margin.text() + symbol
    :deviations(size, upper, lower) =>
      size.text() + " " + upper.text() + "/" + lower.text() + symbol
  }
}

// Whether a part that measures `actual`, in the base unit, meets the written limits.
pub spec fn Wording.allows(self, unit: Unit, actual: Rational) -> Bool {
  is_undersize = @low() is some(low) and not at_most(unit.amount_of(low), actual)
  is_oversize = @high() is some(high) and not at_most(actual, unit.amount_of(high))
  not is_undersize and not is_oversize
}
