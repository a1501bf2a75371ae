// Source values of every form, for tests with generated inputs.
import ./measurement { Measurement }
import ./parse { parse_measurement }
import ./units { Unit }

pub type Shape = nominal | minimum | maximum | limits | plus_minus | deviations
pub type Digits = whole | hundredths | sixteenths
pub type Spread = Int where 1 <= it <= 500
pub data Sample { shape: Shape, digits: Digits, steps: i32, spread: Spread, unit: Unit }

pub fn Digits.write(self, steps: Int) -> Text {
  sign = if steps < 0 { "-" } else { "" }
  match self {
    :whole => "{steps}"
    :hundredths => "{sign}{steps.abs() / 100}.{(steps.abs() % 100).zero_pad(2)}"
    :sixteenths => "{steps}/16"
  }
}

pub fn Sample.measurement(self) -> Measurement {
  size = @digits.write(@steps)
  typed = match @shape {
    :nominal => size
    :minimum => "min {size}"
    :maximum => "max {size}"
    :limits => "{size} to {@digits.write(Int(@steps) + @spread)}"
    :plus_minus => "{size} ±{@digits.write(@spread)}"
    :deviations => "{size} +{@digits.write(@spread)}/-0"
  }

  parse_measurement(typed, @unit)
}
