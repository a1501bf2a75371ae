// Source values of every form, for tests with generated inputs.
import ./measured_row { Entry, MeasuredRow }
import ./measurement { Kind, Measurement }
import ./parse { parse_value }
import ./precision { Precision }
import ./row { Row }
import ./units { Unit }
import ./value { Value }

pub fn parse_measurement(typed: Str, unit: Unit? = none, kind: Kind = :nominal) -> Measurement {
  [only] = parse_value(typed, unit, kind).parts else panic("it's a set of dimensions")
  only
}

pub fn row_of(entry: Entry) -> Frozen<Row> { Frozen.of(Row.measured(MeasuredRow(entry))) }

pub fn measured(row: Row) -> MeasuredRow {
  :measured(found) = row else panic("it has no measurement")
  found
}

// The first precision, from `start` to finer ones, at which a ± is neither vanished nor too coarse.
pub fn first_that_will_do(source: Value, unit: Unit, start: Precision) -> Precision? {
  row = MeasuredRow(Entry {
    name: "Part",
    source,
    unit,
    precision: start,
    partner_form: :plus_minus,
  })

  if row.flag is not some(:needs_precision | :too_coarse) { return start }
  first_that_will_do(source, unit, try start.finer())
}

pub type Shape = nominal | minimum | maximum | limits | plus_minus | deviations
pub type Digits = whole | hundredths | sixteenths
pub type Spread = Int where 1 <= it <= 500
pub data Sample { shape: Shape, digits: Digits, steps: i32, spread: Spread, unit: Unit }

pub fn Digits.write(self, steps: Int) -> Text {
  sign = if steps < 0 { "-" } else { "" }
  match self {
    :whole => "{steps}"
    :hundredths => "{sign}{steps.abs() / 100}.{(steps.abs() % 100).zero_pad(2)}"
    :sixteenths => sign + mixed_number(steps.abs() / 16, steps.abs() % 16, 16)
  }
}

fn mixed_number(whole: Int, above: Int, below: Int) -> Text {
  if above == 0 { return "{whole}" }
  common = above.gcd(below)
  part = "{above / common}/{below / common}"
  if whole == 0 { part } else { "{whole} {part}" }
}

pub fn Sample.measurement(self) -> Measurement { @value().parts[0] }

pub fn Sample.value(self) -> Value {
  size = @digits.write(@steps)
  typed = match @shape {
    :nominal => size
    :minimum => "min {size}"
    :maximum => "max {size}"
    :limits => "{size} to {@digits.write(Int(@steps) + @spread)}"
    :plus_minus => "{size} ±{@digits.write(@spread)}"
    :deviations => "{size} +{@digits.write(@spread)}/-0"
  }

  parse_value(typed, @unit)
}

pub type Limit = nominal | minimum | maximum
pub type Steps = Int where 1 <= it <= 20_000
pub data Length { digits: Digits, steps: Steps }
pub data Dimensions { limit: Limit, first: Length, second: Length, third: Length?, unit_choice: u8 }

pub fn Dimensions.unit(self) -> Unit {
  lengths = Unit.all.filter(unit => unit.quantity is :length)
  lengths[@unit_choice % lengths.size]
}

fn Dimensions.figures(self) -> List<Text> {
  [@first, @second, @third].filter_map(length => length.map(one => one.digits.write(one.steps)))
}

fn Dimensions.ending(self) -> Text {
  " {@unit().symbol}" + if @limit is :nominal { "" } else { " {@limit.name}" }
}

pub fn Dimensions.joined_by(self, joint: Str) -> Text { @figures().join(joint) + @ending() }

// Each figure, as it would be typed in a row of its own.
pub fn Dimensions.each_alone(self) -> List<Text> { @figures().map(figure => figure + @ending()) }

pub fn Dimensions.value(self) -> Value { parse_value(@joined_by(" x ")) }
