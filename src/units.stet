// The units, and the exact conversions between them.
import ./fraction { Fraction, Rational, at_most, ratio, same_value }

pub table System | title: Str {
  metric         | "Metric"
  inch_based     | "Inch-based"
}

pub fn System.other(self) -> System {
  if self is :metric { :inch_based } else { :metric }
}

pub type Quantity =
  | length
  | area
  | volume
  | mass
  | force
  | torque
  | pressure
  | temperature
  | flow
  | speed
  | power

// A pound-force is 0.45359237 kg × 9.80665 m/s², which is lbf / e13 newtons.
const lbf = 45_359_237 * 980_665
const e13 = 10_000_000_000_000
const e9 = 1_000_000_000

// A horsepower is 550 × 0.3048 m/s × 1 lbf, which is 4191/25,000 of lbf / e13 in kilowatts.
const hp = lbf * 4191

// One unit is exactly `size` / `per` of its quantity's base unit, whose row has 1 for both.
pub table Unit | symbol: Str  | quantity: Quantity | system: System | size: Int      | per: Int {
  micrometer   | "µm"         | :length            | :metric        | 1              | 1000
  millimeter   | "mm"         | :length            | :metric        | 1              | 1
  centimeter   | "cm"         | :length            | :metric        | 10             | 1
  meter        | "m"          | :length            | :metric        | 1000           | 1
  kilometer    | "km"         | :length            | :metric        | 1_000_000      | 1
  thou         | "mil"        | :length            | :inch_based    | 254            | 10_000
  inch         | "in"         | :length            | :inch_based    | 254            | 10
  foot         | "ft"         | :length            | :inch_based    | 3048           | 10
  yard         | "yd"         | :length            | :inch_based    | 9144           | 10
  mile         | "mi"         | :length            | :inch_based    | 1_609_344      | 1
  square_mm    | "mm²"        | :area              | :metric        | 1              | 1
  square_cm    | "cm²"        | :area              | :metric        | 100            | 1
  square_meter | "m²"         | :area              | :metric        | 1_000_000      | 1
  square_inch  | "in²"        | :area              | :inch_based    | 64_516         | 100
  square_foot  | "ft²"        | :area              | :inch_based    | 9_290_304      | 100
  milliliter   | "mL"         | :volume            | :metric        | 1              | 1
  liter        | "L"          | :volume            | :metric        | 1000           | 1
  cubic_inch   | "in³"        | :volume            | :inch_based    | 16_387_064     | 1_000_000
  fluid_ounce  | "US fl oz"   | :volume            | :inch_based    | 3_785_411_784  | 128_000_000
  gallon       | "US gal"     | :volume            | :inch_based    | 3_785_411_784  | 1_000_000
  gram         | "g"          | :mass              | :metric        | 1              | 1
  kilogram     | "kg"         | :mass              | :metric        | 1000           | 1
  ounce        | "oz"         | :mass              | :inch_based    | 45_359_237     | 1_600_000
  pound        | "lb"         | :mass              | :inch_based    | 45_359_237     | 100_000
  newton       | "N"          | :force             | :metric        | 1              | 1
  kilonewton   | "kN"         | :force             | :metric        | 1000           | 1
  pound_force  | "lbf"        | :force             | :inch_based    | lbf            | e13
  newton_meter | "N·m"        | :torque            | :metric        | 1              | 1
  pound_inch   | "lbf·in"     | :torque            | :inch_based    | lbf * 254      | e13 * 10_000
  pound_foot   | "lbf·ft"     | :torque            | :inch_based    | lbf * 3048     | e13 * 10_000
  kilopascal   | "kPa"        | :pressure          | :metric        | 1              | 1000
  bar          | "bar"        | :pressure          | :metric        | 1              | 10
  megapascal   | "MPa"        | :pressure          | :metric        | 1              | 1
  psi          | "psi"        | :pressure          | :inch_based    | lbf * 100      | e13 * 64_516
  celsius      | "°C"         | :temperature       | :metric        | 1              | 1
  fahrenheit   | "°F"         | :temperature       | :inch_based    | 5              | 9
  l_per_min    | "L/min"      | :flow              | :metric        | 1              | 1
  m3_per_hour  | "m³/h"       | :flow              | :metric        | 1000           | 60
  gal_per_min  | "US gal/min" | :flow              | :inch_based    | 3_785_411_784  | e9
  ft3_per_min  | "ft³/min"    | :flow              | :inch_based    | 28_316_846_592 | e9
  m_per_sec    | "m/s"        | :speed             | :metric        | 1              | 1
  km_per_hour  | "km/h"       | :speed             | :metric        | 1000           | 3600
  ft_per_sec   | "ft/s"       | :speed             | :inch_based    | 3048           | 10_000
  mi_per_hour  | "mph"        | :speed             | :inch_based    | 1_609_344      | 3_600_000
  kilowatt     | "kW"         | :power             | :metric        | 1              | 1
  horsepower   | "hp"         | :power             | :inch_based    | hp             | e13 * 25_000
}

// What this unit reads where the base unit reads zero.
fn Unit.origin(self) -> Int {
  if self is :fahrenheit { 32 } else { 0 }
}

// The physical amount that a reading stands for, in the base unit.
pub spec fn Unit.amount(self, reading: Fraction) -> Rational {
  claim result.bottom > 0

  @amount_of(reading.exact())
}

pub spec fn Unit.amount_of(self, reading: Rational) -> Rational {
  Rational { top, bottom } = reading
  Rational { top: (top - @origin() * bottom) * @size, bottom: bottom * @per }
}

// The reading that stands for a physical amount.
pub spec fn Unit.reading_of(self, amount: Rational) -> Rational {
  amount.scaled(@per, @size).plus(Rational { top: @origin(), bottom: 1 })
}

pub proof fn larger_reading_is_larger_amount(unit: Unit, a: Fraction, b: Fraction) {
  claim at_most(unit.amount(a), unit.amount(b)) == at_most(a.exact(), b.exact())
}

pub proof fn same_reading_is_same_amount(unit: Unit, a: Rational, b: Rational) {
  require same_value(a, b), a.bottom > 0

  claim same_value(unit.amount_of(a), unit.amount_of(b)) and unit.amount_of(a).bottom > 0
}

pub fn Unit.convert(self, reading: Fraction, to: Unit) -> Fraction {
  claim same_value(to.amount(result), @amount(reading))
  claim result.exact() == to.reading_of(@amount(reading))

  to.from_base(@to_base(reading))
}

// Converts a difference between two readings, so that 5 °C comes to 9 °F.
pub fn Unit.convert_difference(self, difference: Fraction, to: Unit) -> Fraction {
  difference.scaled(times: @size, over: @per).scaled(times: to.per, over: to.size)
}

pub fn Unit.to_base(self, reading: Fraction) -> Fraction {
  claim result.exact() == @amount(reading)

  reading.minus(ratio(@origin())).scaled(times: @size, over: @per)
}

fn Unit.from_base(self, base: Fraction) -> Fraction {
  claim same_value(@amount(result), base.exact())
  claim result.exact() == @reading_of(base.exact())

  base.scaled(times: @per, over: @size).plus(ratio(@origin()))
}

// Partners measure the same quantity in different systems.
pub fn Unit.is_partner_of(self, other: Unit) -> Bool {
  @quantity == other.quantity and @system != other.system
}

pub fn Unit.partners(self) -> List<Unit> { Unit.all.filter(unit => unit.is_partner_of(self)) }

pub table usual_partner(unit: Unit) -> Unit {
  :micrometer                        => :thou
  :millimeter or :centimeter         => :inch
  :meter                             => :foot
  :kilometer                         => :mile
  :thou                              => :micrometer
  :inch                              => :millimeter
  :foot or :yard                     => :meter
  :mile                              => :kilometer
  :square_mm or :square_cm           => :square_inch
  :square_meter                      => :square_foot
  :square_inch                       => :square_cm
  :square_foot                       => :square_meter
  :milliliter                        => :fluid_ounce
  :liter                             => :gallon
  :cubic_inch or :fluid_ounce        => :milliliter
  :gallon                            => :liter
  :gram                              => :ounce
  :kilogram                          => :pound
  :ounce                             => :gram
  :pound                             => :kilogram
  :newton or :kilonewton             => :pound_force
  :pound_force                       => :newton
  :newton_meter                      => :pound_foot
  :pound_inch or :pound_foot         => :newton_meter
  :kilopascal or :bar or :megapascal => :psi
  :psi                               => :kilopascal
  :celsius                           => :fahrenheit
  :fahrenheit                        => :celsius
  :l_per_min                         => :gal_per_min
  :gal_per_min                       => :l_per_min
  :m3_per_hour                       => :ft3_per_min
  :ft3_per_min                       => :m3_per_hour
  :m_per_sec                         => :ft_per_sec
  :ft_per_sec                        => :m_per_sec
  :km_per_hour                       => :mi_per_hour
  :mi_per_hour                       => :km_per_hour
  :kilowatt                          => :horsepower
  :horsepower                        => :kilowatt
}
