import ./unit_spelling { find_unit }

// Whether `reading` of one unit is exactly `digits` / `per` of another.
fn is_exactly(reading: Int, from: Unit, digits: Int, to: Unit, per: Int = 1) -> Bool {
  from.convert(ratio(reading), to).equals(ratio(digits, per))
}

test "lengths, areas and volumes follow from the inch of 25.4 mm" {
  expect is_exactly(10, :inch, 254, :millimeter)
  expect is_exactly(1, :inch, 1000, :thou)
  expect is_exactly(1, :inch, 25_400, :micrometer)
  expect is_exactly(100, :foot, 3048, :centimeter)
  expect is_exactly(10_000, :yard, 9144, :meter)
  expect is_exactly(1, :mile, 5280, :foot)
  expect is_exactly(1, :kilometer, 1000, :meter)
  expect is_exactly(100, :square_inch, 254 * 254, :square_mm)
  expect is_exactly(1, :square_foot, 144, :square_inch)
  expect is_exactly(1, :square_cm, 100, :square_mm)
  expect is_exactly(1, :square_meter, 10_000, :square_cm)
  expect is_exactly(1_000_000, :cubic_inch, 254 * 254 * 254, :milliliter)
  expect is_exactly(1, :gallon, 231, :cubic_inch)
  expect is_exactly(1, :gallon, 128, :fluid_ounce)
  expect is_exactly(1, :liter, 1000, :milliliter)
}

test "masses, forces, torques and pressures follow from the pound of 0.45359237 kg" {
  expect is_exactly(1, :pound, 45_359_237, :kilogram, per: 100_000_000)
  expect is_exactly(1, :ounce, 28_349_523_125, :gram, per: 1_000_000_000)
  expect is_exactly(1, :pound_force, 44_482_216_152_605, :newton, per: 10_000_000_000_000)
  expect is_exactly(1, :kilonewton, 1000, :newton)
  expect is_exactly(10_000_000_000_000_000, :pound_foot, 13_558_179_483_314_004, :newton_meter)
  expect is_exactly(1, :pound_foot, 12, :pound_inch)
  expect is_exactly(1, :psi, 8_896_443_230_521, :kilopascal, per: 1_290_320_000_000)
  expect is_exactly(1, :bar, 100, :kilopascal)
  expect is_exactly(1, :megapascal, 10, :bar)
}

test "rates follow from their volumes and lengths, and a horsepower is 550 lbf·ft a second" {
  expect is_exactly(3, :m3_per_hour, 50, :l_per_min)
  expect is_exactly(1, :gal_per_min, 231 * 254 * 254 * 254, :l_per_min, per: 1_000_000_000)
  expect is_exactly(231, :ft3_per_min, 12 * 12 * 12, :gal_per_min)
  expect is_exactly(10, :m_per_sec, 36, :km_per_hour)
  expect is_exactly(10_000, :ft_per_sec, 3048, :m_per_sec)
  expect is_exactly(3600, :mi_per_hour, 5280, :ft_per_sec)

  watts = Unit.pound_foot.convert(ratio(550), :newton_meter)
  expect Unit.horsepower.convert(ratio(1000), :kilowatt).equals(watts)
}

test "temperatures are offset as well as scaled" {
  expect is_exactly(0, :celsius, 32, :fahrenheit)
  expect is_exactly(212, :fahrenheit, 100, :celsius)
  expect is_exactly(-40, :celsius, -40, :fahrenheit)
}

test "each symbol names a unit of the right system and size" {
  // One of the first is this many thousandths of the second, to the nearest.
  factors: List<(Str, Int, Str)> = [
    ("mil", 25_400, "µm"),
    ("in", 25_400, "mm"),
    ("ft", 30_480, "cm"),
    ("yd", 914, "m"),
    ("mi", 1609, "km"),
    ("in²", 645_160, "mm²"),
    ("in²", 6452, "cm²"),
    ("ft²", 93, "m²"),
    ("in³", 16_387, "mL"),
    ("US fl oz", 29_574, "mL"),
    ("US gal", 3785, "L"),
    ("oz", 28_350, "g"),
    ("lb", 454, "kg"),
    ("lbf", 4448, "N"),
    ("lbf", 4, "kN"),
    ("lbf·in", 113, "N·m"),
    ("lbf·ft", 1356, "N·m"),
    ("psi", 6895, "kPa"),
    ("psi", 69, "bar"),
    ("psi", 7, "MPa"),
    ("°F", -17_222, "°C"),
    ("US gal/min", 3785, "L/min"),
    ("ft³/min", 1699, "m³/h"),
    ("ft/s", 305, "m/s"),
    ("mph", 1609, "km/h"),
    ("hp", 746, "kW"),
  ]

  for (inch_based, thousandths, metric) in factors {
    from = find_unit(inch_based) else panic("it's a symbol")
    to = find_unit(metric) else panic("it's a symbol")
    expect from.system is :inch_based and to.is_partner_of(from)
    expect from.convert(ratio(1), to).scaled(times: 1000).to_whole(:half_up).to_int() == thousandths
  }
}

test "each unit's usual partner is one of its partners" {
  unit = each(Unit.all)
  expect unit.partners().has(usual_partner(unit))
}

test "a rate or a power starts with the other of its pair, and can reach the rest of its quantity" {
  for (metric, partners) in [
    (Unit.l_per_min, "US gal/min, ft³/min"),
    (:m3_per_hour, "ft³/min, US gal/min"),
    (:m_per_sec, "ft/s, mph"),
    (:km_per_hour, "mph, ft/s"),
    (:kilowatt, "hp"),
  ] {
    usual = usual_partner(metric)
    expect usual_partner(usual) == metric
    expect metric.partners().sorted_by(unit => unit != usual).map(unit => unit.symbol).join(", ")
      == partners
  }
}

test "converting there and back changes nothing" (unit: Unit, thousandths: Int) {
  reading = ratio(thousandths, 1000)
  for partner in unit.partners() {
    expect partner.convert(unit.convert(reading, partner), unit).equals(reading)
  }
}
