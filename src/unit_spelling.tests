test "each unit is found by its symbol" {
  unit = each(Unit.all)
  expect find_unit(unit.symbol) == unit
}

test "units can be spelled on any keyboard" {
  expect find_unit("um") == :micrometer
  expect find_unit("in^2") == :square_inch
  expect find_unit("Nm") == :newton_meter
  expect find_unit("ft-lb") == :pound_foot
  expect find_unit("c") == :celsius
  expect find_unit("\"") == :inch
}

test "each unit is found by its symbol in capitals" {
  unit = each(Unit.all)
  expect find_unit(unit.symbol.upper_ascii()) == unit
}

test "each other name is of the unit that it says" {
  expect find_unit(each("inch", "inches", "in.")) == :inch
  expect find_unit(each("'", "foot", "feet")) == :foot
  expect ["in-lbf", "in-lb", "lb-in"].all(name => find_unit(name) == :pound_inch)
  expect ["ft-lbf", "ft lb", "lb·ft"].all(name => find_unit(name) == :pound_foot)
  expect find_unit("thou") == :thou and find_unit("\u{3bc}m") == :micrometer
  expect find_unit("fl oz") == :fluid_ounce and find_unit("gal") == :gallon
  expect find_unit("lbs") == :pound and find_unit("N*m") == :newton_meter
  expect find_unit("mm2") == :square_mm and find_unit("in3") == :cubic_inch
}

test "a unit that isn't known isn't taken for another" {
  expect find_unit(each("", "furlong", "Mm", "mPa", "nm")) is none
  expect find_unit(each("mPa.", "nm.", "ft 2", "mm -.2", "in-3")) is none
}

// What may stand around a unit without changing it, as in "5. mm", "5 in." or an exported "5 mm *".
fn decorated(spelling: Str) -> List<Text> {
  [spelling, ". {spelling}", "{spelling}.", "{spelling}*", "{spelling} *"]
}

test "an SI symbol is read as itself, or is refused" {
  for prefix in ["T", "G", "M", "k", "h", "da", "", "d", "c", "m", "µ", "n", "p"] {
    for base in ["m", "m²", "m³", "L", "l", "g", "N", "N·m", "Pa", "bar"] {
      if prefix + base == "ML" { continue }  // `read_unit` refuses this, with its own message.
      symbol = prefix + base.replace("l", "L")
      meant = Unit.all.first_where(unit => unit.symbol == symbol)
      for typed in decorated(prefix + base) + decorated(prefix + base.replace("²", "2")) {
        expect (typed, find_unit(typed)) == (typed, meant)
      }
    }
  }
}

test "a sign inside a word, or before its power, makes it another unit" {
  symbols = Unit.all
    .map(unit => "{unit.symbol}")
    .filter(symbol => not symbol.chars.any(char => char is ' ' | '·' | '°' | '/'))
  for symbol in symbols + ["mm2", "in3", "lbs", "inch"] {
    var before = ""
    for char in symbol.chars {
      for sign in [" ", "·", "*", "-", ".", "°"] {
        typed = before + sign + symbol[before.size..]
        is_customary = sign == "." and (symbol == "psi" or char is '²' | '³')
        if is_customary or (before.is_empty() and sign != "°") {
          expect find_unit(typed) == find_unit(symbol)
        } else {
          expect (typed, find_unit(typed)) == (typed, none)
        }
      }

      before.push_char(char)
    }
  }
}

test "the words of a unit can be joined in any usual way" {
  joint = each("", " ", "·", "*", "-", ".", ". ", ".-", " · ")
  expect find_unit(each("N{joint}m", "N{joint}M")) == :newton_meter
  expect find_unit("ft{joint}lb.") == :pound_foot
  expect find_unit("U.S. fl{joint}oz.") == :fluid_ounce
  expect find_unit("n·m") == :newton_meter and find_unit("° F") == :fahrenheit
}

test "a flow has other names, in capitals too" {
  expect find_unit(each("gpm", "GPM", "gal/min", "Gal./Min.")) == :gal_per_min
  expect find_unit(each("cfm", "CFM", "ft3/min", "ft^3/min")) == :ft3_per_min
  expect find_unit(each("m3/h", "M3/H", "m³ / h")) == :m3_per_hour
}

test "a sign inside a rate's word, or before its power, makes it another unit" {
  sign = each(" ", "·", "*", "-", ".", "°")
  for spelling in ["k_m/h", "f_t/s", "L/m_in", "gal/mi_n", "m_3/h", "ft_3/min", "c_fm"] {
    expect find_unit(spelling.replace("_", sign)) is none
  }
}
