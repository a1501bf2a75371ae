// How a number is spelled, and what a reader takes it to mean. Only claims use this.
import big
import ./fraction { Rational }

pub spec type Magnitude =
  | whole(List<u8>)                                                      // 12
  | decimal(whole: List<u8>, decimals: List<u8>)                         // 12.50 or .5
  | fraction(above: List<u8>, below: List<u8>)                           // 3/8
  | mixed(whole: List<u8>, joint: u8, above: List<u8>, below: List<u8>)  // 1 3/8 or 1-3/8

pub spec type Sign = unsigned | plus | minus
pub spec data Numeral { sign: Sign, magnitude: Magnitude }

pub spec fn Magnitude.text(self) -> [u8] {
  opaque

  match self {
    :whole(digits) => digits
    :decimal(whole, decimals) => whole + ['.'] + decimals
    :fraction(above, below) => above + ['/'] + below
    :mixed(whole, joint, above, below) => whole + [joint] + above + ['/'] + below
  }
}

// The bottom is the one that's written, so 12.50 is 1250/100.
pub spec fn Magnitude.value(self) -> Rational {
  opaque

  match self {
    :whole(digits) => Rational { top: number(digits), bottom: 1 }
    :decimal(whole, decimals) => Rational {
      top: number(whole + decimals),
      bottom: big.power(10, decimals.size),
    }
    :fraction(above, below) => Rational { top: number(above), bottom: number(below) }
    :mixed(whole, _, above, below) => Rational {
      top: number(whole) * number(below) + number(above),
      bottom: number(below),
    }
  }
}

pub spec fn Magnitude.is_valid(self) -> Bool {
  opaque

  match self {
    :whole(digits) => is_number(digits)
    :decimal(whole, decimals) => (whole.size == 0 or is_number(whole)) and is_number(decimals)
    :fraction(above, below) => is_proper(above, below) and @value().is_reduced()
    :mixed(whole, joint, above, below) => is_number(whole)
      and joint is ' ' | '-'
      and number(whole) > 0
      and is_proper(above, below)
      and @value().is_reduced()
  }
}

spec fn is_proper(above: [u8], below: [u8]) -> Bool {
  is_number(above) and is_number(below) and 0 < number(above) < number(below)
}

pub spec fn number(digits: [u8]) -> Int { value_of_digits(digits, 10) }

pub spec fn is_number(digits: [u8]) -> Bool {
  digits.size > 0 and every byte in digits { '0' <= byte <= '9' }
}

pub spec fn Sign.text(self) -> [u8] {
  match self {
    :unsigned => ""
    :plus => "+"
    :minus => "-"
  }
}

pub spec fn Numeral.text(self) -> [u8] { @sign.text() + @magnitude.text() }

pub spec fn Numeral.value(self) -> Rational {
  if @sign is :minus { @magnitude.value().negated() } else { @magnitude.value() }
}

pub spec fn Numeral.is_valid(self) -> Bool { @magnitude.is_valid() }

pub spec fn Numeral.is_fraction(self) -> Bool { @magnitude is :fraction(_, _) | :mixed(_, _, _, _) }

// A fraction's whole part, and the numbers above and below its slash.
pub spec fn Magnitude.terms(self) -> (Int, Int, Int)? {
  match self {
    :whole(_) | :decimal(_, _) => none
    :fraction(above, below) => (0, number(above), number(below))
    :mixed(whole, _, above, below) => (number(whole), number(above), number(below))
  }
}
