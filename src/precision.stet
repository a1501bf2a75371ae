// How finely a converted figure is written: to so many decimals, or in workshop fractions.
import big { Integer }
import ./fraction { Fraction, ratio }

pub type Notation = decimals | fractions

pub fn Notation.other(self) -> Notation {
  if self is :decimals { :fractions } else { :decimals }
}

// The divisions of a workshop rule, from the coarsest to the finest.
pub table Division       | parts: Int {
  halves                 | 2
  quarters               | 4
  eighths                | 8
  sixteenths             | 16
  thirty_seconds         | 32
  sixty_fourths          | 64
  hundred_twenty_eighths | 128
}

pub type Precision = decimals(Size) | fractions(Division)

pub fn Precision.notation(self) -> Notation {
  match self {
    :decimals(_) => :decimals
    :fractions(_) => :fractions
  }
}

// How many steps make one unit.
pub spec fn Precision.steps_per_unit(self) -> Int {
  claim result > 0

  match self {
    :decimals(places) => big.power(10, places)
    :fractions(division) => division.parts
  }
}

pub fn Precision.denominator(self) -> Integer {
  claim result.value() == @steps_per_unit()

  match self {
    :decimals(places) => Integer.from_int(10).pow(places)
    :fractions(division) => Integer.from_int(division.parts)
  }
}

pub fn Precision.finer(self) -> Precision? {
  match self {
    :decimals(places) => :decimals(try Size.of(places + 1))
    :fractions(division) => :fractions(try Division.all.get(Int(division) + 1))
  }
}

pub fn Precision.coarser(self) -> Precision? {
  match self {
    :decimals(places) => :decimals(try Size.of(places - 1))
    :fractions(division) => :fractions(try Division.all.get(Int(division) - 1))
  }
}

// Returns the coarsest precision whose step is at most `step`, or else the finest that there is.
pub fn Notation.resolving(self, step: Fraction) -> Precision {
  require step.numerator.sign() > 0

  match self {
    :decimals => {
      // The smallest power of ten that reaches n has as many zeros as n - 1 has digits.
      one_less = Fraction(step.denominator, step.numerator).to_whole(:ceiling).sub_int(1)
      :decimals(if one_less.is_zero() { 0 } else { one_less.decimal().size })
    }
    :fractions => {
      fine_enough = Division.all.first_where(division => ratio(1, division.parts).is_at_most(step))
      :fractions(fine_enough else :hundred_twenty_eighths)
    }
  }
}

// A precision is written as its step, such as 1, 0.01 or 1/16.
pub spec fn Precision.written(self) -> [u8] {
  opaque

  match self {
    :decimals(0) => "1"
    :decimals(places) => "0." + repeated_byte('0', places - 1) + "1"
    :fractions(division) => "1/" + signed_decimal(division.parts)
  }
}

pub fn Precision.text(self) -> Text {
  claim result == @written()

  match self {
    :decimals(0) => "1"
    :decimals(places) => "0." + "1".pad_start(places, '0')
    :fractions(division) => "1/{division.parts}"
  }
}

pub fn Precision.from_text(text: Str) -> Precision? {
  claim every precision: Precision {
    if text == precision.written() { result == precision }
  }

  (_, decimals) = text.cut('.')
  var candidates = Division.all.map(division => Precision.fractions(division))
  candidates.push(:decimals(decimals?.size else 0))
  candidates.first_where(candidate => candidate.text() == text)
}

proof fn places_follow_the_point(precision: Precision) {
  about precision.written()
  spec decimals = precision.written().cut('.').1
  claim if precision is :decimals(places) { (decimals?.size else 0) == places }
}

proof fn steps_are_written_differently(a: Precision, b: Precision) {
  about a.written(), b.written()
  claim if a.written() == b.written() { a == b }
}
