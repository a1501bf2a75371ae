// The words and signs that make a value a minimum, a maximum or a range.
import ./measurement { Kind }

// Only a word can follow the value, since "5 ≤" means the opposite of "≤ 5".
pub table Marker | spelling: Str | kind: Kind | is_word: Bool {
  minimum        | "minimum"     | :minimum   | true
  min            | "min"         | :minimum   | true
  at_least       | "≥"           | :minimum   | false
  at_least_ascii | ">="          | :minimum   | false
  maximum        | "maximum"     | :maximum   | true
  max            | "max"         | :maximum   | true
  at_most        | "≤"           | :maximum   | false
  at_most_ascii  | "<="          | :maximum   | false
}

// What comes between a range's first number and its second. A deviation has just its own sign.
pub type Joint = absent | unclear | to | plus_minus | sign
