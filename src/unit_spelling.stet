// Finds the unit that a writer means, and refuses the spellings that may mean another.
import ./mistake { Mistake }
import ./reader
import ./units { Unit }

// These differ from one of the table's units only in their capitals, which are otherwise ignored.
type Lookalike =
  // It means another unit, so it's never read, even as one word of a longer spelling.
  | other_unit
  // It may mean either, so it's refused in a value, with the spelling to use. It's still read as
  // the partner unit in a file, since that has to suit the row's source.
  | unclear(Mistake)

table lookalike(spelling: Str) -> Lookalike? {
  "nm" or "Mm" or "Ml" or "mPa" => :other_unit
  "G"                           => :unclear(:unclear_g)
  "ML"                          => :unclear(:unclear_ml)
  "NM"                          => :unclear(:unclear_nm)
  "kn"                          => :unclear(:unclear_kn)
  else                          => none
}

// Reads the text that follows a value's figures. `implied` stands in if there's none.
pub fn read_unit(text: Str, implied: Unit?) -> Unit {
  claim every unit: Unit {
    if reader.names(text, unit, implied) { succeeds and result == unit }
  }

  if text.is_empty() { return implied else fail Mistake.no_unit }
  if lookalike(text.trim_chars(around_a_unit)) is some(:unclear(mistake)) { fail mistake }
  find_unit(text) else fail Mistake.unknown_unit
}

// As in "5. kN", "5 in." or an exported "5 mm *".
const around_a_unit = ascii_set(" .*")

// Finds a unit by its symbol, or by a spelling that any keyboard has, such as um, mm2, Nm or C.
pub fn find_unit(typed: Str) -> Unit? {
  claim every unit: Unit {
    if typed == unit.symbol { result == unit }
  }

  if Unit.all.first_where(unit => unit.symbol == typed) is some(exact) { return exact }
  key = spelling_key(typed)
  unit = try (Unit.all.first_where(each => spelling_key(each.symbol) == key) else alias(key))
  if only_resembles(typed, unit) or has_stray_power(typed) { none } else { unit }
}

// A key leaves out case and signs, but some of those make another unit.
fn only_resembles(typed: Str, unit: Unit) -> Bool {
  words_in(typed).any(word => lookalike(word) is some(:other_unit))
    or splits_a_word(typed, unit)
    or (typed.contains("°") and unit.quantity is not :temperature)
}

// m·m isn't mm, and k·m/h isn't km/h, but p.s.i. is psi.
fn splits_a_word(typed: Str, unit: Unit) -> Bool {
  (amount, time) = typed.cut('/')
  may_be_split = (unit is :psi and typed.contains(".")) or words_in(unit.symbol.cut('/').0).size > 1
  (words_in(amount).size > 1 and not may_be_split) or words_in(time else "").size > 1
}

fn words_in(spelling: Str) -> List<Text> {
  var letters = ""
  for char in spelling.chars {
    letters.push_char(if char is 'a'..='z' | 'A'..='Z' | '\u{b5}' | '\u{3bc}' { char } else { ' ' })
  }

  letters.words().map(word => "{word}")
}

// The 2 in "5 ft 2" or "25 mm*2" doesn't make an area, though the one in "5 in.²" does.
fn has_stray_power(typed: Str) -> Bool {
  chars = typed.char_list()
  any at in 1..chars.size {
    (chars[at] is '2' | '3' | '²' | '³' and chars[at - 1] is ' ' | '·' | '-' | '*')
      or (chars[at] is '2' | '3' and chars[at - 1] is '.')
  }
}

fn spelling_key(spelling: Str) -> Text {
  var key = ""
  for char in spelling.chars {
    match char {
      ' ' | '·' | '-' | '*' | '.' | '^' | '°' => {}
      '\u{b5}' | '\u{3bc}' => key.push('u')
      '²' => key.push('2')
      '³' => key.push('3')
      else => key.push_char(char.lower_ascii())
    }
  }

  key
}

table alias(key: Str) -> Unit? {
  "\"" or "inch" or "inches"  => :inch
  "'" or "foot" or "feet"     => :foot
  "thou"                      => :thou
  "floz"                      => :fluid_ounce
  "gal"                       => :gallon
  "lbs"                       => :pound
  "inlbf" or "inlb" or "lbin" => :pound_inch
  "ftlbf" or "ftlb" or "lbft" => :pound_foot
  "gpm" or "gal/min"          => :gal_per_min
  "cfm"                       => :ft3_per_min
  else                        => none
}
