// Reads measurements as a writer types them.
import big { Integer, Nat }
import scan { Scanner }
import system
import unicode
import ./figure { Figure }
import ./fraction { Fraction }
import ./marker { Joint, Marker }
import ./measurement { Form, Kind, Measurement }
import ./mistake { Mistake }
import ./numeral { Numeral, is_number, number }
import ./reader
import ./unit_spelling { read_unit }
import ./units { Unit }
import ./value { Value, typed_parts_are_read }
import ./wording { Wording }

const digit = ascii_set("0123456789")

// `implied_unit` and `implied_kind` stand in for what the text leaves out.
pub fn parse_value(typed: Str, implied_unit: Unit? = none, implied_kind: Kind = :nominal) -> Value {
  spec stated = reader.statement_in(tidy(typed), implied_kind)

  // **What's typed is read as the limits that it states,** with the digits that were typed.
  claim if succeeds {
    stated is some((wording, unit))
      and result.parts[0].is_read_from(wording)
      and result.parts[0].has_limits_of(wording)
      and result.is_dimensions() == (reader.cut_at_times(unit) is not none)
      and (not result.is_dimensions() or reader.has_later_factors(result, unit, implied_unit))
      and every named: Unit {
        if reader.names(unit, named, implied_unit) { result.unit() == named }
      }
  }

  // No measurement that's well formed is refused.
  claim every expected: Measurement {
    if stated is some((wording, unit))
        and expected.is_read_from(wording)
        and not expected.has_no_room()
        and reader.names(unit, expected.unit, implied_unit)
        and not typed.contains(",") {
      succeeds and result.parts == [expected]
    }
  }

  // **A value reads back from its printed text,** with the same digits and unit.
  claim if succeeds { result.could_be_typed() }
  claim every original: Value {
    if original.could_be_typed() and typed == original.printed() and implied_kind is :nominal {
      succeeds and result == original
    }
  } by {
    reader.value_is_tidy(original)
    unfold original.parts[0].could_be_typed()
    if original.is_dimensions() {
      reader.printed_dimensions_are_read(original)
    } else {
      reader.printed_text_is_read(original.parts[0])
      prove reader.names(original.unit().symbol, original.unit(), implied_unit)
    }
  }

  // "1,250" is a thousand times larger in some countries than in others.
  if typed.contains(",") { fail Mistake.comma }

  plain = tidy(typed)
  (form, rest) = read_statement(plain, implied_kind)
  if read_dimensions(form, rest, implied_unit) is some(dimensions) { return dimensions }

  parsed = Measurement(form, read_unit(rest, implied_unit))
  if parsed.is_empty_range() { fail Mistake.empty_range }
  Value([parsed])
}

// A dimension after the first, with any unit that came before its times sign, and the text after
// it.
type Factor { unit_before: Unit?, figure: Figure, rest: Text }

// Returns none if the text has no times sign.
fn read_factor(text: Str) -> Factor? {
  spec found = reader.next_factor(text)
  claim if reader.cut_at_times(text) is none { succeeds and result is none }
  claim if succeeds and result is none { reader.cut_at_times(text) is none and found is none }
  claim if found is some((before, _, _)) and before.size == 0 { succeeds }
  claim if succeeds and result is some(factor) {
    found is some((before, numeral, rest))
      and factor.figure.is_read_from(numeral)
      and factor.rest == rest
      and (factor.unit_before is none) == (before.size == 0)
  }

  (before, after) = try cut_at_times(text)
  unit_before: Unit? = if before.is_empty() { none } else { read_unit(before.trim(), none) }

  var scanner = scan.new(after)
  figure = read_figure(edit scanner)
  if read_rest_of_range(edit scanner, figure) is not none { fail Mistake.ranged_figure }
  Factor { unit_before, figure, rest: scanner.rest }
}

const letter_x = ascii_set("xX")

// No unit has an x, and any max has been taken off by now.
fn cut_at_times(text: Str) -> (Str, Str)? {
  spec found = reader.cut_at_times(text)
  claim (result is none) == (found is none)
  claim if result is some((before, after)) and found is some(parts) {
    before == parts.0 and after == parts.1
  }

  letter = text.find_in_or_end(letter_x)
  if text.find_bytes("×") is some(sign) and sign < letter {
    return (text[..sign], text[sign + "×".size..])
  }

  if letter == text.size { none } else { (text[..letter], text[letter + 1..]) }
}

// `text` is what follows the first figure. Returns none if it has no times sign.
fn read_dimensions(first_form: Form, text: Str, implied_unit: Unit?) -> Value? {
  claim if reader.cut_at_times(text) is none { succeeds and result is none }
  claim if succeeds and result is none { reader.cut_at_times(text) is none }
  claim if succeeds and result is some(value) {
    value.is_dimensions()
      and value.parts[0].form == first_form
      and reader.has_later_factors(value, text, implied_unit)
  }

  claim every wording: Wording {
    if first_form.is_read_from(wording) and succeeds and result is some(value) {
      value.could_be_typed()
    }
  }

  claim every original: Value {
    if original.could_be_typed()
        and first_form.is_read_from(original.parts[0].wording())
        and reader.lists_later_parts(text, original) {
      succeeds and result == original
    }
  } by {
    typed_parts_are_read(original)
  }

  (later, unit) = try read_later_figures(text, implied_unit)
  first = Measurement(first_form, unit)
  dimensions_of(first, later)
}

// Returns the figures after the first, and the unit of them all.
fn read_later_figures(text: Str, implied_unit: Unit?) -> (List<Figure>, Unit)? {
  claim if reader.cut_at_times(text) is none { succeeds and result is none }
  claim if succeeds and result is none { reader.cut_at_times(text) is none }
  claim if succeeds and result is some((figures, unit)) {
    1 <= figures.size <= 2
      and reader.later_factors(text) is some((numerals, unit_text))
      and figures.size == numerals.size
      and (every index, figure in figures { figure.is_read_from(numerals[index]) })
      and every named: Unit {
        if reader.names(unit_text, named, implied_unit) { unit == named }
      }
  }

  claim every original: Value {
    if original.could_be_typed() and reader.lists_later_parts(text, original) {
      succeeds
        and result is some((figures, unit))
        and unit == original.unit()
        and are_later_figures(figures, original)
    }
  } by {
    reader.symbol_has_no_times_sign(original.unit())
    prove reader.names(original.unit().symbol, original.unit(), implied_unit)
    prove original.parts[1].first_figure().is_read_from(original.numeral(1))
    prove if original.parts.size == 3 {
      original.parts[2].first_figure().is_read_from(original.numeral(2))
    }
  }

  second = try read_factor(text)
  third = read_factor(second.rest)
  last = third else second
  if third is not none and read_factor(last.rest) is not none { fail Mistake.four_figures }

  unit = read_unit(last.rest, implied_unit)
  comes_last = second.unit_before is none and last.unit_before is none
  follows_each = second.unit_before == unit and last.unit_before == unit and last.rest != ""
  if not comes_last and not follows_each { fail Mistake.mixed_units }
  if third is none { ([second.figure], unit) } else { ([second.figure, last.figure], unit) }
}

spec fn are_later_figures(figures: [Figure], value: Value) -> Bool {
  value.parts.size == figures.size + 1
    and every index, figure in figures { value.parts[index + 1].first_figure() == figure }
}

// The later figures take the first one's unit, and its min or max.
fn dimensions_of(first: Measurement, later: [Figure]) -> Value {
  require 1 <= later.size <= 2
  claim if succeeds {
    result.parts[0] == first and are_later_figures(later, result)
  }

  claim if succeeds
      and first.could_be_typed()
      and later.all(figure => figure.is_read_from(figure.numeral())) {
    result.could_be_typed()
  }

  claim every original: Value {
    if original.could_be_typed()
        and original.parts[0] == first
        and are_later_figures(later, original) {
      succeeds and result == original
    }
  } by {
    unfold original.could_be_typed()
  }

  if first.unit.quantity is not :length { fail Mistake.not_lengths }
  if first.kind() is :range { fail Mistake.ranged_figure }
  if not is_above_zero(first.first_figure()) or not later.all(figure => is_above_zero(figure)) {
    fail Mistake.not_above_zero
  }

  Value([first] + later.map(figure => Measurement(single_form(figure, first.kind()), first.unit)))
}

fn is_above_zero(figure: Figure) -> Bool {
  claim result == (figure.value.exact().top > 0)

  figure.value.numerator.sign() > 0
}

// Leaves one plain space between words, and a hyphen for each minus sign.
fn tidy(typed: Str) -> Text {
  claim if reader.is_tidy(typed) { result == typed }

  if is_tidy(typed) { typed } else { unicode.words(typed.replace("−", "-")).join(" ") }
}

fn is_tidy(text: Str) -> Bool {
  claim result == reader.is_tidy(text)

  text.size > 0 and every at in 0..text.size {
    reader.is_plain(text[at])
      and (text[at] != ' ' or (0 < at < text.size - 1 and text[at + 1] != ' '))
  }
}

// Returns the figures, and the text of their unit.
fn read_statement(plain: Str, implied_kind: Kind) -> (Form, Text) {
  spec stated = reader.statement_in(plain, implied_kind)
  claim succeeds == (stated is not none)
  claim if succeeds and stated is some((wording, unit)) {
    result.0.is_read_from(wording) and result.1 == unit
  }

  (stated_kind, text) = strip_limit_marker(plain)
  var scanner = scan.new(text)
  first = read_figure(edit scanner)
  range = read_rest_of_range(edit scanner, first)
  if range is not none and stated_kind is not none { fail Mistake.range_as_limit }

  (range else single_form(first, stated_kind else implied_kind), scanner.rest.trim())
}

fn single_form(figure: Figure, kind: Kind) -> Form {
  match kind {
    :minimum => :minimum(figure)
    :maximum => :maximum(figure)
    :nominal | :range => :nominal(figure)
  }
}

fn strip_limit_marker(text: Str) -> (Kind?, Str) {
  spec found = reader.without_marker(text)
  claim succeeds == (found is not none)
  claim if succeeds and found is some((kind, rest)) { result.0 == kind and result.1 == rest }

  proof unfold reader.without_marker(text)
  if Marker.all.first_where(each => text.bytes.starts_with_no_case_ascii(each.spelling))
      is some(marker) {
    rest = text[marker.spelling.size..]

    // The point in "max.5" could end the word, or begin the number.
    if marker.is_word and rest.starts_with(".") { fail Mistake.no_number }
    return (marker.kind, rest)
  }

  marker = Marker.all.first_where(each => ends_with_word(text, each)) else return (none, text)
  (marker.kind, text[..text.size - marker.spelling.size])
}

fn ends_with_word(text: Str, marker: Marker) -> Bool {
  claim result == reader.ends_with_word(text, marker)

  if not marker.is_word or not text.bytes.ends_with_no_case_ascii(marker.spelling) { return false }

  // The min of L/min is minutes.
  before = text.bytes[..text.size - marker.spelling.size]
  not before.ends_with("/") and not before.ends_with("/ ")
}

fn read_rest_of_range(edit scanner: Scanner, first: Figure) -> Form? {
  claim every numeral: Numeral {
    found = reader.rest_of_value(numeral, old scanner.rest)
    if first.is_read_from(numeral) {
      succeeds == (found is not none)
        and if succeeds and found is some((wording, rest)) {
          scanner.rest == rest
            and (result is none) == (wording is :nominal(_))
            and (result else :nominal(first)).is_read_from(wording)
        }
    }
  }

  scanner.skip_while(" ")
  prove scanner.rest == reader.unspaced(old scanner.rest)
  match read_joint(edit scanner) {
    :absent => none
    :unclear => fail Mistake.bad_range
    :to => :limits(first, read_figure(edit scanner))
    :plus_minus => :plus_minus(first, read_figure(edit scanner))
    :sign => {
      upper = read_upper_deviation(edit scanner)
      scanner.skip_while(" ")
      if not scanner.eat("/") { fail Mistake.bad_range }
      :deviations(first, upper, read_figure(edit scanner))
    }
  }
}

// The 2/1 of +2/1 can't be a fraction, so its slash comes between two deviations.
fn read_upper_deviation(edit scanner: Scanner) -> Figure {
  spec found = reader.upper_deviation(old scanner.rest)
  claim succeeds == (found is not none)
  claim if succeeds and found is some((numeral, rest)) {
    result.is_read_from(numeral) and scanner.rest == rest
  }

  var start = copy scanner
  read_figure(edit scanner) catch mistake {
    scanner = start
    read_whole_deviation(edit scanner) else fail mistake
  }
}

// Returns none if there's a second slash, as in +5/4/-0, since the first was meant for a fraction.
fn read_whole_deviation(edit scanner: Scanner) -> Figure? {
  spec found = reader.whole_deviation(old scanner.rest)
  claim (result is none) == (found is none)
  claim if result is some(figure) and found is some((numeral, rest)) {
    figure.is_read_from(numeral) and scanner.rest == rest
  }

  is_negative = scanner.rest.starts_with("-")
  whole = try eat_digits_after(edit scanner, if is_negative { "-" } else { "+" })

  var ahead = copy scanner
  _ = try eat_digits_after(edit ahead, "/")
  ahead.skip_while(" ")
  if ahead.eat("/") { return none }

  size = Figure.decimal(integer(whole), 0)
  if is_negative { size.negated() } else { size }
}

// A hyphen doesn't make a range, since it could be a minus sign or part of 1-3/8.
fn read_joint(edit scanner: Scanner) -> Joint {
  spec found = reader.leading_joint(old scanner.rest)
  claim result == found.0 and scanner.rest == found.1

  // The last point in "0...5" could be a decimal point.
  if scanner.rest.starts_with("...") { return :unclear }
  if scanner.eat("to") or scanner.eat("..") or scanner.eat("–") { return :to }
  if scanner.eat("±") or scanner.eat("+/-") or scanner.eat("+-") { return :plus_minus }
  if starts_with_sign(scanner.rest) { :sign } else { :absent }
}

fn starts_with_sign(text: Str) -> Bool { text.starts_with("+") or text.starts_with("-") }

fn read_figure(edit scanner: Scanner) -> Figure {
  spec found = reader.leading_numeral(old scanner.rest)
  claim succeeds == (found is not none)
  claim if succeeds and found is some((numeral, rest)) {
    result.is_read_from(numeral) and scanner.rest == rest
  }

  scanner.skip_while(" ")
  spec signed = reader.leading_sign(scanner.rest)
  is_negative = not scanner.eat("+") and scanner.eat("-")
  prove scanner.rest == signed.1 and is_negative == (signed.0 is :minus)
  size = read_unsigned(edit scanner)
  if is_negative { size.negated() } else { size }
}

fn read_unsigned(edit scanner: Scanner) -> Figure {
  spec found = reader.leading_magnitude(old scanner.rest)
  claim succeeds == found.0.is_valid()
  claim if succeeds {
    result.is_read_from(Numeral { sign: :unsigned, magnitude: found.0 }) and scanner.rest == found.1
  }

  proof unfold reader.leading_magnitude(scanner.rest)
  proof unfold found.0.is_valid()
  proof unfold found.0.value()
  whole = scanner.eat_while(digit)
  prove whole == reader.leading_digits(old scanner.rest)
    and scanner.rest == (old scanner.rest).bytes[whole.size..]
  if eat_digits_after(edit scanner, ".") is some(decimals) {
    return Figure.decimal(integer(whole + decimals), decimals.size)
  }

  if whole.is_empty() { fail Mistake.no_number }
  if eat_digits_after(edit scanner, "/") is some(denominator) {
    return fraction_figure(Integer.from_int(0), integer(whole), integer(denominator))
  }

  read_mixed_number(edit scanner, integer(whole)) else Figure.decimal(integer(whole), 0)
}

// Reads the " 3/8" or "-3/8" that may follow a whole number.
fn read_mixed_number(edit scanner: Scanner, whole: Integer) -> Figure? {
  var ahead = copy scanner
  above = try (eat_digits_after(edit ahead, " ") else eat_digits_after(edit ahead, "-"))
  below = try eat_digits_after(edit ahead, "/")
  scanner = ahead

  if whole.is_zero() { fail Mistake.bad_fraction }
  fraction_figure(whole, integer(above), integer(below))
}

// Any other fraction would be printed with other numbers, and may be a pair such as 30/50 psi.
fn fraction_figure(whole: Integer, above: Integer, below: Integer) -> Figure {
  if above.sign() <= 0 or above.compare(below) >= 0 { fail Mistake.bad_fraction }
  value = Fraction(whole.mul(below).add(above), below)
  if not value.is_in_lowest_terms() { fail Mistake.bad_fraction }
  Figure.fractional(value)
}

// Consumes nothing unless `separator` and a digit come next.
fn eat_digits_after(edit scanner: Scanner, separator: Str) -> Text? {
  claim if reader.digits_after(old scanner.rest, separator) is some((digits, rest)) {
    result is some(eaten) and eaten == digits and scanner.rest == rest
  } else {
    result is none and scanner.rest == old scanner.rest
  }

  after = try scanner.rest.strip_prefix(separator)
  if not digit.has(try after.get(0)) { return none }
  _ = scanner.eat(separator)
  scanner.eat_while(digit)
}

fn integer(digits: Str) -> Integer {
  claim result.value() == number(digits)

  size = Nat.parse_decimal(digits, system.no_limit) else panic("only digits were scanned")
  size.to_integer()
}
