// Reads the figures after the first in a set of dimensions, such as 120 x 80 x 40 mm.
part of parse

// A dimension after the first, with any unit that came before its times sign, and the text after
// it.
type Factor { unit_before: Unit?, figure: Figure, rest: Text }

// Returns none if the text has no times sign.
fn read_factor(text: Str) -> Factor? {
  spec found = reader.next_factor(text)
  claim if reader.cut_at_times(text) is none { succeeds and result is none }
  claim if succeeds and result is none { reader.cut_at_times(text) is none and found is none }
  claim if found is some((before, _, _)) and before.size == 0 { succeeds }
  claim if succeeds and result is some(factor) {
    found is some((before, numeral, rest))
      and factor.figure.is_read_from(numeral)
      and factor.rest == rest
      and (factor.unit_before is none) == (before.size == 0)
  }

  (before, after) = try cut_at_times(text)
  unit_before: Unit? = if before.is_empty() { none } else { read_unit(before.trim(), none) }

  var scanner = scan.new(after)
  figure = read_figure(edit scanner)
  if read_rest_of_range(edit scanner, figure) is not none { fail Mistake.ranged_figure }
  Factor { unit_before, figure, rest: scanner.rest }
}

const letter_x = ascii_set("xX")

// No unit has an x, and any max has been taken off by now.
fn cut_at_times(text: Str) -> (Str, Str)? {
  spec found = reader.cut_at_times(text)
  claim (result is none) == (found is none)
  claim if result is some((before, after)) and found is some(parts) {
    before == parts.0 and after == parts.1
  }

  letter = text.find_in_or_end(letter_x)
  if text.find_bytes("×") is some(sign) and sign < letter {
    return (text[..sign], text[sign + "×".size..])
  }

  if letter == text.size { none } else { (text[..letter], text[letter + 1..]) }
}

// `text` is what follows the first figure. Returns none if it has no times sign.
fn read_dimensions(first_form: Form, text: Str, implied_unit: Unit?) -> Value? {
  claim if reader.cut_at_times(text) is none { succeeds and result is none }
  claim if succeeds and result is none { reader.cut_at_times(text) is none }
  claim if succeeds and result is some(value) {
    value.is_dimensions()
      and value.parts[0].form == first_form
      and reader.has_later_factors(value, text, implied_unit)
  }

  claim every wording: Wording {
    if first_form.is_read_from(wording) and succeeds and result is some(value) {
      value.could_be_typed()
    }
  }

  claim every original: Value {
    if original.could_be_typed()
        and first_form.is_read_from(original.parts[0].wording())
        and reader.lists_later_parts(text, original) {
      succeeds and result == original
    }
  } by {
    typed_parts_are_read(original)
  }

  (later, unit) = try read_later_figures(text, implied_unit)
  first = Measurement(first_form, unit)
  dimensions_of(first, later)
}

// Returns the figures after the first, and the unit of them all.
fn read_later_figures(text: Str, implied_unit: Unit?) -> (List<Figure>, Unit)? {
  claim if reader.cut_at_times(text) is none { succeeds and result is none }
  claim if succeeds and result is none { reader.cut_at_times(text) is none }
  claim if succeeds and result is some((figures, unit)) {
    1 <= figures.size <= 2
      and reader.later_factors(text) is some((numerals, unit_text))
      and figures.size == numerals.size
      and (every index, figure in figures { figure.is_read_from(numerals[index]) })
      and every named: Unit {
        if reader.names(unit_text, named, implied_unit) { unit == named }
      }
  }

  claim every original: Value {
    if original.could_be_typed() and reader.lists_later_parts(text, original) {
      succeeds
        and result is some((figures, unit))
        and unit == original.unit()
        and are_later_figures(figures, original)
    }
  } by {
    reader.symbol_has_no_times_sign(original.unit())
    prove reader.names(original.unit().symbol, original.unit(), implied_unit)
    prove original.parts[1].first_figure().is_read_from(original.numeral(1))
    prove if original.parts.size == 3 {
      original.parts[2].first_figure().is_read_from(original.numeral(2))
    }
  }

  second = try read_factor(text)
  third = read_factor(second.rest)
  last = third else second
  if third is not none and read_factor(last.rest) is not none { fail Mistake.four_figures }

  unit = read_unit(last.rest, implied_unit)
  comes_last = second.unit_before is none and last.unit_before is none
  follows_each = second.unit_before == unit and last.unit_before == unit and last.rest != ""
  if not comes_last and not follows_each { fail Mistake.mixed_units }
  if third is none { ([second.figure], unit) } else { ([second.figure, last.figure], unit) }
}

spec fn are_later_figures(figures: [Figure], value: Value) -> Bool {
  value.parts.size == figures.size + 1
    and every index, figure in figures { value.parts[index + 1].first_figure() == figure }
}

// The later figures take the first one's unit, and its min or max.
fn dimensions_of(first: Measurement, later: [Figure]) -> Value {
  require 1 <= later.size <= 2
  claim if succeeds {
    result.parts[0] == first and are_later_figures(later, result)
  }

  claim if succeeds
      and first.could_be_typed()
      and later.all(figure => figure.is_read_from(figure.numeral())) {
    result.could_be_typed()
  }

  claim every original: Value {
    if original.could_be_typed()
        and original.parts[0] == first
        and are_later_figures(later, original) {
      succeeds and result == original
    }
  } by {
    unfold original.could_be_typed()
  }

  if first.unit.quantity is not :length { fail Mistake.not_lengths }
  if first.kind() is :range { fail Mistake.ranged_figure }
  if not is_above_zero(first.first_figure()) or not later.all(figure => is_above_zero(figure)) {
    fail Mistake.not_above_zero
  }

  Value([first] + later.map(figure => Measurement(single_form(figure, first.kind()), first.unit)))
}

fn is_above_zero(figure: Figure) -> Bool {
  claim result == (figure.value.exact().top > 0)

  figure.value.numerator.sign() > 0
}
