// Reads measurements as a writer types them.
import big { Integer, Nat }
import scan { Scanner }
import system
import unicode
import ./figure { Figure }
import ./fraction { Fraction }
import ./marker { Joint, Marker }
import ./measurement { Form, Kind, Measurement }
import ./mistake { Mistake }
import ./numeral { Numeral, is_number, number }
import ./reader
import ./unit_spelling { read_unit }
import ./units { Unit }
import ./value { Value, typed_parts_are_read }
import ./wording { Wording }

part parse/dimensions, parse/markers, parse/numbers, parse/ranges

// `implied_unit` and `implied_kind` stand in for what the text leaves out.
pub fn parse_value(typed: Str, implied_unit: Unit? = none, implied_kind: Kind = :nominal) -> Value {
  spec stated = reader.statement_in(tidy(typed), implied_kind)

  // **What's typed is read as the limits that it states,** with the digits that were typed.
  claim if succeeds {
    stated is some((wording, unit))
      and result.parts[0].is_read_from(wording)
      and result.parts[0].has_limits_of(wording)
      and result.is_dimensions() == (reader.cut_at_times(unit) is not none)
      and (not result.is_dimensions() or reader.has_later_factors(result, unit, implied_unit))
      and every named: Unit {
        if reader.names(unit, named, implied_unit) { result.unit() == named }
      }
  }

  // No measurement that's well formed is refused.
  claim every expected: Measurement {
    if stated is some((wording, unit))
        and expected.is_read_from(wording)
        and not expected.has_no_room()
        and reader.names(unit, expected.unit, implied_unit)
        and not typed.contains(",") {
      succeeds and result.parts == [expected]
    }
  }

  // **A value reads back from its printed text,** with the same digits and unit.
  claim if succeeds { result.could_be_typed() }
  claim every original: Value {
    if original.could_be_typed() and typed == original.printed() and implied_kind is :nominal {
      succeeds and result == original
    }
  } by {
    reader.value_is_tidy(original)
    unfold original.parts[0].could_be_typed()
    if original.is_dimensions() {
      reader.printed_dimensions_are_read(original)
    } else {
      reader.printed_text_is_read(original.parts[0])
      prove reader.names(original.unit().symbol, original.unit(), implied_unit)
    }
  }

  // "1,250" is a thousand times larger in some countries than in others.
  if typed.contains(",") { fail Mistake.comma }

  plain = tidy(typed)
  (form, rest) = read_statement(plain, implied_kind)
  if read_dimensions(form, rest, implied_unit) is some(dimensions) { return dimensions }

  parsed = Measurement(form, read_unit(rest, implied_unit))
  if parsed.is_empty_range() { fail Mistake.empty_range }
  Value([parsed])
}

// Leaves one plain space between words, and a hyphen for each minus sign.
fn tidy(typed: Str) -> Text {
  claim if reader.is_tidy(typed) { result == typed }

  if is_tidy(typed) { typed } else { unicode.words(typed.replace("−", "-")).join(" ") }
}

fn is_tidy(text: Str) -> Bool {
  claim result == reader.is_tidy(text)

  text.size > 0 and every at in 0..text.size {
    is_plain(text[at]) and (text[at] != ' ' or (0 < at < text.size - 1 and text[at + 1] != ' '))
  }
}

// Printable ASCII but the comma and the source mark, and the bytes of the signs that the table
// prints.
fn is_plain(byte: u8) -> Bool {
  claim result == reader.is_plain(byte)

  byte is ' '..='~' | 0xc2 | 0xb0..=0xb7 | 0xc3 | 0x97 and byte is not ',' | '*'
}

// Returns the figures, and the text of their unit.
fn read_statement(plain: Str, implied_kind: Kind) -> (Form, Text) {
  spec stated = reader.statement_in(plain, implied_kind)
  claim succeeds == (stated is not none)
  claim if succeeds and stated is some((wording, unit)) {
    result.0.is_read_from(wording) and result.1 == unit
  }

  (stated_kind, text) = strip_limit_marker(plain)
  var scanner = scan.new(text)
  first = read_figure(edit scanner)
  range = read_rest_of_range(edit scanner, first)
  if range is not none and stated_kind is not none { fail Mistake.range_as_limit }

  (range else single_form(first, stated_kind else implied_kind), scanner.rest.trim())
}

fn single_form(figure: Figure, kind: Kind) -> Form {
  match kind {
    :minimum => :minimum(figure)
    :maximum => :maximum(figure)
    :nominal | :range => :nominal(figure)
  }
}
