// The words in a table that are printed as they were typed.

pub type Heading = Text where has_words(it)

// A name in a file that was edited by hand may hold line breaks or terminal codes.
pub fn one_line(text: Str) -> Text {
  var line = ""
  for char in text.chars {
    line.push_char(if prints_as_space(char) { ' ' } else { char })
  }

  line
}

fn prints_as_space(char: Char) -> Bool { char.is_space() or char.is_unsafe_to_print() }

fn has_words(text: Str) -> Bool { text.chars.any(char => not prints_as_space(char)) }

pub table Refusal | message: Str {
  blank_heading   | "A heading can't be blank."
}

pub fn heading_of(text: Str) -> Heading { Heading.of(text) else fail Refusal.blank_heading }
