// The words in a table that are printed as they were typed: headings and texts.
import ./flags { Flag }
import ./parse { parse_value }

pub type Heading = Text where has_words(it)

// A name in a file that was edited by hand may hold line breaks or terminal codes.
pub fn one_line(text: Str) -> Text {
  var line = ""
  for char in text.chars {
    line.push_char(if prints_as_space(char) { ' ' } else { char })
  }

  line
}

fn prints_as_space(char: Char) -> Bool { char.is_space() or char.is_unsafe_to_print() }

fn has_words(text: Str) -> Bool { text.chars.any(char => not prints_as_space(char)) }

pub table Refusal | message: Str {
  blank_heading   | "A heading can't be blank."
  blank_text      | "A text can't be blank."
  has_mark        | "A text can't have a *, which would pass for the source mark."
}

pub fn heading_of(text: Str) -> Heading { Heading.of(text) else fail Refusal.blank_heading }

// What's the same in both systems, such as 230 V, 50 Hz.
pub type TextRow { pub readonly name: Text, pub readonly text: Text, pub readonly flag: Flag? }
  // **No text has the source mark.**
  claim has_words(@text) and not @text.contains("*")

  // **A text never stops an export.**
  claim @flag is none or @flag == :unconverted
  claim @flag == flag_for(@text)

pub fn TextRow.new(name: Str, text: Str) -> TextRow {
  claim succeeds == (has_words(text) and not text.contains("*"))
  claim if succeeds { result.name == name and result.text == text }

  if not has_words(text) { fail Refusal.blank_text }
  if text.contains("*") { fail Refusal.has_mark }
  TextRow { name, text, flag: flag_for(text) }
}

fn flag_for(text: Str) -> Flag? {
  _ = parse_value(text) catch _ { return none }
  :unconverted
}
