// Why the reader finds the words and signs around a value's numbers.
part of reader

spec fn begins_like_number(text: [u8]) -> Bool {
  text.size > 0 and text[0] is '0'..='9' | '.' | '+' | '-'
}

proof fn unit_is_read(gap: [u8], unit: [u8], gap_after: [u8]) {
  require is_gap(gap), could_be_unit(unit), is_gap(gap_after), unit.size > 0 or gap_after == ""
  claim ends_a_number(gap + unit + gap_after)
  claim leading_joint(unspaced(gap + unit + gap_after)) == (Joint.absent, unit + gap_after)
  claim (unit + gap_after).trim() == unit

  gap_is_skipped(gap, unit + gap_after)
}

proof fn joint_is_read(gap: [u8], joint: [u8], rest: [u8]) {
  spec found = leading_joint(unspaced(gap + (joint + rest)))

  require is_gap(gap),
    is_to(joint) or is_plus_minus(joint),
    not (joint == ".." and rest.starts_with("."))

  claim ends_a_number(gap + (joint + rest))
  claim if is_to(joint) { found == (Joint.to, rest) }
  claim if is_plus_minus(joint) { found == (Joint.plus_minus, rest) }

  gap_is_skipped(gap, joint + rest)
  unfold leading_joint(joint + rest)
}

proof fn sign_is_read(deviation: Numeral, rest: [u8]) {
  spec text = deviation.text() + rest

  require deviation.is_valid(), deviation.sign is not :unsigned

  claim ends_a_number(" " + text) and leading_joint(unspaced(" " + text)) == (Joint.sign, text)

  ends_of_magnitude(deviation.magnitude)
  gap_is_skipped(" ", text)
}

proof fn slash_is_read(deviation: Numeral, rest: [u8]) {
  spec text = deviation.text() + rest

  require deviation.sign is not :unsigned

  claim ends_a_number("/" + text) and unspaced("/" + text).strip_prefix("/") == text

  gap_is_skipped("", "/" + text)
}

proof fn nothing_is_marked(figures: [u8], gap: [u8], unit: [u8]) {
  spec text = figures + (gap + unit)

  require begins_like_number(figures), digit.has(figures[figures.size - 1])
  require is_gap(gap), could_be_unit(unit)

  claim without_marker(text) is some((kind, rest)) and kind is none and rest == text

  prove every marker: Marker { not ends_with_word(text, marker) }
}

proof fn marker_is_found_before(marker: Marker, word: [u8], rest: [u8]) {
  require word.equals_no_case_ascii(marker.spelling), not (marker.is_word and rest.starts_with("."))
  require begins_like_number(rest) or rest.starts_with(" ")
  claim without_marker(word + rest) is some((kind, left)) and kind == marker.kind and left == rest

  prove every other: Marker {
    Int(other) > Int(marker)
      or (word + rest).starts_with_no_case_ascii(other.spelling) == (other == marker)
  } by {
    one_marker_is_before(marker, word, rest, other)
  }

  unfold without_marker(word + rest)
}

// "minimum" begins with "min" too, but comes first in the table.
proof fn one_marker_is_before(marker: Marker, word: [u8], rest: [u8], other: Marker) {
  require word.equals_no_case_ascii(marker.spelling),
    begins_like_number(rest) or rest.starts_with(" ")
  claim Int(other) > Int(marker)
    or (word + rest).starts_with_no_case_ascii(other.spelling) == (other == marker)
}

proof fn marker_is_found_after(rest: [u8], marker: Marker, word: [u8]) {
  require begins_like_number(rest), marker.is_word, word.equals_no_case_ascii(marker.spelling)
  require not follows_slash(rest, rest.size)
  claim without_marker(rest + word) is some((kind, left)) and kind == marker.kind and left == rest

  prove every other: Marker { ends_with_word(rest + word, other) == (other == marker) }
}
