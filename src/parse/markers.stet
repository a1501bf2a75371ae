// Finds the min or max that stands before or after a value.
part of parse

fn strip_limit_marker(text: Str) -> (Kind?, Str) {
  spec found = reader.without_marker(text)
  claim succeeds == (found is not none)
  claim if succeeds and found is some((kind, rest)) { result.0 == kind and result.1 == rest }

  proof unfold reader.without_marker(text)
  if Marker.all.first_where(each => text.bytes.starts_with_no_case_ascii(each.spelling))
      is some(marker) {
    rest = text[marker.spelling.size..]

    // The point in "max.5" could end the word, or begin the number.
    if marker.is_word and rest.starts_with(".") { fail Mistake.no_number }
    return (marker.kind, rest)
  }

  marker = Marker.all.first_where(each => ends_with_word(text, each)) else return (none, text)
  (marker.kind, text[..text.size - marker.spelling.size])
}

fn ends_with_word(text: Str, marker: Marker) -> Bool {
  claim result == reader.ends_with_word(text, marker)

  if not marker.is_word or not text.bytes.ends_with_no_case_ascii(marker.spelling) { return false }

  // The min of L/min is minutes.
  before = text.bytes[..text.size - marker.spelling.size]
  not before.ends_with("/") and not before.ends_with("/ ")
}
