// Reads what follows a range's first number: its other limit, its ± or its deviations.
part of parse

fn read_rest_of_range(edit scanner: Scanner, first: Figure) -> Form? {
  claim every numeral: Numeral {
    found = reader.rest_of_value(numeral, old scanner.rest)
    if first.is_read_from(numeral) {
      succeeds == (found is not none)
        and if succeeds and found is some((wording, rest)) {
          scanner.rest == rest
            and (result is none) == (wording is :nominal(_))
            and (result else :nominal(first)).is_read_from(wording)
        }
    }
  }

  scanner.skip_while(" ")
  prove scanner.rest == reader.unspaced(old scanner.rest)
  match read_joint(edit scanner) {
    :absent => none
    :unclear => fail Mistake.bad_range
    :to => :limits(first, read_figure(edit scanner))
    :plus_minus => :plus_minus(first, read_figure(edit scanner))
    :sign => {
      upper = read_upper_deviation(edit scanner)
      scanner.skip_while(" ")
      if not scanner.eat("/") { fail Mistake.bad_range }
      :deviations(first, upper, read_figure(edit scanner))
    }
  }
}

// The 2/1 of +2/1 can't be a fraction, so its slash comes between two deviations.
fn read_upper_deviation(edit scanner: Scanner) -> Figure {
  spec found = reader.upper_deviation(old scanner.rest)
  claim succeeds == (found is not none)
  claim if succeeds and found is some((numeral, rest)) {
    result.is_read_from(numeral) and scanner.rest == rest
  }

  var start = copy scanner
  read_figure(edit scanner) catch mistake {
    scanner = start
    read_whole_deviation(edit scanner) else fail mistake
  }
}

// Returns none if there's a second slash, as in +5/4/-0, since the first was meant for a fraction.
fn read_whole_deviation(edit scanner: Scanner) -> Figure? {
  spec found = reader.whole_deviation(old scanner.rest)
  claim (result is none) == (found is none)
  claim if result is some(figure) and found is some((numeral, rest)) {
    figure.is_read_from(numeral) and scanner.rest == rest
  }

  is_negative = scanner.rest.starts_with("-")
  whole = try eat_digits_after(edit scanner, if is_negative { "-" } else { "+" })

  var ahead = copy scanner
  _ = try eat_digits_after(edit ahead, "/")
  ahead.skip_while(" ")
  if ahead.eat("/") { return none }

  size = Figure.decimal(integer(whole), 0)
  if is_negative { size.negated() } else { size }
}

// A hyphen doesn't make a range, since it could be a minus sign or part of 1-3/8.
fn read_joint(edit scanner: Scanner) -> Joint {
  spec found = reader.leading_joint(old scanner.rest)
  claim result == found.0 and scanner.rest == found.1

  // The last point in "0...5" could be a decimal point.
  if scanner.rest.starts_with("...") { return :unclear }
  if scanner.eat("to") or scanner.eat("..") or scanner.eat("–") { return :to }
  if scanner.eat("±") or scanner.eat("+/-") or scanner.eat("+-") { return :plus_minus }
  if starts_with_sign(scanner.rest) { :sign } else { :absent }
}

fn starts_with_sign(text: Str) -> Bool { text.starts_with("+") or text.starts_with("-") }
