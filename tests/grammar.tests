// Checks that text is read only if it's clearly a reading, against a grammar that's written out by
// hand. It tries every short text that can be made from some awkward pieces.

import readings { Instrument, Number, Reading }

const pieces = ["0", "7", "500", ",", ".", "e", "-", "+", " ", "<", ">", "=", "_", "x"]

fn is_digits(text: Str) -> Bool {
  not text.is_empty() and text.bytes.all(byte => byte.is_digit())
}

fn is_grouped(text: Str) -> Bool {
  (front, back) = text.cut_last(',')
  group = back else return is_digits(text) and text.size <= 3 and not text.starts_with("0")
  is_digits(group) and group.size == 3 and is_grouped(front)
}

fn unsigned(text: Str) -> Str { text.strip_prefix("-") else text.strip_prefix("+") else text }

fn is_number(text: Str) -> Bool {
  (mantissa, exponent) = unsigned(text).cut('e')
  (whole, places) = mantissa.cut('.')
  if exponent is some(power) and not is_digits(unsigned(power)) { return false }
  if places is some(digits) and not digits.is_empty() and not is_digits(digits) { return false }
  if whole.is_empty() { return is_digits(places else "") }

  // "7,500e7" is refused, though "7,500.0e7" isn't.
  is_digits(whole) or (is_grouped(whole) and (exponent is none or places is not none))
}

fn read_plainly(text: Str) -> Reading? {
  trimmed = text.trim()
  sign = ["<=", ">=", "<", ">"].first_where(each => trimmed.starts_with(each)) else ""
  rest = trimmed[sign.size..].trim()
  if not is_number(rest) { return none }
  value = Number.parse(rest.replace(",", ""), max_digits)
  match sign {
    "<=" => :at_most(value)
    ">=" => :at_least(value)
    "<" => :less_than(value)
    ">" => :more_than(value)
    else => :measured(value)
  }
}

const max_digits = 20

fn check(text: Str) {
  instrument = Instrument { max_digits }
  expected = read_plainly(text) catch error {
    expect error == :too_many_digits(max_digits)
    expect Reading.parse(text, instrument) fails :too_many_digits(20)
    return
  }

  if expected is some(reading) {
    expect Reading.parse(text, instrument) == reading
  } else {
    expect Reading.parse(text, instrument) fails :not_a_reading
  }
}

test "every text of up to four pieces" {
  var texts: List<Text> = [""]
  for _ in 0..4 {
    texts = texts.flat_map(text => pieces.map(piece => "{text}{piece}"))
    for text in texts { check(text) }
  }
}

test "a longer number, with one piece put anywhere in it" {
  text = each("<= -7,500,500.07e-7", "+500,000", ">7,000.", "0.500")
  for at in 0..=text.size {
    for piece in pieces { check("{text[..at]}{piece}{text[at..]}") }
  }
}
