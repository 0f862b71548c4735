// What an instrument reports, and the ways that laboratories write it.

import unicode
import ./fraction { Fraction, order, whole }
import ./number { Number }

pub type Reading =
  | measured(Number)
  | less_than(Number)
  | at_most(Number)
  | more_than(Number)
  | at_least(Number)

// A concentration or a count is non_negative, so "<0.5" starts at 0. A temperature or a logarithm
// is signed, so "<0.5" has no lower bound.
pub type Scale = non_negative | signed

// What's needed to understand an instrument's readings, beyond their text. A plain number that's
// beyond one of its limits is refused.
pub data Instrument {
  scale: Scale = :non_negative,
  detection_limit: Number? = none,  // "ND" and the like are less than this.
  upper_limit: Number? = none,      // "TNTC" and the like are more than this.
  max_digits: Size = number.default_max_digits,
}

pub type ReadingError =
  | not_a_reading
  | too_many_digits(Size)
  | no_detection_limit
  | no_upper_limit
  | negative
  | below_detection_limit
  | above_upper_limit

pub ReadingError is Shown {
  fn text(self) -> Text {
    match self {
      :not_a_reading => "expected a reading such as 1.25, <0.5 or >2,000"
      :too_many_digits(limit) => "{number.NumberError.too_many_digits(limit)}"
      :no_detection_limit => "the reading gives no limit, so the instrument needs a detection_limit"
      :no_upper_limit => "the reading gives no limit, so the instrument needs an upper_limit"
      :negative => "the reading goes below 0, which needs a signed scale"
      :below_detection_limit => "the number is below the instrument's detection limit"
      :above_upper_limit => "the number is above the instrument's upper limit"
    }
  }
}

// "<LOQ" isn't here, since the limit of quantitation is higher than the detection limit.
const too_low_words: List<Text> = ["nd", "n.d.", "not detected", "bdl", "<dl", "<lod"]
const too_high_words: List<Text> = ["tntc", "over range"]

const at_most_prefixes: List<Text> = ["<=", "≤", "at most "]
const less_than_prefixes: List<Text> = ["<", "less than ", "below "]
const at_least_prefixes: List<Text> = [">=", "≥", "at least "]
const more_than_prefixes: List<Text> = [">", "more than ", "greater than ", "above "]

pub fn Reading.parse(text: Str, instrument: Instrument = Instrument {}) -> Reading
    fails ReadingError {
  claim if succeeds and result is :measured(value) { instrument.could_measure(value.value()) }

  words = unicode.trim(text).lower_ascii()
  parse_word(words, instrument)
    else parse_prefixed(words, instrument.max_digits)
    else parse_plain(words, instrument)
}

// Reads a word such as "nd", whose limit is the instrument's. Returns none for any other text.
fn parse_word(words: Str, instrument: Instrument) -> Reading? fails ReadingError {
  if too_low_words.has(words) {
    return :less_than(instrument.detection_limit else fail :no_detection_limit)
  }

  if too_high_words.has(words) {
    return :more_than(instrument.upper_limit else fail :no_upper_limit)
  }

  none
}

// Reads text such as "<0.5", which gives its own limit. Returns none if there's no prefix.
fn parse_prefixed(words: Str, max_digits: Size) -> Reading? fails ReadingError {
  // "<=" has to be tried before "<", and ">=" before ">".
  if limit_after(at_most_prefixes, words, max_digits) is some(limit) { return :at_most(limit) }
  if limit_after(less_than_prefixes, words, max_digits) is some(limit) { return :less_than(limit) }
  if limit_after(at_least_prefixes, words, max_digits) is some(limit) { return :at_least(limit) }
  if limit_after(more_than_prefixes, words, max_digits) is some(limit) { return :more_than(limit) }
  none
}

fn limit_after(prefixes: [Text], words: Str, max_digits: Size) -> Number? fails ReadingError {
  for prefix in prefixes {
    rest = words.strip_prefix(prefix) else continue
    return parse_number(unicode.trim(rest), max_digits)
  }

  none
}

fn parse_plain(words: Str, instrument: Instrument) -> Reading fails ReadingError {
  value = parse_number(words, instrument.max_digits)
  if instrument.limit_broken_by(value) is some(refusal) {
    // The scale is otherwise left to Amount.of, but its reason comes before a limit's.
    Reading.measured(value).check_scale(instrument.scale)
    fail refusal
  }

  :measured(value)
}

// Nobody can tell what a plain number beyond a limit meant. Some laboratories write 0 for "ND".
fn Instrument.limit_broken_by(self, value: Number) -> ReadingError? {
  claim (result is none) == @could_measure(value.value())

  if @detection_limit is some(limit) and value.compare(limit) < 0 { return :below_detection_limit }
  if @upper_limit is some(limit) and value.compare(limit) > 0 { return :above_upper_limit }
  none
}

fn parse_number(text: Str, max_digits: Size) -> Number fails ReadingError {
  Number.parse(text, max_digits) catch error {
    match error {
      :not_a_number => fail :not_a_reading
      :too_many_digits(limit) => fail :too_many_digits(limit)
    }
  }
}

// Refuses a reading that goes below 0 on a scale that doesn't.
internal fn Reading.check_scale(self, scale: Scale) fails ReadingError {
  if scale is :non_negative and goes_below_zero(self) { fail :negative }
}

internal fn goes_below_zero(reading: Reading) -> Bool {
  claim result == match reading {
    :measured(_) | :less_than(_) | :at_most(_) => every x: Fraction {
      not could_be(reading, :non_negative, x)
    }
    :more_than(limit) | :at_least(limit) => order(limit.value(), whole(0)) < 0
  } by {
    match reading {
      :measured(value) => prove could_be(reading, :non_negative, value.value()) == not result
      :less_than(_) | :at_most(_) => prove could_be(reading, :non_negative, whole(0)) == not result
      else => {}
    }
  }

  match reading {
    :less_than(limit) => limit.sign() <= 0
    :measured(value) | :at_most(value) | :more_than(value) | :at_least(value) => value.sign() < 0
  }
}

// The claims above are written in terms of these definitions, which are never compiled.

// Whether an instrument could give this reading when the true value is x.
pub spec fn could_be(reading: Reading, scale: Scale, x: Fraction) -> Bool {
  (scale is :signed or order(x, whole(0)) >= 0) and match reading {
    :measured(value) => order(x, value.value()) == 0
    :less_than(limit) => order(x, limit.value()) < 0
    :at_most(limit) => order(x, limit.value()) <= 0
    :more_than(limit) => order(x, limit.value()) > 0
    :at_least(limit) => order(x, limit.value()) >= 0
  }
}

// A limit that wasn't given rules nothing out.
pub spec fn Instrument.could_measure(self, x: Fraction) -> Bool {
  (@detection_limit is not some(least) or order(x, least.value()) >= 0)
    and (@upper_limit is not some(most) or order(x, most.value()) <= 0)
}
