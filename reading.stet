// What an instrument reports, and the ways that laboratories write it.

import unicode
import ./fraction { Fraction, order }
import ./number { Number }

pub type Reading =
  | measured(Number)
  | less_than(Number)
  | at_most(Number)
  | more_than(Number)
  | at_least(Number)

// A concentration or a count is non_negative, so "<0.5" starts at 0. A temperature or a logarithm
// is signed, so "<0.5" has no lower bound.
pub type Scale = non_negative | signed

// What's needed to understand an instrument's readings, beyond their text. A plain number that's
// beyond one of its limits is refused.
pub data Instrument {
  scale: Scale = :non_negative,
  detection_limit: Number? = none,  // "ND" and the like are less than this.
  upper_limit: Number? = none,      // "TNTC" and the like are more than this.
  max_digits: Size = number.default_max_digits,
}

pub type ReadingError =
  | not_a_reading
  | too_many_digits(Size)
  | no_detection_limit
  | no_upper_limit
  | negative
  | below_detection_limit
  | above_upper_limit

pub ReadingError is Shown {
  fn text(self) -> Text {
    match self {
      :not_a_reading => "expected a reading such as 1.25, <0.5 or >2,000"
      :too_many_digits(limit) => "{number.NumberError.too_many_digits(limit)}"
      :no_detection_limit => "the reading gives no limit, so the instrument needs a detection_limit"
      :no_upper_limit => "the reading gives no limit, so the instrument needs an upper_limit"
      :negative => "the reading goes below 0, which needs a signed scale"
      :below_detection_limit => "the number is below the instrument's detection limit"
      :above_upper_limit => "the number is above the instrument's upper limit"
    }
  }
}

// "<LOQ" isn't here, since the limit of quantitation is higher than the detection limit.
const too_low_words: List<Text> = ["nd", "n.d.", "not detected", "bdl", "<dl", "<lod"]
const too_high_words: List<Text> = ["tntc", "over range"]

type Relation = less_than | at_most | more_than | at_least

// The first that matches is used, so "<=" has to come before "<".
const prefixes: List<(Text, Relation)> = [
  ("<=", :at_most),
  ("≤", :at_most),
  ("at most ", :at_most),
  ("<", :less_than),
  ("less than ", :less_than),
  ("below ", :less_than),
  (">=", :at_least),
  ("≥", :at_least),
  ("at least ", :at_least),
  (">", :more_than),
  ("more than ", :more_than),
  ("greater than ", :more_than),
  ("above ", :more_than),
]

pub fn Reading.parse(text: Str, instrument: Instrument = Instrument {}) -> Reading
    fails ReadingError {
  claim if succeeds and result is :measured(value) { instrument.could_measure(value.value()) }

  words = unicode.trim(text).lower_ascii()
  if too_low_words.has(words) {
    return :less_than(instrument.detection_limit else fail :no_detection_limit)
  }

  if too_high_words.has(words) {
    return :more_than(instrument.upper_limit else fail :no_upper_limit)
  }

  for (prefix, relation) in prefixes {
    rest = words.strip_prefix(prefix) else continue
    limit = parse_number(unicode.trim(rest), instrument.max_digits)
    return match relation {
      :less_than => :less_than(limit)
      :at_most => :at_most(limit)
      :more_than => :more_than(limit)
      :at_least => :at_least(limit)
    }
  }

  value = parse_number(words, instrument.max_digits)
  if instrument.limit_broken_by(value) is some(refusal) {
    // A number that the scale rules out gets the same reason, with or without limits.
    fail if instrument.scale is :non_negative and value.sign() < 0 { :negative } else { refusal }
  }

  :measured(value)
}

// Nobody can tell what a plain number beyond a limit meant. Some laboratories write 0 for "ND".
fn Instrument.limit_broken_by(self, value: Number) -> ReadingError? {
  claim (result is none) == @could_measure(value.value())

  if @detection_limit is some(limit) and value.compare(limit) < 0 { return :below_detection_limit }
  if @upper_limit is some(limit) and value.compare(limit) > 0 { return :above_upper_limit }
  none
}

fn parse_number(text: Str, max_digits: Size) -> Number fails ReadingError {
  Number.parse(text, max_digits) catch error {
    match error {
      :not_a_number => fail :not_a_reading
      :too_many_digits(limit) => fail :too_many_digits(limit)
    }
  }
}

// Only claims use this. A limit that wasn't given rules nothing out.
pub spec fn Instrument.could_measure(self, x: Fraction) -> Bool {
  (@detection_limit is not some(least) or order(x, least.value()) >= 0)
    and (@upper_limit is not some(most) or order(x, most.value()) <= 0)
}
