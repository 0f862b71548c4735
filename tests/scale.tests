// What an instrument's scale does to its readings, whether they're read in one step or two.

import readings { Amount, Counts, Instrument, Number, Reading, parse }
import ./helpers { number }

test "readings below 0 need a signed scale" {
  text = each("-0.1", "<0", "<-20", "≤-1", ">-5")
  expect parse(text) fails :negative
  expect parse(text, Instrument { scale: :signed }) succeeds
}

test "on a signed scale, a low reading has no floor" {
  expect parse("<0.5", Instrument { scale: :signed }).verdict(Number.of(-1000)) == :undecided
  expect parse("<0.5").verdict(Number.of(-1000)) == :over
}

test "a signed scale can have a negative detection limit" {
  thermometer = Instrument { scale: :signed, detection_limit: number("-40") }
  found = parse("-40", thermometer)
  expect "{found}" == "-40" and found.counts == Counts(measured: 1)
  expect parse("-41", thermometer) fails :below_detection_limit
}

test "a non-detect has to fit the scale" {
  thermometer = Instrument { scale: :signed, detection_limit: number("-40") }
  expect "{parse("ND", thermometer)}" == "less than -40"
  expect parse("ND", Instrument { detection_limit: number("0") }) fails :negative
}

test "a signed reading keeps its scale in two steps" {
  thermometer = Instrument { scale: :signed }
  found = each(parse("<5", thermometer), Amount.of(Reading.parse("<5", thermometer), :signed))
  expect "{found}" == "less than 5" and found.verdict(number("0")) == :undecided
}

test "a reading that isn't signed starts at 0 in two steps" {
  found = each(parse("<5"), Amount.of(Reading.parse("<5"), :non_negative))
  expect "{found}" == "at least 0 and less than 5"
}

test "in two steps, the second refuses a negative reading" {
  expect Reading.parse("-3") == :measured(number("-3"))
  expect Amount.of(Reading.parse("-3"), :non_negative) fails :negative

  limited = Instrument { detection_limit: number("0.5") }
  expect Reading.parse("<0", limited) == :less_than(number("0"))
  expect Amount.of(Reading.parse("<0", limited), :non_negative) fails :negative
}

test "the first step refuses a negative number that's also beyond a limit, as negative" {
  expect Reading.parse("-3", Instrument { detection_limit: number("0.5") }) fails :negative
}
