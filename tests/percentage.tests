import readings { Amount, Counts, Number, parse, percentage_over, total }
import ./helpers { amounts, interval, more_than_ten, number, signed }

const coliforms = "12 35 60 88 150 410 520 <10 <1,000 >410"

fn over(inputs: [Amount], limit: Str) -> Amount {
  percentage_over(inputs, number(limit)) else panic("there are no inputs")
}

test "a percentage runs from what's certainly over to what may be" {
  found = over(amounts(coliforms), "410")
  expect interval(found.bounds) == "[20, 30]" and found.measured == number("20")
  expect found.counts == Counts(measured: 7, too_low: 2, too_high: 1)
  expect found.verdict(number("10")) == :over
  expect found.verdict(number("25")) == :undecided
  expect found.verdict(number("30")) == :at_or_under
  expect found.stand_in(:zero)?.value == number("20")
  expect found.stand_in(:half_limit)?.value == number("30")
}

fn bounds_over_five(text: Str) -> Text { interval(over(amounts(text), "5").bounds) }

test bounds_over_five {
  "5"     => "[0, 0]"
  "≤5"    => "[0, 0]"
  "≥5"    => "[0, 100]"
  ">5"    => "[100, 100]"
  "6 1 1" => "[100/3, 100/3]"
}

test "a stand-in that equals the limit isn't over it" {
  expect over(amounts("≥5 <10"), "5").stand_in(:half_limit)?.value == number("0")
}

test "only the entries that could go either way need a stand-in" {
  inputs = [more_than_ten(), signed("<-20"), parse("<30")]
  expect over(inputs, "10").stand_in(:zero)?.value == Number.fraction(100, 3)
  expect over(inputs, "11").stand_in(:zero) is none
  expect over(inputs, "11").stand_in(:half_limit)?.value == Number.fraction(200, 3)
}

test "an earlier result is one entry, and all of its readings are counted" {
  found = over([total(amounts("3 4 <1")), parse("2")], "5")
  expect interval(found.bounds) == "[50, 50]"
  expect found.counts == Counts(measured: 3, too_low: 1)
}

test "a percentage can be used in further calculations" {
  months = [over(amounts(coliforms), "410"), over(amounts("500 1"), "410")]
  average = readings.mean(months) else panic("there are inputs")
  expect interval(average.bounds) == "[35, 40]" and average.measured == number("35")
}

// README.md warns of this. The percentage is 0 or 100, so the only quotient is 1.
test "a percentage's bounds cover values that it couldn't have, which matters in a divisor" {
  ratio = parse("100").divided_by(over(amounts("<9"), "5"))
  expect ratio?.verdict(number("2")) == :undecided
}

expect percentage_over([], number("1")) is none
