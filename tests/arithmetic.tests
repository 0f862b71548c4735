import readings { Counts, Number, parse }
import ./chains { Inputs, Steps, run }
import ./helpers { interval, number, signed }

test "a dilution scales the limit, and keeps its meaning" {
  expect parse("<0.5").times(number("10")) == parse("<5")
  expect parse("≥2,000").times(number("0.001")) == parse("≥2")
  expect parse("1.25").times(number("4")) == parse("5")
}

test "a negative factor swaps the ends, but not the counts" {
  negated = parse("<0.5").times(number("-2"))
  expect interval(negated.bounds) == "(-1, 0]" and negated.counts == Counts(too_low: 1)
  expect interval(parse(">3").times(number("-1")).bounds) == "(.., -3)"
}

test "a factor of 0 leaves nothing unknown" {
  nothing = parse(">2,000").times(number("0"))
  expect interval(nothing.bounds) == "[0, 0]" and nothing.counts == Counts(too_high: 1)
}

test "a sum's end is closed only if both terms' ends are" {
  expect interval(parse("≤1").plus(parse("≤2")).bounds) == "[0, 3]"
  expect interval(parse("≤1").plus(parse("<2")).bounds) == "[0, 3)"
  expect interval(parse("<1").plus(parse(">2")).bounds) == "(2, ..)"
  expect interval(signed("<1").plus(parse(">2")).bounds) == "(.., ..)"
}

test "a sum keeps what was measured apart from what's unknown" {
  sum = parse("3.2").plus(parse("<0.5"))
  expect interval(sum.bounds) == "[3.2, 3.7)"
  expect sum.measured == number("3.2") and interval(sum.unknown()) == "[0, 0.5)"
  expect sum.counts == Counts(measured: 1, too_low: 1)
}

expect parse("0.1").plus(parse("0.2")).verdict(number("0.3")) == :at

test "all of an exact result was measured" (inputs: Inputs, steps: Steps) {
  for result in run(inputs, steps, :zero) {
    value = result.amount.bounds.exact() else continue
    expect result.amount.measured == value and result.amount.unknown().exact() == Number.of(0)
  }
}
