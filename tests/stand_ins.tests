import readings { Amount, Convention, Number, ReportOptions, mean, median, parse, report, total }
import ./chains { Inputs, Steps, run }
import ./helpers { amounts, number, report_line, signed }

fn value(amount: Amount?, convention: Convention) -> Number? {
  (try (try amount).stand_in(convention)).value
}

test "each convention takes its share of a low limit, and all of a high one" {
  sum = total(amounts("1 <0.5 >100"))
  expect value(sum, :zero) == number("101")
  expect value(sum, :half_limit) == number("101.25")
  expect value(sum, :limit_over_root_two) == number("101.35355339")
  expect value(sum, :limit) == number("101.5")
}

test "stand-ins go through the same calculation as the readings" {
  expect value(parse("<0.5").times(number("-10")), :half_limit) == number("-2.5")
  expect value(mean(amounts("<1 2.5")), :half_limit) == number("1.5")
  expect value(median(amounts("<5 2 3")), :half_limit) == number("2.5")
  expect value(median(amounts("<5 2 3 1")), :limit) == number("2.5")
  expect value(parse("5").divided_by(parse("<0.5")), :half_limit) == number("20")
}

test "an exact result needs no substitution" {
  expect value(median(amounts("<1 2 3")), each(Convention.all)) == number("2")
}

test "there's no stand-in where the convention makes no sense" {
  expect value(parse("5").divided_by(parse("<0.5")), :zero) is none
  expect value(signed("<-20").plus(parse("1")), each(:zero, :half_limit)) is none
  expect value(signed("<-20"), :limit) == number("-20")
}

test "a stand-in doesn't decide a verdict, even when every convention agrees" {
  high = parse(">2,000")
  expect value(high, each(Convention.all)) == number("2,000")
  expect high.verdict(number("2,500")) == :undecided
}

test "a stand-in says what it is when it's printed" {
  substitute = parse("<0.5").stand_in(:half_limit) else panic("half of 0.5 is below it")
  expect "{substitute}" == "stand-in 0.25 (too low as half the limit, too high as the limit)"
}

test "a stand-in describes itself as a report does" {
  options = ReportOptions { stand_ins: [each(Convention.all)], digits: each(1, 3, 6) }
  (convention, digits) = (options.stand_ins[0], options.digits)
  inputs = amounts("<1.2345 7")

  sum = total(inputs)
  expect sum.stand_in(convention)?.describe(digits) == report_line(report(sum, options), "Assumed:")

  typical = readings.geometric_mean(inputs) else panic("there are inputs")
  expect typical.stand_in(convention)?.describe(digits)
    == report_line(report(typical, options), "Assumed:")
}

test "a stand-in is the same calculation on plain numbers" (
  inputs: Inputs,
  steps: Steps,
  convention: Convention,
) {
  for result in run(inputs, steps, convention) {
    expect result.amount.stand_in(convention)?.value == result.plain
  }
}
