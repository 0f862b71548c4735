import readings {
  Convention, Counts, GeometricMean, Number, ReportOptions, geometric_mean, parse, report, total,
}
import ./chains { Arity, FewDigits, Inputs, Steps, run, telling_limits }
import ./helpers { amounts, interval, more_than_ten, number, report_line, signed }

fn mean_of(text: Str) -> GeometricMean {
  geometric_mean(amounts(text)) else panic("there are no inputs")
}

test "a root that fits the digits isn't rounded" {
  found = mean_of("2 8")
  expect "{found}" == "4" and interval(found.bounds(1)) == "[4, 4]"
  expect found.verdict(number("4")) == :at
}

test "the verdict on a root that isn't a fraction is exact" {
  found = mean_of("2 3")
  expect interval(found.bounds(6)) == "(2.44948, 2.44949)"
  expect found.verdict(number("2.449489742783178098")) == :over
  expect found.verdict(number("2.449489742783178099")) == :under
}

test "a root can be at a limit that has no decimal" {
  ninth = parse("1").divided_by(parse("9")) else panic("9 isn't 0")
  third = Number.fraction(1, 3) else panic("3 isn't 0")
  expect geometric_mean([ninth, parse("1")])?.verdict(third) == :at
}

test "readings beyond a limit can still decide a verdict" {
  expect mean_of("<10 100 1,000").verdict(number("100")) == :under
  expect "{mean_of("100 200 >2,000")}" == "more than 341.995"
  expect mean_of("100 200 >2,000").verdict(number("126")) == :over
}

test "one reading that could be 0 keeps the mean from being over a positive limit" {
  found = mean_of("<1 >2,000")
  expect "{found}" == "at least 0"
  expect found.verdict(number(each("126", "1e-100"))) == :undecided
}

test "an entry that's exactly 0 makes it exactly 0" {
  expect interval(mean_of(each("0 >2,000", ">2,000 ≤0")).bounds()) == "[0, 0]"
  expect mean_of("0 >2,000").counts == Counts(measured: 1, too_high: 1)
}

fn three_digit_bounds(text: Str) -> Text { interval(mean_of(text).bounds(3)) }

test three_digit_bounds {
  "≤2 8"  => "[0, 4]"
  "<2 8"  => "[0, 4)"
  "≤2 3"  => "[0, 2.45)"
  "≥2 8"  => "[4, ..)"
  "≥2 3"  => "(2.44, ..)"
  ">0 3"  => "(0, ..)"
  ">0 <3" => "[0, ..)"
}

test "it's all measured if it has one possible value, and otherwise all unknown" {
  exact = mean_of("2 3")
  expect "{exact.measured()}" == "about 2.44949" and interval(exact.unknown()) == "[0, 0]"

  narrow = geometric_mean([total(amounts("2 <1e-40")), parse("3")]) else panic("there are inputs")
  expect narrow.exact() is none and "{narrow.measured()}" == "0"
  expect interval(narrow.unknown()) == "(2.44948, 2.44949)"
  expect narrow.counts == Counts(measured: 2, too_low: 1)
}

test "the first entry that could be negative is refused, even beside a 0" {
  expect geometric_mean([parse("4"), signed("<1"), signed("-2")]) fails :could_be_negative(1)
  expect geometric_mean([parse("0"), parse("1"), signed(">-1")]) fails :could_be_negative(2)
  expect "{readings.GeometricMeanError.could_be_negative(1)}"
    == "the amount at index 1 could be negative"
}

expect geometric_mean([]) is none

test "a report on a geometric mean is laid out like any other" {
  options = ReportOptions { limit: number("90"), stand_ins: [:half_limit] }
  expect report(mean_of("<10 100 1,000"), options) == """
    Result:   at least 0 and less than 100
    Measured: 0
    Unknown:  at least 0 and less than 100
    Inputs:   2 measured, 1 too low, 0 too high
    Verdict:  undecided, as it could be under or over the limit of 90
    Assumed:  stand-in about 79.3701 (too low as half the limit, too high as the limit)
    """
}

test "a report on an exact root has no stand-in, and its rounding leaves the verdict alone" {
  options = ReportOptions { limit: number("2.44949"), stand_ins: [:half_limit] }
  expect report(mean_of("2 3"), options) == """
    Result:   about 2.44949
    Measured: about 2.44949
    Unknown:  0
    Inputs:   2 measured, 0 too low, 0 too high
    Verdict:  under the limit of 2.44949
    """
}

test "there's no stand-in if an entry has none, unless the mean is exact" {
  found = geometric_mean([more_than_ten(), parse("5")]) else panic("there are inputs")
  expect report_line(report(found, ReportOptions { stand_ins: [:zero] }), "Assumed:")
    == "no stand-in with too low as 0"
  expect found.stand_in(:half_limit).map(each => "{each}")
    == "stand-in 10 (too low as half the limit, too high as the limit)"

  zero = geometric_mean([more_than_ten(), parse("0")]) else panic("there are inputs")
  expect zero.stand_in(:zero)?.value.describe() == "0"
}

test "a geometric mean of copies of a result is reported as that result is" (
  inputs: Inputs,
  steps: Steps,
  copies: Arity,
  digits: FewDigits,
) {
  for result in run(inputs, steps, :zero) {
    if result.amount.verdict(Number.of(0)).may_be_under {
      expect readings.geometric_mean([result.amount]) fails :could_be_negative(0)
      continue
    }

    found =
      readings.geometric_mean(List.filled(copies, result.amount)) else panic("there are inputs")
    expect found.bounds(digits) == result.amount.bounds.rounded(digits)
    for limit in telling_limits(result.amount) {
      options = ReportOptions { limit, digits, stand_ins: copy Convention.all }
      expect shared_lines(report(found, options)) == shared_lines(report(result.amount, options))
    }
  }
}

// A geometric mean has its own rule for the measured portion, and counts each copy.
fn shared_lines(text: Str) -> Text {
  text.lines()
    .filter(line => ["Result:", "Verdict:", "Assumed:"].any(label => line.starts_with(label)))
    .join("\n")
}
