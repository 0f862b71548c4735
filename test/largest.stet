// Runs the longest lists that are promised to take seconds, and checks their answers.

import readings { Amount, Convention, Number, ReportOptions }

data Failed { why: Text }

// The numbers from 1 to count, out of order. Those above the cutoff are too high to measure.
fn samples(count: Size, cutoff: Int) -> List<Amount> {
  List.filled_by(count, index => {
    value = index * 7919 % count + 1
    readings.parse(if value > cutoff { ">{cutoff}" } else { "{value}" })
  })
}

fn check(name: Str, expected: Str, run: fn() -> Text fails Failed) {
  start = Clock.monotonic()
  found = run()
  elapsed = Clock.monotonic() - start
  Console.print("{name} took {elapsed}")
  if not found.contains(expected) { fail Failed { why: "{name} gave {found}" } }
  if elapsed > 1m { fail Failed { why: "{name} took over a minute" } }
}

fn removal_report(influent: Amount, effluent: Str) -> Text fails Failed {
  went_out = readings.parse(effluent) catch error { fail Failed { why: "{error}" } }
  found = readings.percent_removal(influent, went_out)
    else fail Failed { why: "there's no removal" }
  readings.report(found, ReportOptions { limit: Number.of(85), stand_ins: copy Convention.all })
}

fn sample(index: Int) -> Amount { readings.parse("{1 + 7_919 * index % 999}.{index % 100}") }

// Two years of hourly averages, whose last has about 17,000 digits.
fn check_running_averages() {
  (keep, gain) = (Number.parse("0.9"), Number.parse("0.1"))
  var average = sample(1), averages = List<Amount>()
  for index in 0..17_520 {
    reading = if index % 5 == 0 { readings.parse("<0.5") } else { sample(index) }
    average = average.times(keep).plus(reading.times(gain))
    averages.push(average)
  }

  check("a maximum of averages", "more than 844.714 and less than 844.756", () => {
    readings.report(readings.maximum(averages) else fail Failed { why: "there's no maximum" })
  })

  check("a mean of averages", "more than 400.813 and less than 400.914", () => {
    readings.report(readings.mean(averages) else fail Failed { why: "there's no mean" })
  })
}

fn check_computed_limit() {
  ratios = List.filled_by(100_000, index => {
    divisor = readings.parse("{100_000 + 7_919 * index % 900_000}")
    sample(index).divided_by(divisor) else panic("the divisor isn't 0")
  })

  limit = readings.mean(ratios)?.bounds.exact() else panic("they were all measured")
  check("a geometric mean against a mean", "Verdict:  under the limit", () => {
    found = readings.geometric_mean(ratios) catch _ { none }
    options = ReportOptions { limit }
    readings.report(found else fail Failed { why: "there's no geometric mean" }, options)
  })
}

fn main() {
  check_running_averages()
  check_computed_limit()

  million = samples(1_000_000, cutoff: 900_000)
  check("a percentile", "Result:   more than 900,000\nMeasured: 810,000\n", () => {
    found = readings.percentile(million, Number.of(90), :interpolated) catch _ { none }
    readings.report(found else fail Failed { why: "there's no percentile" })
  })

  check("a percentage", "Result:   at least 0 and at most 10\n", () => {
    found = readings.percentage_over(million, Number.of(950_000))
    readings.report(found else fail Failed { why: "there's no percentage" })
  })

  // The mean is more than 495,000.45, and this effluent is 15% of that.
  check("a removal from a mean", "Result:   more than 85 and less than 100\nMeasured: 0\n", () => {
    influent = readings.mean(million) else fail Failed { why: "there's no mean" }
    removal_report(influent, "74,250.0675")
  })

  // Both readings have the most digits that are allowed, and 15% of the first is one unit less.
  check("a removal between long readings", "Verdict:  under the limit of 85", () => {
    influent = readings.parse("{"2".repeat(4_999)}0") catch error { fail Failed { why: "{error}" } }
    removal_report(influent, "{"3".repeat(4_998)}4.0")
  })

  // The low end is the 10,000th root of 10,000! × 0.9999, and this limit is its first 50 digits.
  limit = Number.parse("3680.8271454099775553981359193896291994907939548188")
  options = ReportOptions { limit, stand_ins: copy Convention.all, digits: 20 }
  bacteria = samples(10_000, cutoff: 9_999)
  expected = """
    Unknown:  more than 3,680.8271454099775553
    Inputs:   9999 measured, 0 too low, 1 too high
    Verdict:  over the limit
    """
  check("a geometric mean", expected, () => {
    found = readings.geometric_mean(bacteria) catch _ { none }
    readings.report(found else fail Failed { why: "there's no geometric mean" }, options)
  })
}
