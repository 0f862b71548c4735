// Calculations on running averages, whose exact fractions gain a digit at each step. Like those in
// speed.tests, each runs into a test's limits if a calculation does far more work than it needs to.

import readings {
  Amount, Number, Weighted, maximum, mean, median, parse, percentile, weighted_mean,
}
import ./helpers { number, sample }

fn sample_or_non_detect(index: Int) -> Amount {
  if index % 5 == 0 { parse("<0.5") } else { sample(index) }
}

// The average is written as README.md recommends.
fn running_averages(inputs: [Amount], keep: Number) -> List<Amount> {
  gain = Number.of(1).plus(keep.negated())
  var average = sample(1), averages = List<Amount>()
  for input in inputs {
    average = average.times(keep).plus(input.times(gain))
    averages.push(average)
  }

  averages
}

fn hourly_year() -> List<Amount> {
  running_averages(List.filled_by(8_760, index => sample_or_non_detect(index)), keep: number("0.9"))
}

test "the maximum of a year of hourly running averages" {
  expect maximum(hourly_year())?.bounds.describe() == "more than 844.714 and less than 844.756"
}

test "the median of a year of hourly running averages" {
  expect median(hourly_year())?.bounds.describe() == "more than 407.14 and less than 407.248"
}

test "the mean of a year of hourly running averages" {
  expect mean(hourly_year())?.bounds.describe() == "more than 401.193 and less than 401.294"
}

fn high_end(amount: Amount?) -> F64 { amount?.bounds.high?.at.to_float() else panic("it has one") }

// Floats are close enough to tell that the right calculation was done.
fn expect_near(found: Amount?, expected: F64) {
  expect (high_end(found) / expected - 1.0).abs() < 1e-9
}

// Where the readings repeat, the averages settle, and so agree in their first hundreds of digits.
// A share that isn't a decimal gives denominators with other factors than 2 and 5.
test "ranks and sums of running averages of any kind" {
  (keep, period) = each(((19, 20), 6_000), ((23, 24), 24), ((9, 10), 1))
  share = Number.fraction(keep.0, keep.1) else panic("it isn't over 0")
  inputs = List.filled_by(6_000, index => sample_or_non_detect(index % period))
  averages = running_averages(inputs, share).reversed()
  ends = averages.map(average => high_end(average))

  expect_near(percentile(averages, number("90"), :nearest_rank), ends.sorted_by(end => end)[5_399])

  terms = averages.map(amount => Weighted { amount, weight: number("0.7") })
  expect_near(weighted_mean(terms), ends.sum() / 6_000.0)
}
