// Calculations on running averages, whose exact fractions gain a digit at each step. Like those in
// speed.tests, each runs into a test's limits if a calculation does far more work than it needs to.

import readings { Amount, Number, maximum, mean, median, parse }
import ./helpers { number, sample }

fn reading(index: Int) -> Amount {
  if index % 5 == 0 { parse("<0.5") } else { sample(index) }
}

// The average is written as README.md recommends.
fn running_averages(inputs: [Amount], keep: Number) -> List<Amount> {
  gain = Number.of(1).plus(keep.negated())
  var average = sample(1), averages = List<Amount>()
  for input in inputs {
    average = average.times(keep).plus(input.times(gain))
    averages.push(average)
  }

  averages
}

fn hourly_year() -> List<Amount> {
  running_averages(List.filled_by(8_760, index => reading(index)), keep: number("0.9"))
}

test "the maximum of a year of hourly running averages" {
  expect maximum(hourly_year())?.bounds.describe() == "more than 844.714 and less than 844.756"
}

test "the median of a year of hourly running averages" {
  expect median(hourly_year())?.bounds.describe() == "more than 407.14 and less than 407.248"
}

test "the mean of a year of hourly running averages" {
  expect mean(hourly_year())?.bounds.describe() == "more than 401.193 and less than 401.294"
}
