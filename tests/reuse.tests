// Calculations that use an amount more than once.

import readings { Amount, Counts, parse }
import ./helpers { interval, number }

// Moves an average a tenth of the way toward a reading, which uses the average twice.
fn smoothed(average: Amount, reading: Amount) -> Amount {
  average.plus(reading.plus(average.times(number("-1"))).times(number("0.1")))
}

test "a running average goes on through a hundred readings" {
  var average = parse("2")
  for _ in 0..100 { average = smoothed(average, parse("2")) }

  expect average.verdict(number("2")) == :at

  // Each step doubles the count and adds one, which comes to 2^101 - 1.
  expect "{average.counts}" == "2535301200456458802993406410751 measured, 0 too low, 0 too high"
}

// README.md warns of this. The true share is between 0.997 and 1.
test "a part and the total that includes it are taken as separate readings" {
  high = parse(">2,000")
  share = high.divided_by(high.plus(parse("5"))) else panic("the divisor isn't 0")
  expect interval(share.bounds) == "(0, ..)"
  expect share.counts == Counts(measured: 1, too_high: 2)
}
