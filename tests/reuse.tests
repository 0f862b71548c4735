// Calculations that use an amount more than once.

import readings { Amount, parse }
import ./helpers { number }

// Moves an average a tenth of the way toward a reading, which uses the average twice.
fn smoothed(average: Amount, reading: Amount) -> Amount {
  average.plus(reading.plus(average.times(number("-1"))).times(number("0.1")))
}

test "a running average goes on through a hundred readings" {
  var average = parse("2")
  for _ in 0..100 { average = smoothed(average, parse("2")) }

  expect average.verdict(number("2")) == :at

  // Each step doubles the count and adds one, which comes to 2^101 - 1.
  expect "{average.counts}" == "2535301200456458802993406410751 measured, 0 too low, 0 too high"
}
