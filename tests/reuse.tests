// Calculations that use an amount more than once.

import readings { Amount, Counts, Number, parse }
import ./chains { Calculation, calculate }
import ./helpers { Kind, interval, number }

// Moves an average a tenth of the way toward a reading, which uses the average twice.
fn smoothed(average: Amount, reading: Amount) -> Amount {
  average.plus(reading.plus(average.times(number("-1"))).times(number("0.1")))
}

test "a running average goes on through a hundred readings" {
  var average = parse("2")
  for _ in 0..100 { average = smoothed(average, parse("2")) }

  expect average.verdict(number("2")) == :at

  // Each step doubles the count and adds one, which comes to 2^101 - 1.
  expect "{average.counts}" == "2535301200456458802993406410751 measured, 0 too low, 0 too high"
}

// README.md warns of this. The true share is between 0.997 and 1.
test "a part and the total that includes it are taken as separate readings" {
  high = parse(">2,000")
  share = high.divided_by(high.plus(parse("5"))) else panic("the divisor isn't 0")
  expect interval(share.bounds) == "(0, ..)"
  expect share.counts == Counts(measured: 1, too_high: 2)
}

type Calculations = List<Calculation> where 1 <= it.size <= 6

// The claims on counts only cover calls that return. This goes past the largest machine integer.
test "counts stay exact, however often a result is used again" (
  kind: Kind,
  calculations: Calculations,
) {
  var amount = kind.amount(Number.of(1), :non_negative)
  var uses = Number.of(1)
  for round in 0..130 {
    // A result can be refused as a divisor or an influent, so that round adds.
    calculation = calculations[round % calculations.size]
    amount = calculate(calculation, [amount, amount]) else refused_plus_itself(calculation, amount)
    uses = uses.plus(uses)
  }

  counts = [amount.counts.measured, amount.counts.too_low, amount.counts.too_high]
  own = match kind {
    :measured => 0
    :less_than | :at_most => 1
    :more_than | :at_least => 2
  }

  for index, count in counts {
    expect number("{count}") == if index == own { uses } else { Number.of(0) }
  }
}

fn refused_plus_itself(calculation: Calculation, amount: Amount) -> Amount {
  if calculation is :removal {
    expect amount.bounds.high is some(high) and high.at.sign() <= 0
  } else {
    expect amount.bounds.exact() == Number.of(0)
  }

  amount.plus(amount)
}
