import readings { Amount, Counts, Weighted, mean, parse, total, weighted_mean, weighted_total }
import ./helpers { amounts, interval, number }

fn weighted(reading: Str, weight: Str) -> Weighted {
  Weighted { amount: parse(reading), weight: number(weight) }
}

test "a total counts each kind of input" {
  sum = total(amounts("1.2 <0.5 2 <0.25 >2,000"))
  expect sum.counts == Counts(measured: 2, too_low: 2, too_high: 1)
  expect sum.measured == number("3.2") and interval(sum.unknown()) == "(2,000, ..)"
}

test "enough non-detects leave a total undecided, though each is under the limit" {
  expect total(amounts("<0.5 <0.5")).verdict(number("1")) == :under
  expect total(amounts("<0.5 <0.5 <0.5")).verdict(number("1")) == :undecided
}

test "a total of totals is the total of their readings" {
  expect total([total(amounts("1 <2")), total(amounts(">3 4"))]) == total(amounts("1 <2 >3 4"))
}

test "a mean divides both portions, exactly" {
  average = mean(amounts("1 <0.5 1")) else panic("there are readings")
  expect interval(average.bounds) == "[2/3, 5/6)" and "{average.measured}" == "2/3"
  expect average.counts == Counts(measured: 2, too_low: 1)
}

test "no readings have a total, but no mean" {
  expect total([]) == Amount.zero() and weighted_total([]) == Amount.zero()
  expect mean([]) is none
  expect weighted_mean([]) fails :no_weight
}

test "a weighted total can subtract a blank" {
  corrected = weighted_total([weighted("3", "1"), weighted("<0.5", "-1")])
  expect interval(corrected.bounds) == "(2.5, 3]" and corrected.measured == number("3")
}

test "a weighted mean counts an input whose weight is 0" {
  average = weighted_mean([weighted("2", "3"), weighted("<1", "1"), weighted(">9", "0")])
  expect interval(average.bounds) == "[1.5, 1.75)" and average.measured == number("1.5")
  expect average.counts == Counts(measured: 1, too_low: 1, too_high: 1)
}

expect weighted_mean([weighted("1", "2"), weighted("1", "-1")]) fails :negative_weight(1)
expect weighted_mean([weighted("1", "0")]) fails :no_weight
