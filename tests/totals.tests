import readings {
  Amount, Counts, Number, Weighted, mean, parse, total, weighted_mean, weighted_total,
}
import ./helpers { amounts, interval, number }

fn weighted(reading: Str, weight: Str) -> Weighted {
  Weighted { amount: parse(reading), weight: number(weight) }
}

test "a total counts each kind of input" {
  sum = total(amounts("1.2 <0.5 2 <0.25 >2,000"))
  expect sum.counts == Counts(measured: 2, too_low: 2, too_high: 1)
  expect sum.measured == number("3.2") and interval(sum.unknown()) == "(2,000, ..)"
}

test "enough non-detects leave a total undecided, though each is under the limit" {
  expect total(amounts("<0.5 <0.5")).verdict(number("1")) == :under
  expect total(amounts("<0.5 <0.5 <0.5")).verdict(number("1")) == :undecided
}

test "a total of totals is the total of their readings" {
  expect total([total(amounts("1 <2")), total(amounts(">3 4"))]) == total(amounts("1 <2 >3 4"))
}

test "a mean divides both portions, exactly" {
  average = mean(amounts("1 <0.5 1")) else panic("there are readings")
  expect interval(average.bounds) == "[2/3, 5/6)" and "{average.measured}" == "2/3"
  expect average.counts == Counts(measured: 2, too_low: 1)
}

test "no readings have a total, but no mean" {
  expect total([]) == Amount.zero() and weighted_total([]) == Amount.zero()
  expect mean([]) is none
  expect weighted_mean([]) fails :no_weight
}

test "a weighted total can subtract a blank" {
  corrected = weighted_total([weighted("3", "1"), weighted("<0.5", "-1")])
  expect interval(corrected.bounds) == "(2.5, 3]" and corrected.measured == number("3")
}

test "a weighted mean counts an input whose weight is 0" {
  average = weighted_mean([weighted("2", "3"), weighted("<1", "1"), weighted(">9", "0")])
  expect interval(average.bounds) == "[1.5, 1.75)" and average.measured == number("1.5")
  expect average.counts == Counts(measured: 1, too_low: 1, too_high: 1)
}

expect weighted_mean([weighted("1", "2"), weighted("1", "-1")]) fails :negative_weight(1)
expect weighted_mean([weighted("1", "0")]) fails :no_weight

type Base = Int where 1 <= it <= 12
type Exponent = Int where 0 <= it <= 200

// A reading, and a weight of top / base^exponent. Some such denominators are nearly the same, and
// others have no factor in common.
data Term { reading: u8, top: i8, base: Base, exponent: Exponent }

fn Term.weighted(self) -> Weighted {
  step = Number.fraction(1, @base) else panic("the base isn't 0")
  var weight = Number.of(@top)
  for _ in 0..@exponent { weight = weight.times(step) }

  texts = ["1", "0.25", "<0.5", "≤3", ">2", "≥0.1"]
  Weighted { amount: parse(texts[Int(@reading) % texts.size]), weight }
}

test "a total of long fractions is just what adding them in turn gives" (drawn: List<Term>) {
  terms = drawn.map(term => term.weighted())
  scaled = terms.map(term => term.amount.times(term.weight))
  sum = added_in_turn(scaled)
  expect total(scaled) == sum and weighted_total(terms) == sum

  // Here every denominator cancels.
  opposites = scaled.map(amount => amount.times(Number.of(-1)))
  expect total(scaled + opposites) == sum.plus(sum.times(Number.of(-1)))
}

// Short lists are added by halves, longer ones over one denominator, and the longest in batches.
test "a long list's total is just what adding it up in turn gives" {
  size = each(63, 64, 2_000, 2_001)
  base = each(1, 10, 12)
  terms = List.filled_by(size, index => {
    Term { reading: u8(index % 4), top: i8(index % 7 - 3), base, exponent: index % 50 }.weighted()
  })

  scaled = terms.map(term => term.amount.times(term.weight))
  expect total(scaled) == added_in_turn(scaled) and weighted_total(terms) == added_in_turn(scaled)
}

fn added_in_turn(terms: [Amount]) -> Amount {
  var sum = Amount.zero()
  for amount in terms { sum = sum.plus(amount) }

  sum
}
