import readings {
  Amount, Counts, Number, Weighted, mean, parse, total, weighted_mean, weighted_total,
}
import ./helpers { amounts, interval, more_than_ten, number }

fn weighted(reading: Str, weight: Str) -> Weighted {
  Weighted { amount: parse(reading), weight: number(weight) }
}

test "a total counts each kind of input" {
  sum = total(amounts("1.2 <0.5 2 <0.25 >2,000"))
  expect sum.counts == Counts(measured: 2, too_low: 2, too_high: 1)
  expect sum.measured == number("3.2") and interval(sum.unknown()) == "(2,000, ..)"
}

test "enough non-detects leave a total undecided, though each is under the limit" {
  expect total(amounts("<0.5 <0.5")).verdict(number("1")) == :under
  expect total(amounts("<0.5 <0.5 <0.5")).verdict(number("1")) == :undecided
}

test "a total of totals is the total of their readings" {
  expect total([total(amounts("1 <2")), total(amounts(">3 4"))]) == total(amounts("1 <2 >3 4"))
}

test "a mean divides both portions, exactly" {
  average = mean(amounts("1 <0.5 1")) else panic("there are readings")
  expect interval(average.bounds) == "[2/3, 5/6)" and "{average.measured}" == "2/3"
  expect average.counts == Counts(measured: 2, too_low: 1)
}

test "no readings have a total, but no mean" {
  expect total([]) == Amount.zero() and weighted_total([]) == Amount.zero()
  expect mean([]) is none
  expect weighted_mean([]) fails :no_weight
}

test "a weighted total can subtract a blank" {
  corrected = weighted_total([weighted("3", "1"), weighted("<0.5", "-1")])
  expect interval(corrected.bounds) == "(2.5, 3]" and corrected.measured == number("3")
}

test "a weighted mean counts an input whose weight is 0" {
  average = weighted_mean([weighted("2", "3"), weighted("<1", "1"), weighted(">9", "0")])
  expect interval(average.bounds) == "[1.5, 1.75)" and average.measured == number("1.5")
  expect average.counts == Counts(measured: 1, too_low: 1, too_high: 1)
}

expect weighted_mean([weighted("1", "2"), weighted("1", "-1")]) fails :negative_weight(1)
expect weighted_mean([weighted("1", "0")]) fails :no_weight

fn refusal(terms: [Weighted]) -> Text {
  _ = weighted_mean(terms) catch error { return "{error}" }
  "accepted"
}

test "a weighted mean says why it's refused" {
  expect refusal([weighted("1", "2"), weighted("1", "-1")]) == "the weight at index 1 is negative"
  expect refusal([weighted("1", "0")]) == "an average needs at least one weight above 0"
}

test "the last of thousands of readings decides whether their total's end is open" {
  many = List.filled(4_000, parse("≤0.5"))
  sum = total(many + [parse("<0.5")])
  expect "{sum}" == "at least 0 and less than 2,000.5" and sum.verdict(number("2,000.5")) == :under
  expect sum.counts == Counts(too_low: 4_001)
  expect sum.stand_in(:half_limit)?.value == number("1,000.25")
  expect total(many + [parse("≤0.5")]).verdict(number("2,000.5")) == :at_or_under
}

test "the last of thousands of weights decides whether their total has a bound" {
  third = Number.fraction(1, 3) else panic("3 isn't 0")
  many = List.filled(2_500, Weighted { amount: parse("2"), weight: third })

  ignored = weighted_total(many + [weighted(">9", "0")])
  expect ignored.bounds.exact() == Number.fraction(5_000, 3)
  expect ignored.measured == Number.fraction(5_000, 3)
  expect ignored.counts == Counts(measured: 2_500, too_high: 1)

  subtracted = weighted_total(many + [weighted(">9", "-1")])
  expect "{subtracted}" == "less than 1,657.67" and subtracted.verdict(number("1,660")) == :under
  expect subtracted.measured == Number.fraction(5_000, 3)
}

test "the last of thousands of amounts decides whether their total has a stand-in" {
  sum = total(List.filled(2_500, parse("1")) + [more_than_ten()])
  expect "{sum}" == "more than 2,510" and sum.measured == number("2,500")
  expect sum.stand_in(:zero) is none and sum.stand_in(:half_limit)?.value == number("2,520")
}

type Base = Int where 1 <= it <= 12
type Exponent = Int where 0 <= it <= 200

// A reading, and a weight of top / base^exponent. Some such denominators are nearly the same, and
// others have no factor in common.
data Term { reading: u8, top: i8, base: Base, exponent: Exponent }

fn Term.weighted(self) -> Weighted {
  step = Number.fraction(1, @base) else panic("the base isn't 0")
  var weight = Number.of(@top)
  for _ in 0..@exponent { weight = weight.times(step) }

  texts = ["1", "0.25", "<0.5", "≤3", ">2", "≥0.1"]
  Weighted { amount: parse(texts[Int(@reading) % texts.size]), weight }
}

test "a total of long fractions is just what adding them in turn gives" (drawn: List<Term>) {
  terms = drawn.map(term => term.weighted())
  scaled = terms.map(term => term.amount.times(term.weight))
  sum = added_in_turn(scaled)
  expect total(scaled) == sum and weighted_total(terms) == sum

  // Here every denominator cancels.
  opposites = scaled.map(amount => amount.times(Number.of(-1)))
  expect total(scaled + opposites) == sum.plus(sum.times(Number.of(-1)))
}

// Short lists are added by halves, longer ones over one denominator, and the longest in batches.
test "a long list's total is just what adding it up in turn gives" {
  size = each(63, 64, 2_000, 2_001)
  base = each(1, 10, 12)
  terms = List.filled_by(size, index => {
    Term { reading: u8(index % 4), top: i8(index % 7 - 3), base, exponent: index % 50 }.weighted()
  })

  scaled = terms.map(term => term.amount.times(term.weight))
  expect total(scaled) == added_in_turn(scaled) and weighted_total(terms) == added_in_turn(scaled)
}

fn added_in_turn(terms: [Amount]) -> Amount {
  var sum = Amount.zero()
  for amount in terms { sum = sum.plus(amount) }

  sum
}
