// Calculations whose exact fractions grow to many thousands of digits. Each test takes seconds, and
// runs into a test's limits if a calculation does far more work than it needs to.

import readings {
  Amount, Number, Weighted, geometric_mean, mean, parse, total, weighted_mean, weighted_total,
}
import ./helpers { number, sample }

// One reading in five is a non-detect, so that a sum's ends have different denominators.
fn one_or_non_detect(index: Int) -> Amount {
  parse(if index % 5 == 0 { "<0.5" } else { "1" })
}

// Each has a different denominator.
fn share(index: Int) -> Number {
  Number.fraction(1, 1_000_000 + index) else panic("the denominator isn't 0")
}

fn ratios(count: Size) -> List<Amount> {
  List.filled_by(count, index => {
    one_or_non_detect(index).divided_by(parse("{1_000_000 + index}"))
      else panic("the divisor isn't 0")
  })
}

test "a total of 50,000 ratios" {
  expect total(ratios(50_000)).bounds.describe(3) == "more than 0.039 and less than 0.044"
}

test "a mean of 50,000 ratios" {
  expect mean(ratios(50_000))?.bounds.describe(2) == "more than 0.00000078 and less than 0.00000088"
}

test "a weighted total with 50,000 different fractions for weights" {
  terms = List.filled_by(50_000, index => Weighted {
    amount: one_or_non_detect(index),
    weight: share(index),
  })

  expect weighted_total(terms).bounds.describe(3) == "more than 0.039 and less than 0.044"
}

// The readings are all 0, so that the work is in adding up the weights.
test "a weighted mean with 150,000 different fractions for weights" {
  terms = List.filled_by(150_000, index => Weighted { amount: parse("0"), weight: share(index) })
  expect weighted_mean(terms).bounds.exact() == Number.of(0)
}

test "a running total of 15,000 ratios" {
  var sum = Amount.zero()
  for ratio in ratios(15_000) { sum = sum.plus(ratio) }

  expect sum.bounds.describe(3) == "more than 0.0119 and less than 0.0134"
}

fn measured_ratios(count: Size) -> List<Amount> {
  List.filled_by(count, index => {
    divisor = parse("{100_000 + 7_919 * index % 900_000}")
    sample(index).divided_by(divisor) else panic("the divisor isn't 0")
  })
}

test "the verdict of a geometric mean of 10,000 ratios against their mean" {
  entries = measured_ratios(10_000)
  typical = geometric_mean(entries) else panic("there are entries")
  limit = mean(entries)?.bounds.exact() else panic("they were all measured")
  expect "{typical}" == "about 0.000780088" and limit.describe() == "about 0.00128092"
  expect typical.verdict(limit) == :under
}

// Each limit has 80,000 digits, and shares at most the first hundred with the result.
test "a geometric mean's verdict against any long limit that isn't very close" {
  typical = geometric_mean(measured_ratios(2_000)) else panic("there are entries")
  tiny = number("1e-200").plus(Number.parse("1e-80000", max_digits: 80_000))
  expect typical.verdict(tiny) == :over and typical.verdict(tiny.negated()) == :over
  expect typical.verdict(tiny.times(number("1e4000"))) == :under

  for digits in [u16(1), 10, 100] {
    around = typical.bounds(digits)
    (low, high) = (around.low else panic("it has one"), around.high else panic("it has one"))
    expect typical.verdict(low.at.plus(tiny.negated())) == :over
    expect typical.verdict(high.at.plus(tiny)) == :under
  }
}
