// Totals and averages of many amounts.
//
// Each sum is of its two halves. The denominator of a total of ratios grows with every term, so
// adding them one at a time would do arithmetic on a huge fraction for each.

part of readings

pub data Weighted { amount: Amount, weight: Number }

pub type WeightError = negative_weight(Size) | no_weight

pub WeightError is Shown {
  fn text(self) -> Text {
    match self {
      :negative_weight(index) => "the weight at index {index} is negative"
      :no_weight => "an average needs at least one weight above 0"
    }
  }
}

pub fn total(amounts: [Amount]) -> Amount {
  claim every xs: List<Fraction> {
    if are_possible(xs, amounts) { result.bounds.holds(sum_of(xs)) }
  }

  claim every z: Fraction {
    if result.bounds.holds(z) { is_possible_total(z, amounts) }
  }

  claim result.measured.value().equals(sum_of(measured_portions(amounts)))
  claim counts_all(result.counts, amounts)

  decreases amounts.size

  proof short_total(amounts)
  if amounts.is_empty() { return Amount.zero() }
  if amounts.size == 1 { return amounts[0] }

  middle = amounts.size / 2
  first = total(amounts[..middle])
  second = total(amounts[middle..])
  sum = first.plus(second)
  proof {
    totals_are_held(first.bounds, second.bounds, sum.bounds, amounts, middle)
    totals_are_reached(first.bounds, second.bounds, sum.bounds, amounts, middle)
    portions_add(
      first.measured.value(),
      second.measured.value(),
      sum.measured.value(),
      amounts,
      middle,
    )
  }

  sum
}

// Returns none if there are no amounts.
pub fn mean(amounts: [Amount]) -> Amount? {
  spec share = whole(amounts.size).reciprocal()

  claim (result is none) == amounts.is_empty()
  claim if result is some(average) {
    every xs: List<Fraction> {
      if are_possible(xs, amounts) { average.bounds.holds(sum_of(xs).times(share)) }
    }
  }

  claim if result is some(average) {
    every z: Fraction {
      if average.bounds.holds(z) {
        any xs: List<Fraction> {
          are_possible(xs, amounts) and sum_of(xs).times(share).equals(z)
        }
      }
    }
  }

  claim if result is some(average) {
    average.measured.value().equals(sum_of(measured_portions(amounts)).times(share))
  }

  claim if result is some(average) { counts_all(average.counts, amounts) }

  sum = total(amounts)
  average = sum.times(try Number.of(amounts.size).reciprocal())
  proof total_scales(sum.bounds, average.bounds, amounts, share)
  proof fraction.equal_products(
    average.measured.value(),
    sum.measured.value(),
    share,
    sum_of(measured_portions(amounts)),
    share,
  )
  average
}

// A weight may be negative, as when a blank is subtracted.
pub fn weighted_total(terms: [Weighted]) -> Amount {
  spec amounts = amounts_of(terms)

  claim every xs: List<Fraction> {
    if are_possible(xs, amounts) { result.bounds.holds(weighted_sum_of(xs, terms)) }
  }

  claim every z: Fraction {
    if result.bounds.holds(z) { is_possible_weighted_total(z, terms) }
  }

  claim result.measured.value().equals(weighted_sum_of(measured_portions(amounts), terms))
  claim counts_all(result.counts, amounts)

  decreases terms.size

  proof short_weighted_total(terms)
  if terms.is_empty() { return Amount.zero() }
  if terms.size == 1 { return terms[0].amount.times(terms[0].weight) }

  middle = terms.size / 2
  first = weighted_total(terms[..middle])
  second = weighted_total(terms[middle..])
  sum = first.plus(second)
  proof {
    amounts_split(terms, middle)
    weighted_totals_are_held(first.bounds, second.bounds, sum.bounds, terms, middle)
    weighted_totals_are_reached(first.bounds, second.bounds, sum.bounds, terms, middle)
    weighted_portions_add(
      first.measured.value(),
      second.measured.value(),
      sum.measured.value(),
      terms,
      middle,
    )
    counts_add(first.counts, second.counts, sum.counts, amounts, middle)
  }

  sum
}

// A negative weight is refused, since the average could then lie outside all of its inputs.
pub fn weighted_mean(terms: [Weighted]) -> Amount fails WeightError {
  spec amounts = amounts_of(terms)
  spec weights = terms.map(term => term.weight.value())
  spec share = sum_of(weights).reciprocal()

  claim fails == (weights.any(weight => weight.top < 0) or sum_of(weights).top == 0)
  claim if succeeds {
    every xs: List<Fraction> {
      if are_possible(xs, amounts) { result.bounds.holds(weighted_sum_of(xs, terms).times(share)) }
    }
  }

  claim if succeeds {
    every z: Fraction {
      if result.bounds.holds(z) {
        any xs: List<Fraction> {
          are_possible(xs, amounts) and weighted_sum_of(xs, terms).times(share).equals(z)
        }
      }
    }
  }

  claim if succeeds {
    result.measured.value().equals(weighted_sum_of(measured_portions(amounts), terms).times(share))
  }

  claim if succeeds { counts_all(result.counts, amounts) }

  if terms.find_where(term => term.weight.sign() < 0) is some(index) {
    fail :negative_weight(index)
  }

  total_weight = sum_weights(terms)
  proof fraction.equal_reciprocals(total_weight.value(), sum_of(weights))
  factor = total_weight.reciprocal() else fail :no_weight
  sum = weighted_total(terms)
  average = sum.times(factor)
  proof weighted_total_scales(sum.bounds, average.bounds, terms, factor.value(), share)
  prove every x: Fraction {
    if sum.bounds.holds(x) { average.bounds.holds(x.times(share)) }
  } by {
    fraction.equal_products(x.times(factor.value()), x, factor.value(), x, share)
    bounds.holds_equals(average.bounds, x.times(factor.value()), x.times(share))
  }

  average
}

fn sum_weights(terms: [Weighted]) -> Number {
  spec weights = terms.map(term => term.weight.value())

  claim result.value().equals(sum_of(weights))
  decreases terms.size

  proof short_sum(weights)
  if terms.is_empty() { return Number.of(0) }
  if terms.size == 1 { return terms[0].weight }

  middle = terms.size / 2
  first = sum_weights(terms[..middle])
  second = sum_weights(terms[middle..])
  sum = first.plus(second)
  prove terms[..middle].map(term => term.weight.value()) == weights[..middle]
  prove terms[middle..].map(term => term.weight.value()) == weights[middle..]
  proof sums_add(first.value(), second.value(), sum.value(), weights, middle)
  sum
}

// The claims above are written in terms of these definitions, which are never compiled.

// Whether xs could be the true values of the amounts.
pub spec fn are_possible(xs: [Fraction], amounts: [Amount]) -> Bool {
  xs.size == amounts.size and every i in 0..xs.size { amounts[i].bounds.holds(xs[i]) }
}

pub spec fn is_possible_total(z: Fraction, amounts: [Amount]) -> Bool {
  any xs: List<Fraction> { are_possible(xs, amounts) and sum_of(xs).equals(z) }
}

pub spec fn is_possible_weighted_total(z: Fraction, terms: [Weighted]) -> Bool {
  any xs: List<Fraction> {
    are_possible(xs, amounts_of(terms)) and weighted_sum_of(xs, terms).equals(z)
  }
}

pub spec fn sum_of(xs: [Fraction]) -> Fraction {
  last = xs.last() else return whole(0)
  sum_of(xs[..xs.size - 1]).plus(last)
}

pub spec fn weighted_sum_of(xs: [Fraction], terms: [Weighted]) -> Fraction {
  require xs.size <= terms.size

  last = xs.last() else return whole(0)
  weighted_sum_of(xs[..xs.size - 1], terms).plus(last.times(terms[xs.size - 1].weight.value()))
}

pub spec fn amounts_of(terms: [Weighted]) -> [Amount] { terms.map(term => term.amount) }

pub spec fn measured_portions(amounts: [Amount]) -> [Fraction] {
  amounts.map(amount => amount.measured.value())
}

pub spec fn counts_all(counts: Counts, amounts: [Amount]) -> Bool {
  counts.measured.value() == amounts.sum(amount => amount.counts.measured.value())
    and counts.too_low.value() == amounts.sum(amount => amount.counts.too_low.value())
    and counts.too_high.value() == amounts.sum(amount => amount.counts.too_high.value())
}
