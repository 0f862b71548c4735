// Totals and averages of many amounts.

part of readings

pub data Weighted { amount: Amount, weight: Number }

pub type WeightError = negative_weight(Size) | no_weight

pub WeightError is Shown {
  fn text(self) -> Text {
    match self {
      :negative_weight(index) => "the weight at index {index} is negative"
      :no_weight => "an average needs at least one weight above 0"
    }
  }
}

pub fn total(amounts: [Amount]) -> Amount {
  claim every xs: List<Fraction> {
    if are_possible(xs, amounts) { result.bounds.holds(sum_of(xs)) }
  }

  claim every z: Fraction {
    if result.bounds.holds(z) { is_possible_total(z, amounts) }
  }

  claim result.measured.value().equals(sum_of(measured_portions(amounts)))
  claim counts_all(result.counts, amounts)

  var sum = Amount.zero()
  proof total_starts(sum.bounds, amounts[..0])
  for index, amount in amounts {
    invariant every xs: List<Fraction> {
      if are_possible(xs, amounts) { sum.bounds.holds(sum_of(xs[..index])) }
    }

    invariant every z: Fraction {
      if sum.bounds.holds(z) { is_possible_total(z, amounts[..index]) }
    }

    spec before = sum.measured.value()
    spec earlier = sum.bounds
    sum = sum.plus(amount)
    proof total_grows(earlier, sum.bounds, amounts, index)
    spec portions = measured_portions(amounts)
    proof fraction.equal_sums(
      sum.measured.value(),
      before,
      portions[index],
      sum_of(portions[..index]),
      portions[index],
    )
  }

  sum
}

// Returns none if there are no amounts.
pub fn mean(amounts: [Amount]) -> Amount? {
  spec share = whole(amounts.size).reciprocal()

  claim (result is none) == amounts.is_empty()
  claim if result is some(average) {
    every xs: List<Fraction> {
      if are_possible(xs, amounts) { average.bounds.holds(sum_of(xs).times(share)) }
    }
  }

  claim if result is some(average) {
    every z: Fraction {
      if average.bounds.holds(z) {
        any xs: List<Fraction> {
          are_possible(xs, amounts) and sum_of(xs).times(share).equals(z)
        }
      }
    }
  }

  claim if result is some(average) {
    average.measured.value().equals(sum_of(measured_portions(amounts)).times(share))
  }

  claim if result is some(average) { counts_all(average.counts, amounts) }

  sum = total(amounts)
  average = sum.times(try Number.of(amounts.size).reciprocal())
  proof total_scales(sum.bounds, average.bounds, amounts, share)
  proof fraction.equal_products(
    average.measured.value(),
    sum.measured.value(),
    share,
    sum_of(measured_portions(amounts)),
    share,
  )
  average
}

// A weight may be negative, as when a blank is subtracted.
pub fn weighted_total(terms: [Weighted]) -> Amount {
  spec amounts = amounts_of(terms)

  claim every xs: List<Fraction> {
    if are_possible(xs, amounts) { result.bounds.holds(weighted_sum_of(xs, terms)) }
  }

  claim every z: Fraction {
    if result.bounds.holds(z) { is_possible_weighted_total(z, terms) }
  }

  claim result.measured.value().equals(weighted_sum_of(measured_portions(amounts), terms))
  claim counts_all(result.counts, amounts)

  spec portions = measured_portions(amounts)
  var sum = Amount.zero()
  proof weighted_total_starts(sum.bounds, terms)
  for index, term in terms {
    invariant every xs: List<Fraction> {
      if are_possible(xs, amounts) { sum.bounds.holds(weighted_sum_of(xs[..index], terms)) }
    }

    // The bounds so far hold nothing that the terms so far couldn't add up to.
    invariant every z: Fraction {
      if sum.bounds.holds(z) { is_possible_so_far(z, terms, index) }
    }

    invariant sum.measured.value().equals(weighted_sum_of(portions[..index], terms))
    invariant counts_all(sum.counts, amounts[..index])

    spec before = sum.measured.value()
    spec earlier = sum.bounds
    scaled = term.amount.times(term.weight)
    sum = sum.plus(scaled)
    proof weighted_total_grows(earlier, scaled.bounds, sum.bounds, terms, index)
    proof fraction.equal_sums(
      sum.measured.value(),
      before,
      scaled.measured.value(),
      weighted_sum_of(portions[..index], terms),
      portions[index].times(term.weight.value()),
    )
  }

  sum
}

// A negative weight is refused, since the average could then lie outside all of its inputs.
pub fn weighted_mean(terms: [Weighted]) -> Amount fails WeightError {
  spec amounts = amounts_of(terms)
  spec weights = terms.map(term => term.weight.value())
  spec share = sum_of(weights).reciprocal()

  claim fails == (weights.any(weight => weight.top < 0) or sum_of(weights).top == 0)
  claim if succeeds {
    every xs: List<Fraction> {
      if are_possible(xs, amounts) { result.bounds.holds(weighted_sum_of(xs, terms).times(share)) }
    }
  }

  claim if succeeds {
    every z: Fraction {
      if result.bounds.holds(z) {
        any xs: List<Fraction> {
          are_possible(xs, amounts) and weighted_sum_of(xs, terms).times(share).equals(z)
        }
      }
    }
  }

  claim if succeeds {
    result.measured.value().equals(weighted_sum_of(measured_portions(amounts), terms).times(share))
  }

  claim if succeeds { counts_all(result.counts, amounts) }

  var total_weight = Number.of(0)
  for index, term in terms {
    if term.weight.sign() < 0 { fail :negative_weight(index) }
    spec before = total_weight.value()
    total_weight = total_weight.plus(term.weight)
    proof fraction.equal_sums(
      total_weight.value(),
      before,
      weights[index],
      sum_of(weights[..index]),
      weights[index],
    )
  }

  proof fraction.equal_reciprocals(total_weight.value(), sum_of(weights))
  factor = total_weight.reciprocal() else fail :no_weight
  sum = weighted_total(terms)
  average = sum.times(factor)
  proof weighted_total_scales(sum.bounds, average.bounds, terms, factor.value(), share)
  prove every x: Fraction {
    if sum.bounds.holds(x) { average.bounds.holds(x.times(share)) }
  } by {
    fraction.equal_products(x.times(factor.value()), x, factor.value(), x, share)
    bounds.holds_equals(average.bounds, x.times(factor.value()), x.times(share))
  }

  average
}

// The claims above are written in terms of these definitions, which are never compiled.

// Whether xs could be the true values of the amounts.
pub spec fn are_possible(xs: [Fraction], amounts: [Amount]) -> Bool {
  xs.size == amounts.size and every i in 0..xs.size { amounts[i].bounds.holds(xs[i]) }
}

pub spec fn is_possible_total(z: Fraction, amounts: [Amount]) -> Bool {
  any xs: List<Fraction> { are_possible(xs, amounts) and sum_of(xs).equals(z) }
}

pub spec fn is_possible_weighted_total(z: Fraction, terms: [Weighted]) -> Bool {
  any xs: List<Fraction> {
    are_possible(xs, amounts_of(terms)) and weighted_sum_of(xs, terms).equals(z)
  }
}

pub spec fn sum_of(xs: [Fraction]) -> Fraction {
  last = xs.last() else return whole(0)
  sum_of(xs[..xs.size - 1]).plus(last)
}

pub spec fn weighted_sum_of(xs: [Fraction], terms: [Weighted]) -> Fraction {
  require xs.size <= terms.size

  last = xs.last() else return whole(0)
  weighted_sum_of(xs[..xs.size - 1], terms).plus(last.times(terms[xs.size - 1].weight.value()))
}

pub spec fn amounts_of(terms: [Weighted]) -> [Amount] { terms.map(term => term.amount) }

pub spec fn measured_portions(amounts: [Amount]) -> [Fraction] {
  amounts.map(amount => amount.measured.value())
}

pub spec fn counts_all(counts: Counts, amounts: [Amount]) -> Bool {
  counts.measured.value() == amounts.sum(amount => amount.counts.measured.value())
    and counts.too_low.value() == amounts.sum(amount => amount.counts.too_low.value())
    and counts.too_high.value() == amounts.sum(amount => amount.counts.too_high.value())
}
