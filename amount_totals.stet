// Totals and averages of many amounts.
//
// A long list's sum is of its two halves. The denominator of a total of ratios grows with every
// term, so adding them one at a time would do arithmetic on a huge fraction for each.

part of readings

pub data Weighted { amount: Amount, weight: Number }

pub type WeightError = negative_weight(Size) | no_weight

pub WeightError is Shown {
  fn text(self) -> Text {
    match self {
      :negative_weight(index) => "the weight at index {index} is negative"
      :no_weight => "an average needs at least one weight above 0"
    }
  }
}

// A list of up to this many is added up at once, which takes a copy of its numbers.
const batch_size = 2_000

pub fn total(amounts: [Amount]) -> Amount {
  claim every xs: List<Fraction> {
    if are_possible(xs, amounts) { result.bounds.holds(sum_of(xs)) }
  }

  claim every z: Fraction {
    if result.bounds.holds(z) { is_possible_total(z, amounts) }
  }

  claim result.measured.value().equals(sum_of(measured_portions(amounts)))
  claim counts_all(result.counts, amounts)

  decreases amounts.size

  if amounts.size <= batch_size { return batch_total(amounts) }

  middle = amounts.size / 2
  first = total(amounts[..middle])
  second = total(amounts[middle..])
  sum = first.plus(second)
  proof {
    totals_are_held(first.bounds, second.bounds, sum.bounds, amounts, middle)
    totals_are_reached(first.bounds, second.bounds, sum.bounds, amounts, middle)
    portions_add(
      first.measured.value(),
      second.measured.value(),
      sum.measured.value(),
      amounts,
      middle,
    )
  }

  sum
}

fn batch_total(amounts: [Amount]) -> Amount {
  claim spans_totals(result.bounds, amounts)
  claim result.measured.value().equals(sum_of(measured_portions(amounts)))
  claim counts_all(result.counts, amounts)

  low = total_edge(amounts.map(each => each.bounds.low))
  high = total_edge(amounts.map(each => each.bounds.high))
  range = Bounds.between(low, high) else panic("each amount's ends leave room")
  proof ends_span_totals(range, amounts)

  portions = amounts.map(each => each.measured)
  prove values_of(portions) == measured_portions(amounts)
  measured = sum_numbers(portions)
  Amount.from_parts(range, measured, total_counts(amounts), convention => {
    sum_numbers(try substituted_each(amounts, convention))
  })
}

// Adds up one side's ends.
fn total_edge(ends: [Edge?]) -> Edge? {
  claim is_same_end(fraction_end(result), end_of_total(ends)) by { total_end_at_once(ends) }

  terms = try gather(ends)
  Edge { at: sum_numbers(terms.numbers), is_closed: terms.are_closed }
}

// Returns none if there are no amounts.
pub fn mean(amounts: [Amount]) -> Amount? {
  spec share = whole(amounts.size).reciprocal()

  claim (result is none) == amounts.is_empty()
  claim if result is some(average) {
    every xs: List<Fraction> {
      if are_possible(xs, amounts) { average.bounds.holds(sum_of(xs).times(share)) }
    }
  }

  claim if result is some(average) {
    every z: Fraction {
      if average.bounds.holds(z) {
        any xs: List<Fraction> {
          are_possible(xs, amounts) and sum_of(xs).times(share).equals(z)
        }
      }
    }
  }

  claim if result is some(average) {
    average.measured.value().equals(sum_of(measured_portions(amounts)).times(share))
  }

  claim if result is some(average) { counts_all(average.counts, amounts) }

  sum = total(amounts)
  average = sum.times(try Number.of(amounts.size).reciprocal())
  proof total_scales(sum.bounds, average.bounds, amounts, share)
  proof fraction.equal_products(
    average.measured.value(),
    sum.measured.value(),
    share,
    sum_of(measured_portions(amounts)),
    share,
  )
  average
}

// A weight may be negative, as when a blank is subtracted.
pub fn weighted_total(terms: [Weighted]) -> Amount {
  spec amounts = amounts_of(terms)

  claim every xs: List<Fraction> {
    if are_possible(xs, amounts) { result.bounds.holds(weighted_sum_of(xs, terms)) }
  }

  claim every z: Fraction {
    if result.bounds.holds(z) { is_possible_weighted_total(z, terms) }
  }

  claim result.measured.value().equals(weighted_sum_of(measured_portions(amounts), terms))
  claim counts_all(result.counts, amounts)

  decreases terms.size

  if terms.size <= batch_size {
    scaled = terms.map(term => term.amount.times(term.weight))
    found = batch_total(scaled)
    proof scaled_total_is_weighted(found, scaled, terms)
    return found
  }

  middle = terms.size / 2
  first = weighted_total(terms[..middle])
  second = weighted_total(terms[middle..])
  sum = first.plus(second)
  proof {
    amounts_split(terms, middle)
    weighted_totals_are_held(first.bounds, second.bounds, sum.bounds, terms, middle)
    weighted_totals_are_reached(first.bounds, second.bounds, sum.bounds, terms, middle)
    weighted_portions_add(
      first.measured.value(),
      second.measured.value(),
      sum.measured.value(),
      terms,
      middle,
    )
    counts_add(first.counts, second.counts, sum.counts, amounts, middle)
  }

  sum
}

// A negative weight is refused, since the average could then lie outside all of its inputs.
pub fn weighted_mean(terms: [Weighted]) -> Amount fails WeightError {
  spec amounts = amounts_of(terms)
  spec weights = terms.map(term => term.weight.value())
  spec share = sum_of(weights).reciprocal()

  claim fails == (weights.any(weight => weight.top < 0) or sum_of(weights).top == 0)
  claim if succeeds {
    every xs: List<Fraction> {
      if are_possible(xs, amounts) { result.bounds.holds(weighted_sum_of(xs, terms).times(share)) }
    }
  }

  claim if succeeds {
    every z: Fraction {
      if result.bounds.holds(z) {
        any xs: List<Fraction> {
          are_possible(xs, amounts) and weighted_sum_of(xs, terms).times(share).equals(z)
        }
      }
    }
  }

  claim if succeeds {
    result.measured.value().equals(weighted_sum_of(measured_portions(amounts), terms).times(share))
  }

  claim if succeeds { counts_all(result.counts, amounts) }

  if terms.find_where(term => term.weight.sign() < 0) is some(index) {
    fail :negative_weight(index)
  }

  total_weight = sum_numbers(terms.map(term => term.weight))
  proof fraction.equal_reciprocals(total_weight.value(), sum_of(weights))
  factor = total_weight.reciprocal() else fail :no_weight
  sum = weighted_total(terms)
  average = sum.times(factor)
  proof weighted_total_scales(sum.bounds, average.bounds, terms, factor.value(), share)
  prove every x: Fraction {
    if sum.bounds.holds(x) { average.bounds.holds(x.times(share)) }
  } by {
    fraction.equal_products(x.times(factor.value()), x, factor.value(), x, share)
    bounds.holds_equals(average.bounds, x.times(factor.value()), x.times(share))
  }

  average
}

// The claims above are written in terms of these definitions, which are never compiled.

pub spec fn is_possible_total(z: Fraction, amounts: [Amount]) -> Bool {
  any xs: List<Fraction> { are_possible(xs, amounts) and sum_of(xs).equals(z) }
}

// Whether the bounds hold every possible total, and nothing else.
spec fn spans_totals(within: Bounds, amounts: [Amount]) -> Bool {
  (every xs: List<Fraction> {
    if are_possible(xs, amounts) { within.holds(sum_of(xs)) }
  })
    and (every z: Fraction {
      if within.holds(z) { is_possible_total(z, amounts) }
    })
}

pub spec fn is_possible_weighted_total(z: Fraction, terms: [Weighted]) -> Bool {
  any xs: List<Fraction> {
    are_possible(xs, amounts_of(terms)) and weighted_sum_of(xs, terms).equals(z)
  }
}

pub spec fn sum_of(xs: [Fraction]) -> Fraction {
  last = xs.last() else return whole(0)
  sum_of(xs[..xs.size - 1]).plus(last)
}

pub spec fn weighted_sum_of(xs: [Fraction], terms: [Weighted]) -> Fraction {
  require xs.size <= terms.size

  last = xs.last() else return whole(0)
  weighted_sum_of(xs[..xs.size - 1], terms).plus(last.times(terms[xs.size - 1].weight.value()))
}

pub spec fn amounts_of(terms: [Weighted]) -> [Amount] { terms.map(term => term.amount) }

pub spec fn measured_portions(amounts: [Amount]) -> [Fraction] {
  amounts.map(amount => amount.measured.value())
}
