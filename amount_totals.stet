// Totals and averages of many amounts.
//
// A total is worked out in three layers. Which path a list takes changes only how long that takes.
// 1. total_by_halves halves a list of amounts, weighted or not, down to batches of batch_size.
// 2. batch_total takes a batch apart into lists of numbers: its low ends, its high ends, its
//    measured portions and each convention's stand-ins. A weighted batch is scaled by its weights
//    first.
// 3. sum_numbers, in number_sums.stet, adds up each of those lists. One with at least many_terms
//    goes to unreduced_sum, which adds it over one denominator, so that the sum is reduced only
//    once. If the list is shorter, or that denominator outgrows max_bits, each half is summed by
//    itself.
//
// Every layer that splits a list splits it in half. The denominator of a total of ratios grows with
// each term, and this way only the last few additions are of huge fractions.

part of readings

pub data Weighted { amount: Amount, weight: Number }

pub type WeightError = negative_weight(Size) | no_weight

pub WeightError is Shown {
  fn text(self) -> Text {
    match self {
      :negative_weight(index) => "the weight at index {index} is negative"
      :no_weight => "an average needs at least one weight above 0"
    }
  }
}

pub fn total(amounts: [Amount]) -> Amount {
  claim is_total(result, amounts)

  total_by_halves(amounts)
}

// Returns none if there are no amounts.
pub fn mean(amounts: [Amount]) -> Amount? {
  spec share = whole(amounts.size).reciprocal()

  claim (result is none) == amounts.is_empty()
  claim if result is some(average) {
    every xs: List<Fraction> {
      if are_possible(xs, amounts) { average.bounds.holds(sum_of(xs).times(share)) }
    }
  }

  claim if result is some(average) {
    every z: Fraction {
      if average.bounds.holds(z) {
        any xs: List<Fraction> {
          are_possible(xs, amounts) and sum_of(xs).times(share).equals(z)
        }
      }
    }
  }

  claim if result is some(average) {
    average.measured.value().equals(sum_of(measured_portions(amounts)).times(share))
  }

  claim if result is some(average) { counts_all(average.counts, amounts) }

  sum = total(amounts)
  average = sum.times(try Number.of(amounts.size).reciprocal())
  proof total_scales(sum.bounds, average.bounds, amounts, share)
  proof fraction.equal_products(
    average.measured.value(),
    sum.measured.value(),
    share,
    sum_of(measured_portions(amounts)),
    share,
  )
  average
}

// A weight may be negative, as when a blank is subtracted.
pub fn weighted_total(terms: [Weighted]) -> Amount {
  claim is_weighted_total(result, terms)

  sum = total_by_halves(terms)
  proof total_of_terms_is_weighted(sum, terms)
  sum
}

// A negative weight is refused, since the average could then lie outside all of its inputs.
pub fn weighted_mean(terms: [Weighted]) -> Amount fails WeightError {
  spec amounts = amounts_of(terms)
  spec weights = terms.map(term => term.weight.value())
  spec share = sum_of(weights).reciprocal()

  claim fails == (weights.any(weight => weight.top < 0) or sum_of(weights).top == 0)
  claim if succeeds {
    every xs: List<Fraction> {
      if are_possible(xs, amounts) { result.bounds.holds(weighted_sum_of(xs, terms).times(share)) }
    }
  }

  claim if succeeds {
    every z: Fraction {
      if result.bounds.holds(z) {
        any xs: List<Fraction> {
          are_possible(xs, amounts) and weighted_sum_of(xs, terms).times(share).equals(z)
        }
      }
    }
  }

  claim if succeeds {
    result.measured.value().equals(weighted_sum_of(measured_portions(amounts), terms).times(share))
  }

  claim if succeeds { counts_all(result.counts, amounts) }

  if terms.find_where(term => term.weight.sign() < 0) is some(index) {
    fail :negative_weight(index)
  }

  total_weight = sum_numbers(terms.map(term => term.weight))
  proof fraction.equal_reciprocals(total_weight.value(), sum_of(weights))
  factor = total_weight.reciprocal() else fail :no_weight
  sum = weighted_total(terms)
  average = sum.times(factor)
  proof weighted_total_scales(sum.bounds, average.bounds, terms, factor.value(), share)
  prove every x: Fraction {
    if sum.bounds.holds(x) { average.bounds.holds(x.times(share)) }
  } by {
    fraction.equal_products(x.times(factor.value()), x, factor.value(), x, share)
    bounds.holds_equals(average.bounds, x.times(factor.value()), x.times(share))
  }

  average
}

// What a total is made of: an amount, or one that has to be scaled by its weight first. Scaling a
// batch at a time saves a copy of the whole list.
trait Term {
  spec comes_to(self, summand: Amount) -> Bool

  total_of_batch(terms: [Self]) -> Amount
    claim is_total_of_terms(result, terms)
}

amount.Amount is Term {
  spec fn comes_to(self, summand: Amount) -> Bool { identical(self, summand) }

  fn total_of_batch(terms: [Amount]) -> Amount { batch_total(terms) }
}

Weighted is Term {
  spec fn comes_to(self, summand: Amount) -> Bool { is_scaled(summand, self) }

  fn total_of_batch(terms: [Weighted]) -> Amount {
    batch_total(terms.map(term => term.amount.times(term.weight)))
  }
}

// A batch is read once for each of its lists, and its numbers are copied. So taking a long list as
// one batch is slower, and needs more memory.
const batch_size = 2_000

fn total_by_halves<T: Term>(terms: [T]) -> Amount {
  claim is_total_of_terms(result, terms)
  decreases terms.size

  if terms.size <= batch_size { return T.total_of_batch(terms) }

  middle = terms.size / 2
  first = total_by_halves(terms[..middle])
  second = total_by_halves(terms[middle..])
  sum = first.plus(second)
  proof term_totals_add(first, second, sum, terms, middle)
  sum
}

fn batch_total(amounts: [Amount]) -> Amount {
  claim is_total(result, amounts)

  low = total_edge(amounts.map(each => each.bounds.low))
  high = total_edge(amounts.map(each => each.bounds.high))
  range = Bounds.between(low, high) else panic("each amount's ends leave room")
  proof ends_span_totals(range, amounts)

  portions = amounts.map(each => each.measured)
  prove values_of(portions) == measured_portions(amounts)
  measured = sum_numbers(portions)
  Amount.from_parts(range, measured, total_counts(amounts), convention => {
    sum_numbers(try substituted_each(amounts, convention))
  })
}

// Adds up one side's ends.
fn total_edge(ends: [Edge?]) -> Edge? {
  claim is_same_end(fraction_end(result), end_of_total(ends)) by { total_end_at_once(ends) }

  terms = try gather(ends)
  Edge { at: sum_numbers(terms.numbers), is_closed: terms.are_closed }
}

// The claims above are written in terms of these definitions, which are never compiled.

pub spec fn is_possible_total(z: Fraction, amounts: [Amount]) -> Bool {
  any xs: List<Fraction> { are_possible(xs, amounts) and sum_of(xs).equals(z) }
}

pub spec fn is_total(found: Amount, amounts: [Amount]) -> Bool {
  spans_totals(found.bounds, amounts)
    and found.measured.value().equals(sum_of(measured_portions(amounts)))
    and counts_all(found.counts, amounts)
}

// Whether each term comes to the summand in its place.
spec fn come_to<T: Term>(terms: [T], summands: [Amount]) -> Bool {
  summands.size == terms.size and every i in 0..terms.size { terms[i].comes_to(summands[i]) }
}

spec fn is_total_of_terms<T: Term>(found: Amount, terms: [T]) -> Bool {
  any summands: List<Amount> { come_to(terms, summands) and is_total(found, summands) }
}

// Whether the bounds hold every possible total, and nothing else.
spec fn spans_totals(within: Bounds, amounts: [Amount]) -> Bool {
  (every xs: List<Fraction> {
    if are_possible(xs, amounts) { within.holds(sum_of(xs)) }
  })
    and (every z: Fraction {
      if within.holds(z) { is_possible_total(z, amounts) }
    })
}

pub spec fn is_weighted_total(found: Amount, terms: [Weighted]) -> Bool {
  amounts = amounts_of(terms)
  (every xs: List<Fraction> {
    if are_possible(xs, amounts) { found.bounds.holds(weighted_sum_of(xs, terms)) }
  })
    and (every z: Fraction {
      if found.bounds.holds(z) { is_possible_weighted_total(z, terms) }
    })
    and found.measured.value().equals(weighted_sum_of(measured_portions(amounts), terms))
    and counts_all(found.counts, amounts)
}

pub spec fn is_possible_weighted_total(z: Fraction, terms: [Weighted]) -> Bool {
  any xs: List<Fraction> {
    are_possible(xs, amounts_of(terms)) and weighted_sum_of(xs, terms).equals(z)
  }
}

pub spec fn sum_of(xs: [Fraction]) -> Fraction {
  last = xs.last() else return whole(0)
  sum_of(xs[..xs.size - 1]).plus(last)
}

pub spec fn weighted_sum_of(xs: [Fraction], terms: [Weighted]) -> Fraction {
  require xs.size <= terms.size

  last = xs.last() else return whole(0)
  weighted_sum_of(xs[..xs.size - 1], terms).plus(last.times(terms[xs.size - 1].weight.value()))
}

pub spec fn amounts_of(terms: [Weighted]) -> [Amount] { terms.map(term => term.amount) }

pub spec fn measured_portions(amounts: [Amount]) -> [Fraction] {
  amounts.map(amount => amount.measured.value())
}
