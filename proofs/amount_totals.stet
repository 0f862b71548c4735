// Why the totals of two halves add up to the total of the whole, and why every value within a
// total's bounds is the total of some possible true values.

part of readings

proof fn portions_split(amounts: [Amount], middle: Int) {
  require 0 <= middle <= amounts.size <= Size.max_items()
  claim measured_portions(amounts[..middle]) == measured_portions(amounts)[..middle]
  claim measured_portions(amounts[middle..]) == measured_portions(amounts)[middle..]
}

proof fn portions_add(
  first: Fraction,
  second: Fraction,
  sum: Fraction,
  amounts: [Amount],
  middle: Int,
) {
  require 0 <= middle <= amounts.size <= Size.max_items(), sum.equals(first.plus(second))
  require first.equals(sum_of(measured_portions(amounts[..middle])))
  require second.equals(sum_of(measured_portions(amounts[middle..])))
  claim sum.equals(sum_of(measured_portions(amounts)))

  portions_split(amounts, middle)
  sums_add(first, second, sum, measured_portions(amounts), middle)
}

proof fn counts_add(first: Counts, second: Counts, sum: Counts, amounts: [Amount], middle: Int) {
  require 0 <= middle <= amounts.size <= Size.max_items(), sum.is_sum(first, second)
  require counts_all(first, amounts[..middle]), counts_all(second, amounts[middle..])
  claim counts_all(sum, amounts)
}

proof fn totals_are_held(
  first: Bounds,
  second: Bounds,
  sum: Bounds,
  amounts: [Amount],
  middle: Int,
) {
  require 0 <= middle <= amounts.size <= Size.max_items()
  require every xs: List<Fraction> {
    if are_possible(xs, amounts[..middle]) { first.holds(sum_of(xs)) }
  }

  require every ys: List<Fraction> {
    if are_possible(ys, amounts[middle..]) { second.holds(sum_of(ys)) }
  }

  require every x: Fraction {
    every y: Fraction {
      if first.holds(x) and second.holds(y) { sum.holds(x.plus(y)) }
    }
  }

  claim every xs: List<Fraction> {
    if are_possible(xs, amounts) { sum.holds(sum_of(xs)) }
  } by {
    if are_possible(xs, amounts) {
      prove are_possible(xs[..middle], amounts[..middle])
      prove are_possible(xs[middle..], amounts[middle..])
      sum_splits(xs, middle)
    }
  }
}

proof fn totals_are_reached(
  first: Bounds,
  second: Bounds,
  sum: Bounds,
  amounts: [Amount],
  middle: Int,
) {
  require 0 <= middle <= amounts.size <= Size.max_items()
  require every x: Fraction {
    if first.holds(x) { is_possible_total(x, amounts[..middle]) }
  }

  require every y: Fraction {
    if second.holds(y) { is_possible_total(y, amounts[middle..]) }
  }

  require every z: Fraction {
    if sum.holds(z) { bounds.is_possible_sum(z, first, second) }
  }

  claim every z: Fraction {
    if sum.holds(z) { is_possible_total(z, amounts) }
  } by {
    prove every x: Fraction {
      every y: Fraction {
        if first.holds(x) and second.holds(y) and x.plus(y).equals(z) {
          is_possible_total(z, amounts)
        }
      }
    } by {
      if first.holds(x) and second.holds(y) and x.plus(y).equals(z) {
        totals_join(x, y, z, amounts, middle)
      }
    }
  }
}

proof fn totals_join(x: Fraction, y: Fraction, z: Fraction, amounts: [Amount], middle: Int) {
  require 0 <= middle <= amounts.size <= Size.max_items(), x.plus(y).equals(z)
  require is_possible_total(x, amounts[..middle]), is_possible_total(y, amounts[middle..])
  claim is_possible_total(z, amounts)

  prove every xs: List<Fraction> {
    every ys: List<Fraction> {
      if are_possible(xs, amounts[..middle])
          and sum_of(xs).equals(x)
          and are_possible(ys, amounts[middle..])
          and sum_of(ys).equals(y) {
        is_possible_total(z, amounts)
      }
    }
  } by {
    if are_possible(xs, amounts[..middle])
        and sum_of(xs).equals(x)
        and are_possible(ys, amounts[middle..])
        and sum_of(ys).equals(y) {
      // True values for each half are together true values for the whole.
      both = xs + ys
      sum_splits(both, middle)
      fraction.equal_sums(z, x, y, sum_of(xs), sum_of(ys))
      prove are_possible(both, amounts) and sum_of(both).equals(z)
    }
  }
}

proof fn total_scales(sum: Bounds, scaled: Bounds, amounts: [Amount], share: Fraction) {
  require every x: Fraction {
    if sum.holds(x) { is_possible_total(x, amounts) }
  }

  require every z: Fraction {
    if scaled.holds(z) { bounds.is_possible_product(z, sum, share) }
  }

  claim every z: Fraction {
    if scaled.holds(z) {
      any xs: List<Fraction> {
        are_possible(xs, amounts) and sum_of(xs).times(share).equals(z)
      }
    }
  } by {
    same_products(z, share, share)
  }
}

proof fn same_products(z: Fraction, factor: Fraction, share: Fraction) {
  require factor.equals(share)
  claim every x: Fraction {
    every same: Fraction {
      if same.equals(x) and x.times(factor).equals(z) { same.times(share).equals(z) }
    }
  }
}

proof fn amounts_split(terms: [Weighted], middle: Int) {
  require 0 <= middle <= terms.size <= Size.max_items()
  claim amounts_of(terms[..middle]) == amounts_of(terms)[..middle]
  claim amounts_of(terms[middle..]) == amounts_of(terms)[middle..]
}

proof fn later_terms_are_ignored(xs: [Fraction], terms: [Weighted], middle: Int) {
  require xs.size <= middle <= terms.size
  claim weighted_sum_of(xs, terms) == weighted_sum_of(xs, terms[..middle])
  decreases xs.size

  if not xs.is_empty() { later_terms_are_ignored(xs[..xs.size - 1], terms, middle) }
}

proof fn weighted_sum_splits(xs: [Fraction], terms: [Weighted], middle: Int) {
  require 0 <= middle <= xs.size <= terms.size

  spec first = weighted_sum_of(xs[..middle], terms[..middle])

  claim weighted_sum_of(xs, terms) == first.plus(weighted_sum_of(xs[middle..], terms[middle..]))

  decreases xs.size

  if middle == xs.size {
    later_terms_are_ignored(xs, terms, middle)
    fraction.zero_adds_nothing(first)
  } else {
    rest = xs[..xs.size - 1]
    weighted_sum_splits(rest, terms, middle)
    last = xs[xs.size - 1].times(terms[xs.size - 1].weight.value())
    fraction.sums_regroup(first, weighted_sum_of(rest[middle..], terms[middle..]), last)
  }
}

proof fn weighted_portions_add(
  first: Fraction,
  second: Fraction,
  sum: Fraction,
  terms: [Weighted],
  middle: Int,
) {
  require 0 <= middle <= terms.size <= Size.max_items(), sum.equals(first.plus(second))

  spec front = weighted_sum_of(measured_portions(amounts_of(terms[..middle])), terms[..middle])
  spec back = weighted_sum_of(measured_portions(amounts_of(terms[middle..])), terms[middle..])

  require first.equals(front), second.equals(back)

  claim sum.equals(weighted_sum_of(measured_portions(amounts_of(terms)), terms))

  amounts_split(terms, middle)
  portions_split(amounts_of(terms), middle)
  weighted_sum_splits(measured_portions(amounts_of(terms)), terms, middle)
  fraction.equal_sums(sum, first, second, front, back)
}

proof fn weighted_totals_are_held(
  first: Bounds,
  second: Bounds,
  sum: Bounds,
  terms: [Weighted],
  middle: Int,
) {
  require 0 <= middle <= terms.size <= Size.max_items()
  require every xs: List<Fraction> {
    if are_possible(xs, amounts_of(terms[..middle])) {
      first.holds(weighted_sum_of(xs, terms[..middle]))
    }
  }

  require every ys: List<Fraction> {
    if are_possible(ys, amounts_of(terms[middle..])) {
      second.holds(weighted_sum_of(ys, terms[middle..]))
    }
  }

  require every x: Fraction {
    every y: Fraction {
      if first.holds(x) and second.holds(y) { sum.holds(x.plus(y)) }
    }
  }

  claim every xs: List<Fraction> {
    if are_possible(xs, amounts_of(terms)) { sum.holds(weighted_sum_of(xs, terms)) }
  } by {
    if are_possible(xs, amounts_of(terms)) {
      // Each half of the true values is possible for its own half of the terms.
      prove are_possible(xs[..middle], amounts_of(terms[..middle]))
      prove are_possible(xs[middle..], amounts_of(terms[middle..]))
      weighted_sum_splits(xs, terms, middle)
    }
  }
}

proof fn weighted_totals_are_reached(
  first: Bounds,
  second: Bounds,
  sum: Bounds,
  terms: [Weighted],
  middle: Int,
) {
  require 0 <= middle <= terms.size <= Size.max_items()
  require every x: Fraction {
    if first.holds(x) { is_possible_weighted_total(x, terms[..middle]) }
  }

  require every y: Fraction {
    if second.holds(y) { is_possible_weighted_total(y, terms[middle..]) }
  }

  require every z: Fraction {
    if sum.holds(z) { bounds.is_possible_sum(z, first, second) }
  }

  claim every z: Fraction {
    if sum.holds(z) { is_possible_weighted_total(z, terms) }
  } by {
    prove every x: Fraction {
      every y: Fraction {
        if first.holds(x) and second.holds(y) and x.plus(y).equals(z) {
          is_possible_weighted_total(z, terms)
        }
      }
    } by {
      if first.holds(x) and second.holds(y) and x.plus(y).equals(z) {
        weighted_totals_join(x, y, z, terms, middle)
      }
    }
  }
}

proof fn weighted_totals_join(
  x: Fraction,
  y: Fraction,
  z: Fraction,
  terms: [Weighted],
  middle: Int,
) {
  require 0 <= middle <= terms.size <= Size.max_items(), x.plus(y).equals(z)
  require is_possible_weighted_total(x, terms[..middle]),
    is_possible_weighted_total(y, terms[middle..])
  claim is_possible_weighted_total(z, terms)

  prove every xs: List<Fraction> {
    every ys: List<Fraction> {
      if are_possible(xs, amounts_of(terms[..middle]))
          and weighted_sum_of(xs, terms[..middle]).equals(x)
          and are_possible(ys, amounts_of(terms[middle..]))
          and weighted_sum_of(ys, terms[middle..]).equals(y) {
        is_possible_weighted_total(z, terms)
      }
    }
  } by {
    if are_possible(xs, amounts_of(terms[..middle]))
        and weighted_sum_of(xs, terms[..middle]).equals(x)
        and are_possible(ys, amounts_of(terms[middle..]))
        and weighted_sum_of(ys, terms[middle..]).equals(y) {
      both = xs + ys
      prove both[..middle] == xs and both[middle..] == ys
      weighted_sum_splits(both, terms, middle)
      fraction.equal_sums(
        z,
        x,
        y,
        weighted_sum_of(xs, terms[..middle]),
        weighted_sum_of(ys, terms[middle..]),
      )
      prove are_possible(both, amounts_of(terms)) and weighted_sum_of(both, terms).equals(z)
    }
  }
}

proof fn weighted_total_scales(
  sum: Bounds,
  scaled: Bounds,
  terms: [Weighted],
  factor: Fraction,
  share: Fraction,
) {
  require factor.equals(share)
  require every x: Fraction {
    if sum.holds(x) { is_possible_weighted_total(x, terms) }
  }

  require every z: Fraction {
    if scaled.holds(z) { bounds.is_possible_product(z, sum, factor) }
  }

  claim every z: Fraction {
    if scaled.holds(z) {
      any xs: List<Fraction> {
        are_possible(xs, amounts_of(terms)) and weighted_sum_of(xs, terms).times(share).equals(z)
      }
    }
  } by {
    same_products(z, factor, share)
  }
}
