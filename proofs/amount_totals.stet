// Why the totals of a list's two halves add up to the total of the whole.

part of readings

proof fn portions_split(amounts: [Amount], middle: Int) {
  require 0 <= middle <= amounts.size <= Size.max_items()
  claim measured_portions(amounts[..middle]) == measured_portions(amounts)[..middle]
  claim measured_portions(amounts[middle..]) == measured_portions(amounts)[middle..]
}

proof fn portions_add(
  first: Fraction,
  second: Fraction,
  sum: Fraction,
  amounts: [Amount],
  middle: Int,
) {
  require 0 <= middle <= amounts.size <= Size.max_items(), sum.equals(first.plus(second))
  require first.equals(sum_of(measured_portions(amounts[..middle])))
  require second.equals(sum_of(measured_portions(amounts[middle..])))
  claim sum.equals(sum_of(measured_portions(amounts)))

  portions_split(amounts, middle)
  sums_add(first, second, sum, measured_portions(amounts), middle)
}

proof fn totals_are_held(
  first: Bounds,
  second: Bounds,
  sum: Bounds,
  amounts: [Amount],
  middle: Int,
) {
  require 0 <= middle <= amounts.size <= Size.max_items()
  require every xs: List<Fraction> {
    if are_possible(xs, amounts[..middle]) { first.holds(sum_of(xs)) }
  }

  require every ys: List<Fraction> {
    if are_possible(ys, amounts[middle..]) { second.holds(sum_of(ys)) }
  }

  require every x: Fraction {
    every y: Fraction {
      if first.holds(x) and second.holds(y) { sum.holds(x.plus(y)) }
    }
  }

  claim every xs: List<Fraction> {
    if are_possible(xs, amounts) { sum.holds(sum_of(xs)) }
  } by {
    if are_possible(xs, amounts) {
      prove are_possible(xs[..middle], amounts[..middle])
      prove are_possible(xs[middle..], amounts[middle..])
      sum_splits(xs, middle)
    }
  }
}

proof fn totals_are_reached(
  first: Bounds,
  second: Bounds,
  sum: Bounds,
  amounts: [Amount],
  middle: Int,
) {
  require 0 <= middle <= amounts.size <= Size.max_items()
  require every x: Fraction {
    if first.holds(x) { is_possible_total(x, amounts[..middle]) }
  }

  require every y: Fraction {
    if second.holds(y) { is_possible_total(y, amounts[middle..]) }
  }

  require every z: Fraction {
    if sum.holds(z) { bounds.is_possible_sum(z, first, second) }
  }

  claim every z: Fraction {
    if sum.holds(z) { is_possible_total(z, amounts) }
  } by {
    prove every x: Fraction {
      every y: Fraction {
        if first.holds(x) and second.holds(y) and x.plus(y).equals(z) {
          is_possible_total(z, amounts)
        }
      }
    } by {
      if first.holds(x) and second.holds(y) and x.plus(y).equals(z) {
        totals_join(x, y, z, amounts, middle)
      }
    }
  }
}

proof fn totals_join(x: Fraction, y: Fraction, z: Fraction, amounts: [Amount], middle: Int) {
  require 0 <= middle <= amounts.size <= Size.max_items(), x.plus(y).equals(z)
  require is_possible_total(x, amounts[..middle]), is_possible_total(y, amounts[middle..])
  claim is_possible_total(z, amounts)

  prove every xs: List<Fraction> {
    every ys: List<Fraction> {
      if are_possible(xs, amounts[..middle])
          and sum_of(xs).equals(x)
          and are_possible(ys, amounts[middle..])
          and sum_of(ys).equals(y) {
        is_possible_total(z, amounts)
      }
    }
  } by {
    if are_possible(xs, amounts[..middle])
        and sum_of(xs).equals(x)
        and are_possible(ys, amounts[middle..])
        and sum_of(ys).equals(y) {
      // True values for each half are together true values for the whole.
      both = xs + ys
      sum_splits(both, middle)
      fraction.equal_sums(z, x, y, sum_of(xs), sum_of(ys))
      prove are_possible(both, amounts) and sum_of(both).equals(z)
    }
  }
}

// What Amount.plus claims of its result.
spec fn is_sum(sum: Amount, first: Amount, second: Amount) -> Bool {
  (every x: Fraction {
    every y: Fraction {
      if first.bounds.holds(x) and second.bounds.holds(y) { sum.bounds.holds(x.plus(y)) }
    }
  })
    and (every z: Fraction {
      if sum.bounds.holds(z) { bounds.is_possible_sum(z, first.bounds, second.bounds) }
    })
    and sum.measured.value().equals(first.measured.value().plus(second.measured.value()))
    and sum.counts.is_sum(first.counts, second.counts)
}

proof fn totals_add(first: Amount, second: Amount, sum: Amount, amounts: [Amount], middle: Int) {
  require 0 <= middle <= amounts.size <= Size.max_items(), is_sum(sum, first, second)
  require is_total(first, amounts[..middle]), is_total(second, amounts[middle..])
  claim is_total(sum, amounts)

  totals_are_held(first.bounds, second.bounds, sum.bounds, amounts, middle)
  totals_are_reached(first.bounds, second.bounds, sum.bounds, amounts, middle)
  portions_add(
    first.measured.value(),
    second.measured.value(),
    sum.measured.value(),
    amounts,
    middle,
  )
}

proof fn term_totals_add<T: Term>(
  first: Amount,
  second: Amount,
  sum: Amount,
  terms: [T],
  middle: Int,
) {
  require 0 <= middle <= terms.size <= Size.max_items(), is_sum(sum, first, second)
  require is_total_of_terms(first, terms[..middle]), is_total_of_terms(second, terms[middle..])
  claim is_total_of_terms(sum, terms)

  prove every front: List<Amount> {
    every back: List<Amount> {
      if come_to(terms[..middle], front)
          and is_total(first, front)
          and come_to(terms[middle..], back)
          and is_total(second, back) {
        is_total_of_terms(sum, terms)
      }
    }
  } by {
    if come_to(terms[..middle], front)
        and is_total(first, front)
        and come_to(terms[middle..], back)
        and is_total(second, back) {
      // The summands of the two halves are together those of the whole.
      both = front + back
      totals_add(first, second, sum, both, middle)
      prove come_to(terms, both) and is_total(sum, both)
    }
  }
}

// A mean is a total times a share, and it makes no difference how either of those is written.
proof fn same_products(z: Fraction, factor: Fraction, share: Fraction) {
  require factor.equals(share)
  claim every x: Fraction {
    every same: Fraction {
      if same.equals(x) and x.times(factor).equals(z) { same.times(share).equals(z) }
    }
  }
}

proof fn total_scales(sum: Bounds, scaled: Bounds, amounts: [Amount], share: Fraction) {
  require every x: Fraction {
    if sum.holds(x) { is_possible_total(x, amounts) }
  }

  require every z: Fraction {
    if scaled.holds(z) { bounds.is_possible_product(z, sum, share) }
  }

  claim every z: Fraction {
    if scaled.holds(z) {
      any xs: List<Fraction> {
        are_possible(xs, amounts) and sum_of(xs).times(share).equals(z)
      }
    }
  } by {
    same_products(z, share, share)
  }
}
