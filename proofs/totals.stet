// Why every value within a total's bounds is the total of some possible true values.

part of readings

proof fn total_starts(zero: Bounds, nothing: [Amount]) {
  require nothing.is_empty(), every z: Fraction { zero.holds(z) == z.equals(whole(0)) }
  claim every z: Fraction {
    if zero.holds(z) { is_possible_total(z, nothing) }
  } by {
    xs: List<Fraction> = []
    prove are_possible(xs, nothing) and sum_of(xs) == whole(0)
  }
}

proof fn total_grows(earlier: Bounds, later: Bounds, amounts: [Amount], index: Int) {
  require 0 <= index < amounts.size <= Size.max_items()
  require every x: Fraction {
    if earlier.holds(x) { is_possible_total(x, amounts[..index]) }
  }

  require every z: Fraction {
    if later.holds(z) { bounds.is_possible_sum(z, earlier, amounts[index].bounds) }
  }

  claim every z: Fraction {
    if later.holds(z) { is_possible_total(z, amounts[..index + 1]) }
  } by {
    prove every xs: List<Fraction> {
      every x: Fraction {
        every y: Fraction {
          if are_possible(xs, amounts[..index])
              and sum_of(xs).equals(x)
              and amounts[index].bounds.holds(y)
              and x.plus(y).equals(z) {
            is_possible_total(z, amounts[..index + 1])
          }
        }
      }
    } by {
      if are_possible(xs, amounts[..index])
          and sum_of(xs).equals(x)
          and amounts[index].bounds.holds(y)
          and x.plus(y).equals(z) {
        fraction.equal_sums(z, x, y, sum_of(xs), y)
        prove are_possible(xs + [y], amounts[..index + 1]) and sum_of(xs + [y]).equals(z)
      }
    }
  }
}

proof fn total_scales(sum: Bounds, scaled: Bounds, amounts: [Amount], share: Fraction) {
  require every x: Fraction {
    if sum.holds(x) { is_possible_total(x, amounts) }
  }

  require every z: Fraction {
    if scaled.holds(z) { bounds.is_possible_product(z, sum, share) }
  }

  claim every z: Fraction {
    if scaled.holds(z) {
      any xs: List<Fraction> {
        are_possible(xs, amounts) and sum_of(xs).times(share).equals(z)
      }
    }
  } by {
    same_products(z, share, share)
  }
}

proof fn same_products(z: Fraction, factor: Fraction, share: Fraction) {
  require factor.equals(share)
  claim every x: Fraction {
    every same: Fraction {
      if same.equals(x) and x.times(factor).equals(z) { same.times(share).equals(z) }
    }
  }
}

// Whether z could be the weighted total of the first few terms.
spec fn is_possible_so_far(z: Fraction, terms: [Weighted], count: Int) -> Bool {
  require 0 <= count <= terms.size

  any xs: List<Fraction> {
    are_possible(xs, amounts_of(terms)[..count]) and weighted_sum_of(xs, terms).equals(z)
  }
}

proof fn weighted_total_starts(zero: Bounds, terms: [Weighted]) {
  require every z: Fraction { zero.holds(z) == z.equals(whole(0)) }
  claim every z: Fraction {
    if zero.holds(z) { is_possible_so_far(z, terms, 0) }
  } by {
    xs: List<Fraction> = []
    prove are_possible(xs, amounts_of(terms)[..0]) and weighted_sum_of(xs, terms) == whole(0)
  }
}

proof fn weighted_total_grows(
  earlier: Bounds,
  scaled: Bounds,
  later: Bounds,
  terms: [Weighted],
  index: Int,
) {
  require 0 <= index < terms.size <= Size.max_items()

  spec amounts = amounts_of(terms)
  spec own = terms[index].amount.bounds
  spec weight = terms[index].weight.value()

  require every x: Fraction {
    if earlier.holds(x) { is_possible_so_far(x, terms, index) }
  }

  require every y: Fraction {
    if scaled.holds(y) { bounds.is_possible_product(y, own, weight) }
  }

  require every z: Fraction {
    if later.holds(z) { bounds.is_possible_sum(z, earlier, scaled) }
  }

  claim every z: Fraction {
    if later.holds(z) { is_possible_so_far(z, terms, index + 1) }
  } by {
    prove every xs: List<Fraction> {
      every x: Fraction {
        every y: Fraction {
          every last: Fraction {
            if are_possible(xs, amounts[..index])
                and weighted_sum_of(xs, terms).equals(x)
                and own.holds(last)
                and last.times(weight).equals(y)
                and x.plus(y).equals(z) {
              is_possible_so_far(z, terms, index + 1)
            }
          }
        }
      }
    } by {
      if are_possible(xs, amounts[..index])
          and weighted_sum_of(xs, terms).equals(x)
          and own.holds(last)
          and last.times(weight).equals(y)
          and x.plus(y).equals(z) {
        fraction.equal_sums(z, x, y, weighted_sum_of(xs, terms), last.times(weight))
        prove are_possible(xs + [last], amounts[..index + 1])
          and weighted_sum_of(xs + [last], terms).equals(z)
      }
    }
  }
}

proof fn weighted_total_scales(
  sum: Bounds,
  scaled: Bounds,
  terms: [Weighted],
  factor: Fraction,
  share: Fraction,
) {
  require factor.equals(share)
  require every x: Fraction {
    if sum.holds(x) { is_possible_weighted_total(x, terms) }
  }

  require every z: Fraction {
    if scaled.holds(z) { bounds.is_possible_product(z, sum, factor) }
  }

  claim every z: Fraction {
    if scaled.holds(z) {
      any xs: List<Fraction> {
        are_possible(xs, amounts_of(terms)) and weighted_sum_of(xs, terms).times(share).equals(z)
      }
    }
  } by {
    same_products(z, factor, share)
  }
}
