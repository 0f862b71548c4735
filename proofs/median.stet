// Why a median's bounds hold every possible median, and are no wider than they have to be.

part of readings

proof fn median_is_held(
  amounts: [Amount],
  lower: Bounds,
  upper: Bounds,
  sum: Bounds,
  average: Bounds,
) {
  require every xs: List<Fraction> {
    every x: Fraction {
      if are_possible(xs, amounts) and ranks.has_rank(x, xs, (xs.size - 1) / 2) { lower.holds(x) }
    }
  }

  require every xs: List<Fraction> {
    every x: Fraction {
      if are_possible(xs, amounts) and ranks.has_rank(x, xs, xs.size / 2) { upper.holds(x) }
    }
  }

  require every a: Fraction {
    every b: Fraction {
      if lower.holds(a) and upper.holds(b) { sum.holds(a.plus(b)) }
    }
  }

  require every s: Fraction {
    if sum.holds(s) { average.holds(s.over(whole(2))) }
  }

  claim every xs: List<Fraction> {
    every a: Fraction {
      every b: Fraction {
        if are_possible(xs, amounts) and are_middle(a, b, xs) {
          average.holds(a.plus(b).over(whole(2)))
        }
      }
    }
  }
}

proof fn median_is_reached(
  amounts: [Amount],
  lower: Bounds,
  upper: Bounds,
  sum: Bounds,
  average: Bounds,
) {
  spec all = amounts.map(each => each.bounds)
  spec half = whole(2).reciprocal()

  require every side: bounds.Side {
    every a: Fraction {
      every b: Fraction {
        if lower.holds(a) and upper.holds(b) {
          ranks.ranks_reach(side, a, b, all, (all.size - 1) / 2, all.size / 2)
        }
      }
    }
  }

  require every s: Fraction {
    if sum.holds(s) { bounds.is_possible_sum(s, lower, upper) }
  }

  require every z: Fraction {
    if average.holds(z) { bounds.is_possible_product(z, sum, half) }
  }

  claim every z: Fraction {
    if average.holds(z) { lies_among_medians(z, amounts) }
  } by {
    prove every s: Fraction {
      every a: Fraction {
        every b: Fraction {
          if lower.holds(a) and upper.holds(b) and a.plus(b).equals(s) and s.times(half).equals(z) {
            lies_among_medians(z, amounts)
          }
        }
      }
    } by {
      if lower.holds(a) and upper.holds(b) and a.plus(b).equals(s) and s.times(half).equals(z) {
        fraction.equal_products(z, s, half, a.plus(b), half)
        average_reaches(:low, z, a, b, amounts)
        average_reaches(:high, z, a, b, amounts)
      }
    }
  }
}

proof fn average_reaches(
  side: bounds.Side,
  z: Fraction,
  a: Fraction,
  b: Fraction,
  amounts: [Amount],
) {
  spec all = amounts.map(each => each.bounds)

  require ranks.ranks_reach(side, a, b, all, (all.size - 1) / 2, all.size / 2),
    z.equals(a.plus(b).over(whole(2)))

  claim median_reaches(side, z, amounts)

  prove every xs: List<Fraction> {
    every x: Fraction {
      every y: Fraction {
        if ranks.hold_each(all, xs)
            and are_middle(x, y, xs)
            and bounds.outward(side, x, a) >= 0
            and bounds.outward(side, y, b) >= 0 {
          median_reaches(side, z, amounts)
        }
      }
    }
  } by {
    fraction.sums_keep_order(x, y, a, b)
    fraction.products_follow_sign(x.plus(y), a.plus(b), whole(2).reciprocal())
    fraction.compare_alike(x.plus(y).over(whole(2)), z, a.plus(b).over(whole(2)))
  }
}
