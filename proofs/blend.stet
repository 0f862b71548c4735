// Why a blend's bounds hold every possible blend, and are no wider than they have to be.

part of readings

proof fn blend_is_held(
  amounts: [Amount],
  at: Ranks,
  share: Fraction,
  rest: Fraction,
  lower: Bounds,
  upper: Bounds,
  lower_part: Bounds,
  upper_part: Bounds,
  sum: Bounds,
) {
  require rest.equals(whole(1).minus(share))
  require every xs: List<Fraction> {
    every x: Fraction {
      if are_possible(xs, amounts) and ranks.has_rank(x, xs, at.lower) { lower.holds(x) }
    }
  }

  require every xs: List<Fraction> {
    every x: Fraction {
      if are_possible(xs, amounts) and ranks.has_rank(x, xs, at.upper) { upper.holds(x) }
    }
  }

  require every a: Fraction {
    if lower.holds(a) { lower_part.holds(a.times(rest)) }
  }

  require every b: Fraction {
    if upper.holds(b) { upper_part.holds(b.times(share)) }
  }

  require every x: Fraction {
    every y: Fraction {
      if lower_part.holds(x) and upper_part.holds(y) { sum.holds(x.plus(y)) }
    }
  }

  claim holds_blends(sum, amounts, at.lower, at.upper, share)

  prove every a: Fraction {
    if lower.holds(a) { lower_part.holds(a.times(whole(1).minus(share))) }
  } by {
    bounds.holds_equals(lower_part, a.times(rest), a.times(whole(1).minus(share)))
  }
}

proof fn blend_is_reached(
  amounts: [Amount],
  at: Ranks,
  share: Fraction,
  rest: Fraction,
  lower: Bounds,
  upper: Bounds,
  lower_part: Bounds,
  upper_part: Bounds,
  sum: Bounds,
) {
  spec all = amounts.map(each => each.bounds)

  require is_share(share), rest.equals(whole(1).minus(share))
  require every side: bounds.Side {
    every a: Fraction {
      every b: Fraction {
        if lower.holds(a) and upper.holds(b) {
          ranks.ranks_reach(side, a, b, all, at.lower, at.upper)
        }
      }
    }
  }

  require every x: Fraction {
    if lower_part.holds(x) { bounds.is_possible_product(x, lower, rest) }
  }

  require every y: Fraction {
    if upper_part.holds(y) { bounds.is_possible_product(y, upper, share) }
  }

  require every z: Fraction {
    if sum.holds(z) { bounds.is_possible_sum(z, lower_part, upper_part) }
  }

  claim is_among_blends(sum, amounts, at.lower, at.upper, share)

  prove every side: bounds.Side {
    every z: Fraction {
      if sum.holds(z) { blend_reaches(side, z, amounts, at.lower, at.upper, share) }
    }
  } by {
    prove every x: Fraction {
      every y: Fraction {
        if lower_part.holds(x) and upper_part.holds(y) and x.plus(y).equals(z) {
          blend_reaches(side, z, amounts, at.lower, at.upper, share)
        }
      }
    } by {
      prove every a: Fraction {
        every b: Fraction {
          if lower.holds(a)
              and upper.holds(b)
              and a.times(rest).equals(x)
              and b.times(share).equals(y) {
            blend_reaches(side, z, amounts, at.lower, at.upper, share)
          }
        }
      } by {
        if lower.holds(a)
            and upper.holds(b)
            and a.times(rest).equals(x)
            and b.times(share).equals(y)
            and x.plus(y).equals(z) {
          fraction.equal_products(x, a, rest, a, whole(1).minus(share))
          fraction.equal_sums(z, x, y, a.times(whole(1).minus(share)), b.times(share))
          ranks_carry_blend(side, z, a, b, amounts, at, share)
        }
      }
    }
  }
}

// True values that take both ranks further out take their blend further out too.
proof fn ranks_carry_blend(
  side: bounds.Side,
  z: Fraction,
  a: Fraction,
  b: Fraction,
  amounts: [Amount],
  at: Ranks,
  share: Fraction,
) {
  spec all = amounts.map(each => each.bounds)

  require is_share(share), z.equals(blended(a, b, share))
  require ranks.ranks_reach(side, a, b, all, at.lower, at.upper)

  claim blend_reaches(side, z, amounts, at.lower, at.upper, share)

  prove every xs: List<Fraction> {
    every x: Fraction {
      every y: Fraction {
        if ranks.hold_each(all, xs)
            and ranks.has_rank(x, xs, at.lower)
            and ranks.has_rank(y, xs, at.upper)
            and bounds.outward(side, x, a) >= 0
            and bounds.outward(side, y, b) >= 0 {
          blend_reaches(side, z, amounts, at.lower, at.upper, share)
        }
      }
    }
  } by {
    blends_keep_order(x, y, a, b, share)
  }
}

proof fn blends_keep_order(x: Fraction, y: Fraction, a: Fraction, b: Fraction, share: Fraction) {
  require is_share(share)
  claim if order(x, a) <= 0 and order(y, b) <= 0 {
    order(blended(x, y, share), blended(a, b, share)) <= 0
  }

  claim if order(x, a) >= 0 and order(y, b) >= 0 {
    order(blended(x, y, share), blended(a, b, share)) >= 0
  }

  rest = whole(1).minus(share)
  fraction.products_follow_sign(x, a, rest)
  fraction.products_follow_sign(y, b, share)
  fraction.sums_keep_order(x.times(rest), y.times(share), a.times(rest), b.times(share))
}

proof fn halves_make_median(amounts: [Amount], found: Bounds) {
  spec half = whole(2).reciprocal()

  require holds_blends(found, amounts, (amounts.size - 1) / 2, amounts.size / 2, half)
  require is_among_blends(found, amounts, (amounts.size - 1) / 2, amounts.size / 2, half)

  claim every xs: List<Fraction> {
    every a: Fraction {
      every b: Fraction {
        if are_possible(xs, amounts) and are_middle(a, b, xs) {
          found.holds(a.plus(b).over(whole(2)))
        }
      }
    }
  } by {
    halves_add(a, b)
    if are_possible(xs, amounts) and are_middle(a, b, xs) {
      bounds.holds_equals(found, blended(a, b, half), a.plus(b).over(whole(2)))
    }
  }

  claim every z: Fraction {
    if found.holds(z) { lies_among_medians(z, amounts) }
  } by {
    prove every a: Fraction {
      every b: Fraction {
        order(z, blended(a, b, half)) == order(z, a.plus(b).over(whole(2)))
      }
    } by {
      halves_add(a, b)
      fraction.compare_alike(z, blended(a, b, half), a.plus(b).over(whole(2)))
    }
  }
}

proof fn halves_add(a: Fraction, b: Fraction) {
  claim blended(a, b, whole(2).reciprocal()).equals(a.plus(b).over(whole(2)))
}

// The code's position is in lowest terms, and the claim's isn't.
proof fn position_splits(position: Fraction, wanted: Fraction, share: Fraction) {
  require position.equals(wanted), share.equals(position.past_floor())
  claim position.floor() == wanted.floor() and position.ceiling() == wanted.ceiling()
  claim is_share(share) and share.equals(wanted.past_floor())

  fraction.equal_roundings(position, wanted)
  back = whole(position.floor()).negated()
  fraction.equal_sums(share, position, back, wanted, back)
  prove is_share(position.past_floor())
}

proof fn equal_shares_blend_alike(
  within: Bounds,
  amounts: [Amount],
  at: Ranks,
  share: Fraction,
  other: Fraction,
) {
  require share.equals(other)
  require holds_blends(within, amounts, at.lower, at.upper, share)
  require is_among_blends(within, amounts, at.lower, at.upper, share)

  claim holds_blends(within, amounts, at.lower, at.upper, other) by {
    prove every a: Fraction {
      every b: Fraction {
        if within.holds(blended(a, b, share)) { within.holds(blended(a, b, other)) }
      }
    } by {
      equal_blends(a, b, share, other)
    }
  }

  claim is_among_blends(within, amounts, at.lower, at.upper, other) by {
    prove every z: Fraction {
      every a: Fraction {
        every b: Fraction {
          order(z, blended(a, b, share)) == order(z, blended(a, b, other))
        }
      }
    } by {
      fraction.compare_alike(z, blended(a, b, share), blended(a, b, other))
    }
  }
}

proof fn equal_blends(a: Fraction, b: Fraction, share: Fraction, other: Fraction) {
  require share.equals(other)
  claim blended(a, b, share).equals(blended(a, b, other))

  (rest, other_rest) = (whole(1).minus(share), whole(1).minus(other))
  fraction.equal_sums(
    blended(a, b, share),
    a.times(rest),
    b.times(share),
    a.times(other_rest),
    b.times(other),
  )
}
