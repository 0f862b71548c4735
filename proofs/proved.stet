// Why a statement is true throughout a result's bounds exactly when it's true of every possible
// result. The last few lemmas are the arithmetic behind the rules on removals.

part of proved

spec fn is_true_within(statement: Verdict, within: Bounds, limit: Number) -> Bool {
  opaque

  every z: Fraction {
    if within.holds(z) { is_true_of(statement, z, limit) }
  }
}

proof fn bounds_decide(subject: Amount, limit: Number, statement: Verdict) {
  claim if subject.verdict(limit) returns verdict {
    says(verdict, statement) == is_true_within(statement, subject.bounds, limit)
  }
}

// Values compare with the limit in the same order as they do with each other.
proof fn neighbors_agree(limit: Fraction) {
  claim every x: Fraction {
    every z: Fraction {
      (if order(x, z) <= 0 { order(x, limit) <= order(z, limit) })
        and (if order(x, z) >= 0 { order(x, limit) >= order(z, limit) })
    }
  }
}

proof fn product_decides(
  scaled: Bounds,
  input: Bounds,
  factor: Fraction,
  limit: Number,
  statement: Verdict,
) {
  require every x: Fraction {
    if input.holds(x) { scaled.holds(x.times(factor)) }
  }

  require every z: Fraction {
    if scaled.holds(z) { bounds.is_possible_product(z, input, factor) }
  }

  claim is_true_within(statement, scaled, limit) == every x: Fraction {
    if input.holds(x) { is_true_of(statement, x.times(factor), limit) }
  }

  neighbors_agree(limit.value())
}

proof fn sum_decides(
  sum: Bounds,
  first: Bounds,
  second: Bounds,
  limit: Number,
  statement: Verdict,
) {
  require every x: Fraction {
    every y: Fraction {
      if first.holds(x) and second.holds(y) { sum.holds(x.plus(y)) }
    }
  }

  require every z: Fraction {
    if sum.holds(z) { bounds.is_possible_sum(z, first, second) }
  }

  claim is_true_within(statement, sum, limit) == every x: Fraction {
    every y: Fraction {
      if first.holds(x) and second.holds(y) { is_true_of(statement, x.plus(y), limit) }
    }
  }

  neighbors_agree(limit.value())
}

proof fn weighted_mean_decides(
  average: Bounds,
  terms: [Weighted],
  share: Fraction,
  limit: Number,
  statement: Verdict,
) {
  require every xs: List<Fraction> {
    if are_possible(xs, amounts_of(terms)) {
      average.holds(weighted_sum_of(xs, terms).times(share))
    }
  }

  require every z: Fraction {
    if average.holds(z) {
      any xs: List<Fraction> {
        are_possible(xs, amounts_of(terms)) and weighted_sum_of(xs, terms).times(share).equals(z)
      }
    }
  }

  claim is_true_within(statement, average, limit) == every xs: List<Fraction> {
    if are_possible(xs, amounts_of(terms)) {
      is_true_of(statement, weighted_sum_of(xs, terms).times(share), limit)
    }
  }

  neighbors_agree(limit.value())
}

proof fn median_decides(found: Bounds, amounts: [Amount], limit: Number, statement: Verdict) {
  require every xs: List<Fraction> {
    every a: Fraction {
      every b: Fraction {
        if are_possible(xs, amounts) and are_middle(a, b, xs) {
          found.holds(a.plus(b).over(whole(2)))
        }
      }
    }
  }

  require every z: Fraction {
    if found.holds(z) { readings.lies_among_medians(z, amounts) }
  }

  claim is_true_within(statement, found, limit) == every xs: List<Fraction> {
    every a: Fraction {
      every b: Fraction {
        if are_possible(xs, amounts) and are_middle(a, b, xs) {
          is_true_of(statement, a.plus(b).over(whole(2)), limit)
        }
      }
    }
  }

  neighbors_agree(limit.value())
}

proof fn position_decides(
  found: Amount,
  amounts: [Amount],
  position: Fraction,
  limit: Number,
  statement: Verdict,
) {
  require readings.is_at_position(found, amounts, position)
  claim is_true_within(statement, found.bounds, limit)
    == is_true_at(statement, amounts, position, limit)

  neighbors_agree(limit.value())
}

proof fn percentage_decides(
  found: Bounds,
  amounts: [Amount],
  threshold: Fraction,
  limit: Number,
  statement: Verdict,
) {
  require readings.spans_percentages(found, amounts, threshold)
  claim is_true_within(statement, found, limit) == every xs: List<Fraction> {
    if are_possible(xs, amounts) {
      is_true_of(statement, readings.percent_over(xs, threshold), limit)
    }
  }

  neighbors_agree(limit.value())
}

proof fn ratio_decides(
  ratio: Bounds,
  dividend: Bounds,
  divisor: Bounds,
  limit: Number,
  statement: Verdict,
) {
  require every x: Fraction {
    every y: Fraction {
      if dividend.holds(x) and divisor.holds(y) and y.top != 0 { ratio.holds(x.over(y)) }
    }
  }

  require every z: Fraction {
    if ratio.holds(z) { bounds.lies_among_quotients(z, dividend, divisor) }
  }

  claim is_true_within(statement, ratio, limit) == every x: Fraction {
    every y: Fraction {
      if dividend.holds(x) and divisor.holds(y) and y.top != 0 {
        is_true_of(statement, x.over(y), limit)
      }
    }
  }

  neighbors_agree(limit.value())
}

proof fn removal_decides(
  found: Bounds,
  influent: Bounds,
  effluent: Bounds,
  limit: Number,
  statement: Verdict,
) {
  require readings.holds_removals(found, influent, effluent)
  require readings.is_among_removals(found, influent, effluent)
  claim is_true_within(statement, found, limit) == every x: Fraction {
    every y: Fraction {
      if influent.holds(x) and effluent.holds(y) and x.top != 0 {
        is_true_of(statement, readings.removal_of(x, y), limit)
      }
    }
  }

  neighbors_agree(limit.value())
}

proof fn equal_removals(a: Fraction, b: Fraction) {
  claim every x: Fraction {
    every y: Fraction {
      if x.equals(a) and y.equals(b) { readings.removal_of(x, y).equals(readings.removal_of(a, b)) }
    }
  } by {
    if x.equals(a) and y.equals(b) {
      // Each step of the formula takes equal values to equal values.
      fraction.negation_flips(y, b)
      fraction.equal_sums(x.minus(y), x, y.negated(), a, b.negated())
      fraction.equal_reciprocals(x, a)
      fraction.equal_products(
        x.minus(y).over(x),
        x.minus(y),
        x.reciprocal(),
        a.minus(b),
        a.reciprocal(),
      )
      fraction.products_follow_sign(x.minus(y).over(x), a.minus(b).over(a), whole(100))
    }
  }
}

proof fn removal_limits_effluent(x: Fraction, y: Fraction, minimum: Fraction) {
  require x.top > 0
  claim order(readings.removal_of(x, y), minimum)
    == order(x.times(whole(100).minus(minimum)), y.times(whole(100)))

  removal = readings.removal_of(x, y)
  allowed = x.times(whole(100).minus(minimum))
  actual = y.times(whole(100))
  gap = allowed.top * actual.bottom - actual.top * allowed.bottom
  prove removal.top * minimum.bottom - minimum.top * removal.bottom == gap * x.bottom
}

proof fn gain_is_negative_removal(x: Fraction, y: Fraction) {
  require x.top > 0, order(y, x) > 0
  claim readings.removal_of(x, y).top < 0
}
