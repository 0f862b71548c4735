// What a user relies on, from a calculation's inputs to what they're told. It has two parts.
//
// First comes the spec's rule on verdicts, for each calculation. Each of those claims says that the
// verdict makes a statement, such as "over" or "at or under", exactly when that statement is true
// whatever the inputs' true values are. None of them mentions the result's bounds.
//
// Then come the rules on removals: when a removal is exact, and what passing a minimum rules out.

part proofs/proved

import ./amount { Amount }
import ./bounds { Bounds, Verdict }
import ./fraction { Fraction, order, product_of, root_order, whole }
import ./number { Number }
import ./ranks { has_rank }
import ./reading { Reading, Scale, could_be }
import ./readings {
  PercentileMethod, Weighted, amounts_of, are_middle, are_possible, sum_of, weighted_sum_of,
}

// Whether the verdict says this much or more. So "under" also says "at or under".
spec fn says(verdict: Verdict, statement: Verdict) -> Bool {
  (not verdict.may_be_under or statement.allows(-1))
    and (not verdict.may_be_at or statement.allows(0))
    and (not verdict.may_be_over or statement.allows(1))
}

spec fn is_true_of(statement: Verdict, x: Fraction, limit: Number) -> Bool {
  statement.allows(order(x, limit.value()))
}

pub proof fn verdict_on_reading(reading: Reading, scale: Scale, limit: Number, statement: Verdict) {
  claim if Amount.of(reading, scale) returns found and found.verdict(limit) returns verdict {
    says(verdict, statement) == every x: Fraction {
      if could_be(reading, scale, x) { is_true_of(statement, x, limit) }
    }
  }
}

pub proof fn verdict_on_scaling(input: Amount, factor: Number, limit: Number, statement: Verdict) {
  claim if input.times(factor) returns scaled and scaled.verdict(limit) returns verdict {
    says(verdict, statement) == every x: Fraction {
      if input.bounds.holds(x) { is_true_of(statement, x.times(factor.value()), limit) }
    }
  }

  if input.times(factor) returns scaled {
    product_decides(scaled.bounds, input.bounds, factor.value(), limit, statement)
  }
}

pub proof fn verdict_on_sum(first: Amount, second: Amount, limit: Number, statement: Verdict) {
  claim if first.plus(second) returns sum and sum.verdict(limit) returns verdict {
    says(verdict, statement) == every x: Fraction {
      every y: Fraction {
        if first.bounds.holds(x) and second.bounds.holds(y) {
          is_true_of(statement, x.plus(y), limit)
        }
      }
    }
  }

  if first.plus(second) returns sum {
    sum_decides(sum.bounds, first.bounds, second.bounds, limit, statement)
  }
}

pub proof fn verdict_on_total(amounts: [Amount], limit: Number, statement: Verdict) {
  claim if readings.total(amounts) returns sum and sum.verdict(limit) returns verdict {
    says(verdict, statement) == every xs: List<Fraction> {
      if are_possible(xs, amounts) { is_true_of(statement, sum_of(xs), limit) }
    }
  }

  if readings.total(amounts) returns sum {
    bounds_decide(sum, limit, statement)
    neighbors_agree(limit.value())
  }
}

pub proof fn verdict_on_mean(amounts: [Amount], limit: Number, statement: Verdict) {
  claim if readings.mean(amounts) returns some(average) and average.verdict(limit) returns verdict {
    says(verdict, statement) == every xs: List<Fraction> {
      if are_possible(xs, amounts) {
        is_true_of(statement, sum_of(xs).over(whole(amounts.size)), limit)
      }
    }
  }

  if readings.mean(amounts) returns some(average) {
    bounds_decide(average, limit, statement)
    neighbors_agree(limit.value())
  }
}

pub proof fn verdict_on_weighted_total(terms: [Weighted], limit: Number, statement: Verdict) {
  claim if readings.weighted_total(terms) returns sum and sum.verdict(limit) returns verdict {
    says(verdict, statement) == every xs: List<Fraction> {
      if are_possible(xs, amounts_of(terms)) {
        is_true_of(statement, weighted_sum_of(xs, terms), limit)
      }
    }
  }

  if readings.weighted_total(terms) returns sum {
    bounds_decide(sum, limit, statement)
    neighbors_agree(limit.value())
  }
}

pub proof fn verdict_on_weighted_mean(terms: [Weighted], limit: Number, statement: Verdict) {
  spec weight = sum_of(terms.map(term => term.weight.value()))

  claim if readings.weighted_mean(terms) returns average
      and average.verdict(limit) returns verdict {
    says(verdict, statement) == every xs: List<Fraction> {
      if are_possible(xs, amounts_of(terms)) {
        is_true_of(statement, weighted_sum_of(xs, terms).over(weight), limit)
      }
    }
  }

  if readings.weighted_mean(terms) returns average {
    // These keep the search short, and so steady from one edit to the next.
    bounds_decide(average, limit, statement)
    weighted_mean_decides(
      average.bounds,
      terms,
      sum_of(terms.map(term => term.weight.value())).reciprocal(),
      limit,
      statement,
    )
  }
}

pub proof fn verdict_on_median(amounts: [Amount], limit: Number, statement: Verdict) {
  claim if readings.median(amounts) returns some(found) and found.verdict(limit) returns verdict {
    says(verdict, statement) == every xs: List<Fraction> {
      every a: Fraction {
        every b: Fraction {
          if are_possible(xs, amounts) and are_middle(a, b, xs) {
            is_true_of(statement, a.plus(b).over(whole(2)), limit)
          }
        }
      }
    }
  }

  if readings.median(amounts) returns some(found) {
    median_decides(found.bounds, amounts, limit, statement)
  }
}

pub proof fn verdict_on_percentile(
  amounts: [Amount],
  p: Number,
  method: PercentileMethod,
  limit: Number,
  statement: Verdict,
) {
  spec position = readings.percentile_position(amounts.size, p.value(), method)

  claim if readings.percentile(amounts, p, method) returns some(found)
      and found.verdict(limit) returns verdict {
    says(verdict, statement) == is_true_at(statement, amounts, position, limit)
  }

  if readings.percentile(amounts, p, method) returns some(found) {
    bounds_decide(found, limit, statement)
    position_decides(found, amounts, position, limit, statement)
  }
}

// Whether the statement is true of the value at this position, whatever the true values are.
spec fn is_true_at(
  statement: Verdict,
  amounts: [Amount],
  position: Fraction,
  limit: Number,
) -> Bool {
  every xs: List<Fraction> {
    every a: Fraction {
      every b: Fraction {
        if are_possible(xs, amounts)
            and has_rank(a, xs, position.floor() - 1)
            and has_rank(b, xs, position.ceiling() - 1) {
          is_true_of(statement, readings.blended(a, b, position.past_floor()), limit)
        }
      }
    }
  }
}

pub proof fn verdict_on_percentage(
  amounts: [Amount],
  threshold: Number,
  limit: Number,
  statement: Verdict,
) {
  claim if readings.percentage_over(amounts, threshold) returns some(found)
      and found.verdict(limit) returns verdict {
    says(verdict, statement) == every xs: List<Fraction> {
      if are_possible(xs, amounts) {
        is_true_of(statement, readings.percent_over(xs, threshold.value()), limit)
      }
    }
  }

  if readings.percentage_over(amounts, threshold) returns some(found) {
    percentage_decides(found.bounds, amounts, threshold.value(), limit, statement)
  }
}

pub proof fn verdict_on_geometric_mean(amounts: [Amount], limit: Number, statement: Verdict) {
  claim if readings.geometric_mean(amounts) returns some(found)
      and found.verdict(limit) returns verdict {
    says(verdict, statement) == every xs: List<Fraction> {
      if are_possible(xs, amounts) {
        statement.allows(root_order(product_of(xs), amounts.size, limit.value()))
      }
    }
  }

  if readings.geometric_mean(amounts) returns some(found) {
    readings.verdict_never_hedges(found, amounts, limit)
  }
}

pub proof fn verdict_on_ratio(
  dividend: Amount,
  divisor: Amount,
  limit: Number,
  statement: Verdict,
) {
  claim if dividend.divided_by(divisor) returns some(ratio)
      and ratio.verdict(limit) returns verdict {
    says(verdict, statement) == every x: Fraction {
      every y: Fraction {
        if dividend.bounds.holds(x) and divisor.bounds.holds(y) and y.top != 0 {
          is_true_of(statement, x.over(y), limit)
        }
      }
    }
  }

  if dividend.divided_by(divisor) returns some(ratio) {
    ratio_decides(ratio.bounds, dividend.bounds, divisor.bounds, limit, statement)
  }
}

pub proof fn verdict_on_removal(
  influent: Amount,
  effluent: Amount,
  limit: Number,
  statement: Verdict,
) {
  claim if readings.percent_removal(influent, effluent) returns some(found)
      and found.verdict(limit) returns verdict {
    says(verdict, statement) == every x: Fraction {
      every y: Fraction {
        if influent.bounds.holds(x) and effluent.bounds.holds(y) and x.top != 0 {
          is_true_of(statement, readings.removal_of(x, y), limit)
        }
      }
    }
  }

  if readings.percent_removal(influent, effluent) returns some(found) {
    removal_decides(found.bounds, influent.bounds, effluent.bounds, limit, statement)
  }
}

// The rules on removals start here.

pub proof fn one_possible_removal_is_measured(influent: Amount, effluent: Amount, only: Fraction) {
  require every x: Fraction {
    every y: Fraction {
      if influent.bounds.holds(x) and effluent.bounds.holds(y) and x.top != 0 {
        readings.removal_of(x, y).equals(only)
      }
    }
  }

  claim if readings.percent_removal(influent, effluent) returns some(found) {
    found.bounds.is_exact() and found.measured.value().equals(only)
  }

  if readings.percent_removal(influent, effluent) returns some(found) {
    neighbors_agree(only)
    prove every z: Fraction {
      if found.bounds.holds(z) { z.equals(only) }
    }

    if not found.bounds.is_exact() { bounds.holds_two(found.bounds) }
  }
}

pub proof fn measured_readings_give_exact_removal(
  came_in: Number,
  went_out: Number,
  scale: Scale,
  limit: Number,
) {
  spec removal = readings.removal_of(came_in.value(), went_out.value())

  claim if Amount.of(:measured(came_in), scale) returns influent
      and Amount.of(:measured(went_out), scale) returns effluent
      and readings.percent_removal(influent, effluent) returns some(found)
      and found.verdict(limit) returns verdict {
    found.bounds.is_exact()
      and found.measured.value().equals(removal)
      and (verdict is :at) == removal.equals(limit.value())
  }

  if Amount.of(:measured(came_in), scale) returns influent
      and Amount.of(:measured(went_out), scale) returns effluent
      and came_in.value().top != 0 {
    equal_removals(came_in.value(), went_out.value())
    one_possible_removal_is_measured(influent, effluent, removal)
    neighbors_agree(limit.value())
  }
}

// A works never passes a minimum of 85 while more than 15% of what came in could have gone out, and
// likewise for any other minimum.
pub proof fn passing_limits_what_went_out(
  influent: Amount,
  effluent: Amount,
  minimum: Number,
  came_in: Fraction,
  went_out: Fraction,
) {
  spec allowed = whole(100).minus(minimum.value())

  require influent.bounds.holds(came_in), effluent.bounds.holds(went_out), came_in.top > 0

  claim if readings.percent_removal(influent, effluent) returns some(found)
      and found.verdict(minimum) returns verdict
      and not verdict.may_be_under {
    order(went_out.times(whole(100)), came_in.times(allowed)) <= 0
  }

  removal_limits_effluent(came_in, went_out, minimum.value())
}

// If more certainly went out than came in, a works never passes a minimum above 0, whatever the
// signs of its influent and its effluent are.
pub proof fn certain_gain_never_passes(influent: Amount, effluent: Amount, minimum: Number) {
  require minimum.value().top > 0
  require every came_in: Fraction {
    every went_out: Fraction {
      if influent.bounds.holds(came_in) and effluent.bounds.holds(went_out) {
        order(went_out, came_in) > 0
      }
    }
  }

  claim if readings.percent_removal(influent, effluent) returns some(found)
      and found.verdict(minimum) returns verdict {
    verdict.may_be_under
  }

  // There's only a removal if the influent could be above 0, and there a gain makes it negative.
  prove every came_in: Fraction {
    if influent.bounds.holds(came_in) and came_in.top > 0 {
      order(readings.removal_of(came_in, effluent.bounds.member()), minimum.value()) < 0
    }
  } by {
    if influent.bounds.holds(came_in) and came_in.top > 0 {
      gain_is_negative_removal(came_in, effluent.bounds.member())
      fraction.signs_order(readings.removal_of(came_in, effluent.bounds.member()), minimum.value())
    }
  }
}
