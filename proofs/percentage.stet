// Why a percentage's ends are the least and the most that its true value could be.

part of readings

spec fn is_verdict_on(verdict: Verdict, within: Bounds, limit: Fraction) -> Bool {
  (verdict is :over) == not bounds.meets_low(limit, within.low)
    and verdict.may_be_over == (within.high is not some(high) or order(limit, high.at.value()) < 0)
}

// A value within the bounds that isn't over the limit, if there is one.
spec fn best_case(within: Bounds, limit: Fraction) -> Fraction {
  opaque

  claim within.holds(result)
  claim (order(result, limit) > 0) == not bounds.meets_low(limit, within.low)

  if bounds.meets_low(limit, within.low) { within.reaching(:low, limit) } else { within.member() }
}

// A value within the bounds that's over the limit, if there is one.
spec fn worst_case(within: Bounds, limit: Fraction) -> Fraction {
  opaque

  claim within.holds(result)
  claim (order(result, limit) > 0)
    == (within.high is not some(high) or order(limit, high.at.value()) < 0)

  high = within.high else return within.reaching(:high, fraction.more_than(limit))
  if order(limit, high.at.value()) >= 0 { return within.member() }
  within.reaching(:high, fraction.midpoint(limit, high.at.value()))
}

proof fn count_over_is_bounded(
  xs: [Fraction],
  amounts: [Amount],
  verdicts: [Verdict],
  limit: Fraction,
) {
  spec over = xs.count(x => order(x, limit) > 0)

  require are_possible(xs, amounts), verdicts.size == amounts.size
  require every i in 0..xs.size { is_verdict_on(verdicts[i], amounts[i].bounds, limit) }

  claim verdicts.count(each => each is :over) <= over <= verdicts.count(each => each.may_be_over)
  claim if every i in 0..xs.size { xs[i] == best_case(amounts[i].bounds, limit) } {
    over == verdicts.count(each => each is :over)
  }

  claim if every i in 0..xs.size { xs[i] == worst_case(amounts[i].bounds, limit) } {
    over == verdicts.count(each => each.may_be_over)
  }

  if xs.size > 0 {
    last = xs.size - 1
    count_over_is_bounded(xs[..last], amounts[..last], verdicts[..last], limit)
    if amounts[last].bounds.low is some(low) { fraction.chain(xs[last], low.at.value(), limit) }
    if amounts[last].bounds.high is some(high) { fraction.chain(xs[last], high.at.value(), limit) }
  }
}

proof fn percentages_keep_order(a: Int, b: Int, size: Int, end: Fraction) {
  require size > 0, end.equals(whole(100 * b).over(whole(size)))
  claim order(whole(100 * a).over(whole(size)), end) == (a - b).sign()
}

proof fn counts_span_percentages(
  range: Bounds,
  amounts: [Amount],
  verdicts: [Verdict],
  limit: Fraction,
) {
  spec least = verdicts.count(each => each is :over)
  spec most = verdicts.count(each => each.may_be_over)

  require 0 < amounts.size <= Size.max_items(), verdicts.size == amounts.size
  require every i in 0..amounts.size { is_verdict_on(verdicts[i], amounts[i].bounds, limit) }
  require range.low is some(low)
    and low.is_closed
    and low.at.value().equals(whole(100 * least).over(whole(amounts.size)))
  require range.high is some(high)
    and high.is_closed
    and high.at.value().equals(whole(100 * most).over(whole(amounts.size)))

  claim spans_percentages(range, amounts, limit)

  // The best case is the low end, and the worst case is the high end.
  best = amounts.map(each => best_case(each.bounds, limit))
  count_over_is_bounded(best, amounts, verdicts, limit)
  worst = amounts.map(each => worst_case(each.bounds, limit))
  count_over_is_bounded(worst, amounts, verdicts, limit)
  prove every xs: List<Fraction> {
    if are_possible(xs, amounts) { range.holds(percent_over(xs, limit)) }
  } by {
    if are_possible(xs, amounts) and range.low is some(low) and range.high is some(high) {
      over = xs.count(x => order(x, limit) > 0)
      count_over_is_bounded(xs, amounts, verdicts, limit)
      percentages_keep_order(over, least, xs.size, low.at.value())
      percentages_keep_order(over, most, xs.size, high.at.value())
    }
  }
}
