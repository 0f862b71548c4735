// Why the sums of a list's ends are just the ends of its total. Each proof adds one term at a time.

part of readings

spec fn added_ends(first: FractionEnd?, second: FractionEnd?) -> FractionEnd? {
  a = try first
  b = try second
  FractionEnd { at: a.at.plus(b.at), is_closed: a.is_closed and b.is_closed }
}

spec fn end_of_total(ends: [Edge?]) -> FractionEnd? {
  if ends.size == 0 { return FractionEnd { at: whole(0), is_closed: true } }
  added_ends(end_of_total(ends[..ends.size - 1]), fraction_end(ends[ends.size - 1]))
}

spec fn is_same_end(first: FractionEnd?, second: FractionEnd?) -> Bool {
  a = first else return second is none
  second is some(b) and a.at.equals(b.at) and a.is_closed == b.is_closed
}

// This is how total_edge works it out.
proof fn total_end_at_once(ends: [Edge?]) {
  claim if ends.all(each => each is not none) {
    end_of_total(ends) == FractionEnd {
      at: sum_of(end_values(ends)),
      is_closed: ends.all(each => each is some(edge) and edge.is_closed),
    }
  } else {
    end_of_total(ends) is none
  }

  decreases ends.size

  if ends.size > 0 { total_end_at_once(ends[..ends.size - 1]) }
}

spec fn total_end(side: bounds.Side, amounts: [Amount]) -> FractionEnd? {
  end_of_total(ends_of(side, amounts))
}

proof fn last_term_splits(side: bounds.Side, amounts: [Amount]) {
  spec last = amounts.size - 1

  require amounts.size > 0

  claim total_end(side, amounts)
    == added_ends(total_end(side, amounts[..last]), fraction_end(amounts[last].bounds.end(side)))
}

proof fn total_is_held(side: bounds.Side, xs: [Fraction], amounts: [Amount]) {
  require are_possible(xs, amounts)
  claim is_within(side, sum_of(xs), total_end(side, amounts))
  decreases amounts.size

  if amounts.size > 0 {
    last = amounts.size - 1
    total_is_held(side, xs[..last], amounts[..last])
    last_term_splits(side, amounts)
    if total_end(side, amounts[..last]) is some(a) and amounts[last].bounds.end(side) is some(b) {
      fraction.sums_keep_order(sum_of(xs[..last]), xs[last], a.at, b.at.value())
    }
  }
}

spec fn inside(side: bounds.Side, at: Fraction) -> Fraction {
  if side is :low { fraction.more_than(at) } else { fraction.less_than(at) }
}

spec fn second_term(
  side: bounds.Side,
  z: Fraction,
  first: FractionEnd?,
  second: FractionEnd?,
) -> Fraction {
  opaque

  require is_within(side, z, added_ends(first, second))
  claim is_within(side, z.minus(result), first) and is_within(side, result, second) by {
    if first is some(a) {
      fraction.moves_across(result, a.at, z)
      fraction.moves_across(a.at, result, z)
      if second is some(b) { fraction.moves_across(b.at, a.at, z) }
    }
  }

  match (first, second) {
    (some(a), some(b)) => fraction.midpoint(b.at, z.minus(a.at))
    (some(a), none) => z.minus(inside(side, a.at))
    (none, some(b)) => inside(side, b.at)
    (none, none) => z
  }
}

// If x is within an end, so is any value that's no further out.
proof fn inner_value_is_within(side: bounds.Side, x: Fraction, y: Fraction, end: FractionEnd?) {
  require is_within(side, x, end), bounds.outward(side, y, x) <= 0
  claim is_within(side, y, end)
}

// A term that's further out leaves a rest of z that's further in.
proof fn inner_rest_is_within(
  side: bounds.Side,
  z: Fraction,
  x: Fraction,
  y: Fraction,
  end: FractionEnd?,
) {
  require is_within(side, z.minus(x), end), bounds.outward(side, y, x) >= 0
  claim is_within(side, z.minus(y), end)

  fraction.sums_keep_order(z, y.negated(), z, x.negated())
}

// Returns a value that the bounds hold, and that leaves a rest of z within the others' end.
spec fn term_within(
  side: bounds.Side,
  z: Fraction,
  others: FractionEnd?,
  last: Bounds,
) -> Fraction {
  opaque

  spec target = second_term(side, z, others, fraction_end(last.end(side)))

  require is_within(side, z, added_ends(others, fraction_end(last.end(side))))

  claim last.holds(result) and is_within(side, z.minus(result), others) by {
    inner_rest_is_within(side, z, target, result, others)
  }

  last.reaching(side, second_term(side, z, others, fraction_end(last.end(side))))
}

// The same for both of the others' ends, given some `rest` that's between them.
spec fn last_term(
  z: Fraction,
  low: FractionEnd?,
  high: FractionEnd?,
  rest: Fraction,
  last: Bounds,
) -> Fraction {
  opaque

  spec lower = term_within(:low, z, low, last)
  spec upper = term_within(:high, z, high, last)
  spec exact = z.minus(rest)

  require is_within(:low, rest, low), is_within(:high, rest, high)
  require is_within(:low, z, added_ends(low, fraction_end(last.low)))
  require is_within(:high, z, added_ends(high, fraction_end(last.high)))

  claim last.holds(result)
      and is_within(:low, z.minus(result), low)
      and is_within(:high, z.minus(result), high) by {
    rest_is_left(z, rest)
    inner_value_is_within(:low, rest, z.minus(exact), low)
    inner_value_is_within(:high, rest, z.minus(exact), high)
    if order(exact, lower) <= 0 {
      inner_rest_is_within(:high, z, exact, lower, high)
    } else if order(exact, upper) >= 0 {
      inner_rest_is_within(:low, z, exact, upper, low)
    } else {
      inner_value_is_within(:low, lower, exact, fraction_end(last.low))
      inner_value_is_within(:high, upper, exact, fraction_end(last.high))
    }
  }

  clamped(z.minus(rest), term_within(:low, z, low, last), term_within(:high, z, high, last))
}

spec fn clamped(x: Fraction, lower: Fraction, upper: Fraction) -> Fraction {
  if order(x, lower) <= 0 { lower } else if order(x, upper) >= 0 { upper } else { x }
}

proof fn rest_is_left(z: Fraction, x: Fraction) {
  claim z.minus(z.minus(x)).equals(x) and z.minus(x).plus(x).equals(z)
}

spec fn members(amounts: [Amount]) -> [Fraction] { amounts.map(each => each.bounds.member()) }

proof fn total_is_reached(z: Fraction, amounts: [Amount]) {
  require amounts.size <= Size.max_items()
  require is_within(:low, z, total_end(:low, amounts)),
    is_within(:high, z, total_end(:high, amounts))
  claim is_possible_total(z, amounts)
  decreases amounts.size

  if amounts.size == 0 {
    xs: List<Fraction> = []
    prove are_possible(xs, amounts) and sum_of(xs).equals(z)
  } else {
    last = amounts.size - 1
    others = amounts[..last]
    last_term_splits(:low, amounts)
    last_term_splits(:high, amounts)

    // Any possible total of the others is between their ends.
    total_is_held(:low, members(others), others)
    total_is_held(:high, members(others), others)
    y = last_term(
      z,
      total_end(:low, others),
      total_end(:high, others),
      sum_of(members(others)),
      amounts[last].bounds,
    )
    total_is_reached(z.minus(y), others)

    ys: List<Fraction> = [y]
    short_sum(ys)
    totals_join(z.minus(y), y, z, amounts, last)
  }
}

proof fn same_end_holds_alike(side: bounds.Side, x: Fraction, own: Edge?, end: FractionEnd?) {
  require is_same_end(fraction_end(own), end)
  claim bounds.meets(side, x, own) == is_within(side, x, end)
}

proof fn ends_span_totals(range: Bounds, amounts: [Amount]) {
  require amounts.size <= Size.max_items()
  require is_same_end(fraction_end(range.low), total_end(:low, amounts))
  require is_same_end(fraction_end(range.high), total_end(:high, amounts))
  claim spans_totals(range, amounts)

  prove every xs: List<Fraction> {
    if are_possible(xs, amounts) { range.holds(sum_of(xs)) }
  } by {
    if are_possible(xs, amounts) {
      // The total is within each end in turn.
      total_is_held(:low, xs, amounts)
      total_is_held(:high, xs, amounts)
      same_end_holds_alike(:low, sum_of(xs), range.low, total_end(:low, amounts))
      same_end_holds_alike(:high, sum_of(xs), range.high, total_end(:high, amounts))
    }
  }

  prove every z: Fraction {
    if range.holds(z) { is_possible_total(z, amounts) }
  } by {
    if range.holds(z) { total_is_reached(z, amounts) }
  }
}
