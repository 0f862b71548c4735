// Why the products of a list's ends are just the ends of its product. Each proof adds one factor at
// a time.

part of readings

spec fn is_zero_end(end: FractionEnd?) -> Bool {
  end is some(edge) and edge.is_closed and edge.at.top == 0
}

spec fn multiplied_ends(first: FractionEnd?, second: FractionEnd?) -> FractionEnd? {
  if is_zero_end(first) or is_zero_end(second) {
    return FractionEnd { at: whole(0), is_closed: true }
  }

  a = try first
  b = try second
  FractionEnd { at: a.at.times(b.at), is_closed: a.is_closed and b.is_closed }
}

spec fn end_of_product(ends: [Edge?]) -> FractionEnd? {
  if ends.size == 0 { return FractionEnd { at: whole(1), is_closed: true } }
  multiplied_ends(end_of_product(ends[..ends.size - 1]), fraction_end(ends[ends.size - 1]))
}

// This is how root_edge works it out.
proof fn product_end_at_once(ends: [Edge?]) {
  spec has_zero = ends.any(end => is_closed_at_zero(end))

  claim is_zero_end(end_of_product(ends)) == has_zero
  claim if has_zero {
    end_of_product(ends) == FractionEnd { at: whole(0), is_closed: true }
  } else if ends.all(each => each is not none) {
    end_of_product(ends) == FractionEnd {
      at: fraction.product_of(end_values(ends)),
      is_closed: ends.all(each => each is some(edge) and edge.is_closed),
    }
  } else {
    end_of_product(ends) is none
  }

  decreases ends.size

  if ends.size > 0 {
    rest = ends[..ends.size - 1]
    product_end_at_once(rest)
  }
}

// What an end of something that can't be negative is like.
spec fn is_unsigned_end(side: bounds.Side, end: FractionEnd?) -> Bool {
  edge = end else return side is :high
  edge.at.top > 0 or (edge.at.top == 0 and (side is :low or edge.is_closed))
}

proof fn own_end_is_unsigned(side: bounds.Side, within: Bounds) {
  require not could_be_negative(within)
  claim is_unsigned_end(side, fraction_end(within.end(side)))
  claim every x: Fraction {
    if within.holds(x) { x.top >= 0 }
  }

  if within.low is some(low) and within.high is some(high) {
    fraction.signs_order(high.at.value(), low.at.value())
  }
}

proof fn product_end_is_unsigned(side: bounds.Side, amounts: [Amount]) {
  require every each in amounts { not could_be_negative(each.bounds) }
  claim is_unsigned_end(side, end_of_product(ends_of(side, amounts)))
  decreases amounts.size

  if amounts.size > 0 {
    last = amounts.size - 1
    product_end_is_unsigned(side, amounts[..last])
    last_end_splits(side, amounts)
  }
}

proof fn last_end_splits(side: bounds.Side, amounts: [Amount]) {
  spec last = amounts.size - 1

  require amounts.size > 0

  claim end_of_product(ends_of(side, amounts)) == multiplied_ends(
    end_of_product(ends_of(side, amounts[..last])),
    fraction_end(amounts[last].bounds.end(side)),
  )
}

proof fn two_factors_are_held(
  side: bounds.Side,
  x: Fraction,
  y: Fraction,
  first: FractionEnd?,
  second: FractionEnd?,
) {
  require x.top >= 0, y.top >= 0, is_unsigned_end(side, first), is_unsigned_end(side, second)
  require is_within(side, x, first), is_within(side, y, second)
  claim x.times(y).top >= 0 and is_within(side, x.times(y), multiplied_ends(first, second))

  if first is some(a) and second is some(b) {
    // Change one factor to its end, and then the other.
    fraction.products_follow_sign(x, a.at, y)
    fraction.products_follow_sign(y, b.at, a.at)
    fraction.chain(x.times(y), a.at.times(y), a.at.times(b.at))
  }
}

proof fn product_is_held(side: bounds.Side, xs: [Fraction], amounts: [Amount]) {
  require are_possible(xs, amounts), every each in amounts { not could_be_negative(each.bounds) }
  claim fraction.product_of(xs).top >= 0
  claim is_within(side, fraction.product_of(xs), end_of_product(ends_of(side, amounts)))
  decreases amounts.size

  if amounts.size > 0 {
    last = amounts.size - 1
    product_is_held(side, xs[..last], amounts[..last])
    product_end_is_unsigned(side, amounts[..last])
    last_end_splits(side, amounts)
    two_factors_are_held(
      side,
      fraction.product_of(xs[..last]),
      xs[last],
      end_of_product(ends_of(side, amounts[..last])),
      fraction_end(amounts[last].bounds.end(side)),
    )
  }
}

spec data Factors { x: Fraction, y: Fraction }

// A value that isn't negative and is within an end. It's 0 if that's the closed end.
spec fn some_factor(side: bounds.Side, end: FractionEnd?) -> Fraction {
  opaque

  require is_unsigned_end(side, end)
  claim result.top >= 0 and is_within(side, result, end)
  claim if is_zero_end(end) { result.top == 0 }

  if side is :high { return whole(0) }
  edge = end else return whole(0)
  if edge.is_closed { edge.at } else { fraction.more_than(edge.at) }
}

// A positive y within the second end, for which z / y is within the first.
spec fn inner_factor(
  side: bounds.Side,
  z: Fraction,
  first: FractionEnd?,
  second: FractionEnd?,
) -> Fraction {
  opaque

  require is_unsigned_end(side, first), is_unsigned_end(side, second), z.top > 0
  require not is_zero_end(first), not is_zero_end(second)
  require is_within(side, z, multiplied_ends(first, second))
  claim result.top > 0
      and is_within(side, result, second)
      and is_within(side, z.over(result), first) by {
    if first is some(a) and a.at.top > 0 { fraction.divisors_swap(z, result, a.at) }
  }

  if first is some(a) and a.at.top > 0 {
    proof fraction.quotient_sign(z, a.at)
    b = second else return fraction.more_than(z.over(a.at))
    proof fraction.divisor_moves_across(z, a.at, b.at)
    prove a.at.times(b.at) == b.at.times(a.at)
    return fraction.midpoint(z.over(a.at), b.at)
  }

  // The first factor can be anything above 0.
  b = second else return whole(1)
  if side is :low { fraction.more_than(b.at) } else { fraction.midpoint(whole(0), b.at) }
}

// Two factors within their ends whose product is at least as far out as z.
spec fn factors_reaching(
  side: bounds.Side,
  z: Fraction,
  first: FractionEnd?,
  second: FractionEnd?,
) -> Factors {
  opaque

  require is_unsigned_end(side, first), is_unsigned_end(side, second)
  require is_within(side, z, multiplied_ends(first, second))
  claim result.x.top >= 0 and is_within(side, result.x, first)
  claim result.y.top >= 0 and is_within(side, result.y, second)
  claim bounds.outward(side, result.x.times(result.y), z) >= 0

  if multiplied_ends(first, second) is some(end) { proof fraction.signs_order(z, end.at) }
  if z.top <= 0 or is_zero_end(first) or is_zero_end(second) {
    (x, y) = (some_factor(side, first), some_factor(side, second))
    proof fraction.signs_order(x.times(y), z)
    return Factors { x, y }
  }

  y = inner_factor(side, z, first, second)
  proof fraction.division_is_undone(z, y)
  Factors { x: z.over(y), y }
}

proof fn further_factors_reach(
  side: bounds.Side,
  x: Fraction,
  y: Fraction,
  target: Factors,
  z: Fraction,
) {
  require x.top >= 0, y.top >= 0, target.x.top >= 0, target.y.top >= 0
  require bounds.outward(side, x, target.x) >= 0, bounds.outward(side, y, target.y) >= 0
  require bounds.outward(side, target.x.times(target.y), z) >= 0
  claim bounds.outward(side, x.times(y), z) >= 0

  fraction.products_follow_sign(x, target.x, y)
  fraction.products_follow_sign(y, target.y, target.x)
  fraction.chain(x.times(y), target.x.times(y), target.x.times(target.y))
}

// True values whose product is at least as far out as z.
spec fn values_reaching(side: bounds.Side, z: Fraction, amounts: [Amount]) -> [Fraction] {
  opaque

  require every each in amounts { not could_be_negative(each.bounds) }
  require is_within(side, z, end_of_product(ends_of(side, amounts)))
  claim are_possible(result, amounts) and bounds.outward(side, fraction.product_of(result), z) >= 0
  decreases amounts.size

  if amounts.size == 0 { return [] }
  rest = amounts[..amounts.size - 1]
  last = amounts[amounts.size - 1].bounds
  proof {
    product_end_is_unsigned(side, rest)
    own_end_is_unsigned(side, last)
    last_end_splits(side, amounts)
  }

  target =
    factors_reaching(side, z, end_of_product(ends_of(side, rest)), fraction_end(last.end(side)))
  xs = values_reaching(side, target.x, rest)
  y = last.reaching(side, target.y)
  proof {
    product_is_held(side, xs, rest)
    further_factors_reach(side, fraction.product_of(xs), y, target, z)
  }

  xs + [y]
}

proof fn product_is_reached(side: bounds.Side, z: Fraction, amounts: [Amount]) {
  require amounts.size <= Size.max_items(),
    every each in amounts { not could_be_negative(each.bounds) }
  require is_within(side, z, end_of_product(ends_of(side, amounts)))
  claim product_reaches(side, z, amounts)

  prove are_possible(values_reaching(side, z, amounts), amounts)
}

proof fn ends_span_products(found: GeometricMean, amounts: [Amount]) {
  require amounts.size <= Size.max_items(),
    every each in amounts { not could_be_negative(each.bounds) }
  require end_of_product(ends_of(:low, amounts)) == before_root(found.low)
  require end_of_product(ends_of(:high, amounts)) == before_root(found.high)
  claim found.spans_products(amounts)

  prove every xs: List<Fraction> {
    if are_possible(xs, amounts) { found.holds_product(fraction.product_of(xs)) }
  } by {
    product_is_held(:low, xs, amounts)
    product_is_held(:high, xs, amounts)
  }

  prove every side: bounds.Side {
    every z: Fraction {
      if is_within(side, z, end_of_product(ends_of(side, amounts))) {
        product_reaches(side, z, amounts)
      }
    }
  } by {
    if is_within(side, z, end_of_product(ends_of(side, amounts))) {
      product_is_reached(side, z, amounts)
    }
  }
}

spec fn has_outcome(amounts: [Amount], limit: Fraction, outcome: Int) -> Bool {
  any xs: List<Fraction> {
    are_possible(xs, amounts)
      and fraction.root_order(fraction.product_of(xs), amounts.size, limit) == outcome
  }
}

// If an end is past the limit, then so is the product of some true values.
proof fn end_is_past(side: bounds.Side, end: FractionEnd?, amounts: [Amount], power: Fraction) {
  require every z: Fraction {
    if is_within(side, z, end) { product_reaches(side, z, amounts) }
  }

  require if end is some(edge) { bounds.outward(side, edge.at, power) > 0 }
  claim any xs: List<Fraction> {
    are_possible(xs, amounts) and bounds.outward(side, fraction.product_of(xs), power) > 0
  }

  z = if end is some(edge) {
    fraction.midpoint(edge.at, power)
  } else if side is :low {
    fraction.less_than(power)
  } else {
    fraction.more_than(power)
  }

  prove product_reaches(side, z, amounts)
}

// Each outcome that a verdict leaves open is that of some true values. An undecided verdict only
// needs those on either side.
internal proof fn verdict_never_hedges(found: GeometricMean, amounts: [Amount], limit: Number) {
  require found.spans_products(amounts), found.degree() == amounts.size

  claim if found.verdict(limit) returns verdict {
    (if verdict.may_be_under { has_outcome(amounts, limit.value(), -1) })
      and (if verdict.may_be_over { has_outcome(amounts, limit.value(), 1) })
      and (if verdict.may_be_at and verdict is not :undecided {
        has_outcome(amounts, limit.value(), 0)
      })
  }

  power = limit.value().to_power(amounts.size)
  low = before_root(found.low)
  high = before_root(found.high)
  if order(found.low.at.product(), power) < 0 { end_is_past(:low, low, amounts, power) }
  if high is not some(end) or order(end.at, power) > 0 { end_is_past(:high, high, amounts, power) }
  prove product_reaches(:low, fraction.more_than(found.low.at.product()), amounts)
  if is_within(:low, power, low) { prove product_reaches(:low, power, amounts) }
  if is_within(:high, power, high) { prove product_reaches(:high, power, amounts) }
}

spec fn has_zero_factor(amounts: [Amount]) -> Bool {
  amounts.any(each => is_zero_end(fraction_end(each.bounds.high)))
}

proof fn two_products_meet(a: Fraction, b: Fraction, c: Fraction, d: Fraction) {
  require a.top >= 0, c.top >= 0, b.top > 0, d.top > 0, order(a, b) <= 0, order(c, d) <= 0
  claim order(a.times(c), b.times(d)) == min(order(a, b), order(c, d))

  // Change one factor, and then the other.
  fraction.products_follow_sign(a, b, c)
  fraction.products_follow_sign(c, d, b)
}

// A product has only one possible value just when every factor has, or one of them is exactly 0.
proof fn product_ends_meet(amounts: [Amount]) {
  spec low = end_of_product(ends_of(:low, amounts))
  spec high = end_of_product(ends_of(:high, amounts))

  require every each in amounts { not could_be_negative(each.bounds) }

  claim is_zero_end(high) == has_zero_factor(amounts)
  claim if is_zero_end(high) { is_zero_end(low) }
  claim if low is some(start) and high is some(end) { order(start.at, end.at) <= 0 }
  claim are_one_value(low, high)
    == (amounts.all(each => each.bounds.is_exact()) or has_zero_factor(amounts))

  decreases amounts.size

  if amounts.size > 0 {
    rest = amounts[..amounts.size - 1]
    last = amounts[amounts.size - 1].bounds
    product_ends_meet(rest)
    product_end_is_unsigned(:low, rest)
    product_end_is_unsigned(:high, rest)
    own_end_is_unsigned(:low, last)
    own_end_is_unsigned(:high, last)
    last_end_splits(:low, amounts)
    last_end_splits(:high, amounts)
    if end_of_product(ends_of(:low, rest)) is some(a)
        and end_of_product(ends_of(:high, rest)) is some(b)
        and last.low is some(c)
        and last.high is some(d)
        and b.at.top > 0
        and d.at.value().top > 0 {
      two_products_meet(a.at, b.at, c.at.value(), d.at.value())
    }
  }
}
