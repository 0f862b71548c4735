// Why a ratio's bounds are no wider than they have to be.

part of bounds

// Whether a is beyond 0 on this side.
spec fn is_outward(side: Side, a: Fraction) -> Bool {
  if side is :low { a.top < 0 } else { a.top > 0 }
}

// What low_quotient and high_quotient return.
spec fn is_edge_quotient(side: Side, end: Edge?, dividend: Edge?, divisor: Bounds) -> Bool {
  a = dividend else return end is none
  if a.at.value().top == 0 { return end == dividend }
  b = (if is_outward(side, a.at.value()) { divisor.low } else { divisor.high })
    else return end is some(edge) and edge.at.value().top == 0 and not edge.is_closed
  if b.at.value().top == 0 { return end is none }
  end is some(edge)
    and edge.at.value().equals(a.at.value().over(b.at.value()))
    and edge.is_closed == (a.is_closed and b.is_closed)
}

// Whether the dividend's end, divided by y, lets the quotient reach z.
spec fn lets_reach(side: Side, z: Fraction, a: Edge, y: Fraction) -> Bool {
  y.top > 0 and outward(side, a.at.value().over(y), z) >= Int(not a.is_closed)
}

// For a dividend's end that's beyond 0, a small enough divisor reaches z.
spec fn small_divisor(side: Side, z: Fraction, a: Edge, divisor: Bounds, end: Edge?) -> Fraction {
  opaque

  require divisor.is_never_negative() and not divisor.is_only_zero()
  require is_edge_quotient(side, end, a, divisor), meets(side, z, end)
  require is_outward(side, a.at.value()), is_outward(side, z)
  claim divisor.holds(result) and lets_reach(side, z, a, result) by {
    if divisor.low is some(least) {
      enough = a.at.value().over(z)
      target = fraction.midpoint(least.at.value(), enough)
      fraction.quotient_sign(a.at.value(), z)
      fraction.signs_order(enough, least.at.value())
      if least.at.value().top != 0 and end is some(edge) {
        fraction.divisors_swap(a.at.value(), least.at.value(), z)
        fraction.compare_alike(z, edge.at.value(), a.at.value().over(least.at.value()))
      }

      prove order(enough, least.at.value()) >= Int(not (a.is_closed and least.is_closed))
      fraction.signs_order(target, least.at.value())
      prove result.top > 0
      fraction.chain(result, target, enough)
      fraction.divisors_swap(a.at.value(), result, z)
      if divisor.high is some(most) {
        fraction.chain(target, divisor.positive_member(), most.at.value())
      }
    }
  }

  least = divisor.low else return z
  target = fraction.midpoint(least.at.value(), a.at.value().over(z))
  if order(target, divisor.positive_member()) <= 0 { target } else { divisor.positive_member() }
}

// For a dividend's end that's short of 0, a large enough divisor reaches z.
spec fn large_divisor(side: Side, z: Fraction, a: Edge, divisor: Bounds, end: Edge?) -> Fraction {
  opaque

  require divisor.is_never_negative() and not divisor.is_only_zero()
  require is_edge_quotient(side, end, a, divisor), meets(side, z, end)
  require is_outward(side, a.at.value().negated())
  claim divisor.holds(result) and lets_reach(side, z, a, result)

  if end is some(edge) {
    proof fraction.signs_order(z, edge.at.value())
    if divisor.high is some(most) {
      proof {
        fraction.quotient_sign(a.at.value(), most.at.value())
        fraction.signs_order(edge.at.value(), a.at.value().over(most.at.value()))
      }
    }
  }

  prove is_outward(side, z.negated())
  enough = a.at.value().over(z)
  proof fraction.quotient_sign(a.at.value(), z)
  target = if divisor.high is some(most) {
    fraction.midpoint(enough, most.at.value())
  } else {
    fraction.more_than(enough)
  }

  proof {
    if divisor.high is some(most) and end is some(edge) {
      fraction.divisors_swap(a.at.value(), most.at.value(), z)
      fraction.compare_alike(z, edge.at.value(), a.at.value().over(most.at.value()))
    }
  }

  y = divisor.reaching(:high, target)
  proof {
    fraction.chain(y, target, enough)
    fraction.signs_order(y, enough)
    fraction.divisors_swap(a.at.value(), y, z)
  }

  y
}

proof fn reaches_with(side: Side, z: Fraction, dividend: Bounds, divisor: Bounds, y: Fraction) {
  require divisor.holds(y), y.top > 0
  require if dividend.end(side) is some(a) { lets_reach(side, z, a, y) }
  claim quotient_reaches(side, z, dividend, divisor)

  if dividend.end(side) is some(a) { fraction.divisor_moves_across(a.at.value(), y, z) }
  x = dividend.reaching(side, z.times(y))
  fraction.divisor_moves_across(x, y, z)
  prove outward(side, x.over(y), z) >= 0
}

proof fn quotient_is_reached(
  side: Side,
  z: Fraction,
  dividend: Bounds,
  divisor: Bounds,
  end: Edge?,
) {
  require divisor.is_never_negative() and not divisor.is_only_zero()
  require is_edge_quotient(side, end, dividend.end(side), divisor), meets(side, z, end)
  claim quotient_reaches(side, z, dividend, divisor)

  member = divisor.positive_member()
  if dividend.end(side) is some(a) {
    if is_outward(side, a.at.value().negated()) {
      reaches_with(side, z, dividend, divisor, large_divisor(side, z, a, divisor, end))
    } else if is_outward(side, a.at.value()) and is_outward(side, z) {
      reaches_with(side, z, dividend, divisor, small_divisor(side, z, a, divisor, end))
    } else {
      // The signs alone put the quotient beyond z.
      fraction.quotient_sign(a.at.value(), member)
      fraction.signs_order(a.at.value().over(member), z)
      fraction.signs_order(a.at.value(), z)
      reaches_with(side, z, dividend, divisor, member)
    }
  } else {
    reaches_with(side, z, dividend, divisor, member)
  }
}

proof fn negations_reach_alike(dividend: Bounds, divisor: Bounds, top: Bounds, bottom: Bounds) {
  require every x: Fraction { top.holds(x.negated()) == dividend.holds(x) }
  require every y: Fraction { bottom.holds(y.negated()) == divisor.holds(y) }
  claim every z: Fraction {
    if lies_among_quotients(z, top, bottom) { lies_among_quotients(z, dividend, divisor) }
  } by {
    prove every side: Side {
      every x: Fraction {
        every y: Fraction {
          if top.holds(x) and bottom.holds(y) and y.top != 0 and outward(side, x.over(y), z) >= 0 {
            quotient_reaches(side, z, dividend, divisor)
          }
        }
      }
    } by {
      prove x.negated().negated() == x and y.negated().negated() == y
      prove x.negated().over(y.negated()) == x.over(y)
    }
  }
}

// Some value that the bounds hold beyond 0 on this side.
spec fn Bounds.signed_member(self, side: Side) -> Fraction {
  opaque

  require if @end(side) is some(edge) { is_outward(side, edge.at.value()) }
  claim @holds(result) and is_outward(side, result)

  zero = fraction.whole(0)
  target = if @end(side) is some(edge) {
    fraction.midpoint(edge.at.value(), zero)
  } else {
    fraction.whole(if side is :low { -1 } else { 1 })
  }

  proof {
    if @end(side) is some(edge) { fraction.signs_order(zero, edge.at.value()) }
    fraction.signs_order(zero, target)
  }

  member = @reaching(side, target)
  proof fraction.signs_order(member, target)
  member
}

spec fn Bounds.nonzero_member(self) -> Fraction {
  opaque

  require not @is_only_zero()
  claim @holds(result) and result.top != 0

  @signed_member(if @is_never_negative() { :high } else { :low })
}

proof fn zero_is_reached(dividend: Bounds, divisor: Bounds) {
  require dividend.is_only_zero(), not divisor.is_only_zero()
  claim every z: Fraction {
    if dividend.holds(z) { lies_among_quotients(z, dividend, divisor) }
  } by {
    if dividend.holds(z) and dividend.low is some(low) and dividend.high is some(high) {
      y = divisor.nonzero_member()
      fraction.signs_order(z, low.at.value())
      fraction.signs_order(z, high.at.value())
      prove outward(:low, z.over(y), z) == 0 and outward(:high, z.over(y), z) == 0
    }
  }
}

proof fn everything_is_reached(dividend: Bounds, divisor: Bounds) {
  require not dividend.is_only_zero()
  require not divisor.is_never_negative(), not divisor.is_never_positive()
  claim every z: Fraction { lies_among_quotients(z, dividend, divisor) } by {
    reaches_near_zero(:low, z, dividend, divisor)

    // A divisor of the other sign reaches the other side.
    reaches_near_zero(:high, z, dividend, divisor)
  }
}

// A divisor that's close enough to 0, with the right sign, takes the quotient beyond any z.
proof fn reaches_near_zero(side: Side, z: Fraction, dividend: Bounds, divisor: Bounds) {
  require not dividend.is_only_zero()
  require not divisor.is_never_negative(), not divisor.is_never_positive()
  claim quotient_reaches(side, z, dividend, divisor)

  x = dividend.nonzero_member()
  far = if is_outward(side, z) {
    z
  } else {
    fraction.whole(if side is :low { -1 } else { 1 })
  }

  fraction.signs_order(far, z)
  enough = x.over(far)
  fraction.quotient_sign(x, far)
  under = divisor.signed_member(:low)
  over = divisor.signed_member(:high)
  y = if order(enough, under) < 0 { under } else if order(enough, over) > 0 { over } else { enough }
  fraction.signs_order(enough, over)
  holds_between(divisor, under, y, over)
  fraction.divisors_swap(x, y, far)
  fraction.chain(x.over(y), far, z)
}
