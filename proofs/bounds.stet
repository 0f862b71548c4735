part of bounds

// Some value that the bounds hold.
pub spec fn Bounds.member(self) -> Fraction {
  opaque

  claim @holds(result)

  match (@low, @high) {
    (some(low), some(high)) => fraction.midpoint(low.at.value(), high.at.value())
    (some(low), none) => fraction.more_than(low.at.value())
    (none, some(high)) => fraction.less_than(high.at.value())
    (none, none) => fraction.whole(0)
  }
}

internal proof fn holds_two(bounds: Bounds) {
  require not bounds.is_exact()

  claim any x: Fraction {
    any y: Fraction { bounds.holds(x) and bounds.holds(y) and order(x, y) < 0 }
  }

  y = bounds.member()
  reaches_under(bounds, y)
}

proof fn reaches_under(bounds: Bounds, limit: Fraction) {
  require if bounds.low is some(low) { order(limit, low.at.value()) > 0 }

  claim any x: Fraction { bounds.holds(x) and order(x, limit) < 0 }

  member = bounds.member()
  if order(member, limit) >= 0 {
    x = if bounds.low is some(low) {
      fraction.midpoint(low.at.value(), limit)
    } else {
      fraction.less_than(limit)
    }

    if bounds.high is some(high) { fraction.chain(x, member, high.at.value()) }
  }
}

proof fn reaches_over(bounds: Bounds, limit: Fraction) {
  require if bounds.high is some(high) { order(limit, high.at.value()) < 0 }

  claim any x: Fraction { bounds.holds(x) and order(x, limit) > 0 }

  member = bounds.member()
  if order(member, limit) <= 0 {
    x = if bounds.high is some(high) {
      fraction.midpoint(limit, high.at.value())
    } else {
      fraction.more_than(limit)
    }

    fraction.chain(x, limit, member)
  }
}

proof fn member_leaves_room(x: Fraction, low: Edge?, high: Edge?) {
  require meets_low(x, low), meets_high(x, high)
  claim leaves_room(low, high)
}

pub proof fn holds_equals(bounds: Bounds, x: Fraction, y: Fraction) {
  require bounds.holds(x), x.equals(y)
  claim bounds.holds(y)
}

spec fn Bounds.positive_member(self) -> Fraction {
  opaque

  require @is_never_negative() and not @is_only_zero()
  claim @holds(result) and result.top > 0 by {
    if @low is some(low) {
      fraction.signs_order(result, low.at.value())
      if @high is some(high) { fraction.signs_order(high.at.value(), low.at.value()) }
    }
  }

  low = @low else return fraction.whole(1)
  high = @high else return fraction.more_than(low.at.value())
  fraction.midpoint(low.at.value(), high.at.value())
}

// Leads from x / y to an end of the quotient, first by changing x and then by changing y.
proof fn quotient_orders(x: Fraction, y: Fraction, edge: Edge, divisor: Bounds, end: Edge) {
  require y.top > 0

  spec a = edge.at.value()
  spec q = x.over(y)
  spec e = end.at.value()
  claim a.over(y).top.sign() == a.top.sign()
  claim if order(x, a) <= 0 and order(a.over(y), e) <= 0 {
    order(q, e) == min(order(x, a), order(a.over(y), e))
  }

  claim if order(x, a) >= 0 and order(a.over(y), e) >= 0 {
    order(q, e) == max(order(x, a), order(a.over(y), e))
  }

  claim if e.top == 0 { order(a.over(y), e) == a.top.sign() }
  claim if divisor.low is some(least) { divides_in_order(a, y, least.at.value(), e) }
  claim if divisor.high is some(most) { divides_in_order(a, y, most.at.value(), e) }
  claim if divisor.high is some(most) and divisor.holds(y) { most.at.value().top > 0 }

  fraction.products_follow_sign(x, a, y.reciprocal())

  // The quotient's end comes from one end of the divisor or the other.
  if divisor.low is some(least) { divides(a, y, least.at.value(), e) }
  if divisor.high is some(most) { divides(a, y, most.at.value(), e) }
}

spec fn divides_in_order(a: Fraction, y: Fraction, divisor: Fraction, quotient: Fraction) -> Bool {
  if divisor.top > 0 and quotient.equals(a.over(divisor)) and a.top != 0 {
    order(a.over(y), quotient) == if a.top > 0 { order(divisor, y) } else { order(y, divisor) }
  } else {
    true
  }
}

proof fn divides(a: Fraction, y: Fraction, divisor: Fraction, quotient: Fraction) {
  require y.top > 0
  claim divides_in_order(a, y, divisor, quotient)

  if divisor.top > 0 and quotient.equals(a.over(divisor)) {
    fraction.quotients_shrink(a, y, divisor)
  }
}

proof fn quotient_cases(dividend: Bounds, divisor: Bounds) {
  claim every y: Fraction {
    if divisor.holds(y) and divisor.is_never_negative() { y.top >= 0 }
  }

  claim every y: Fraction {
    if divisor.holds(y) and divisor.is_never_positive() { y.top <= 0 }
  }

  claim every x: Fraction {
    every y: Fraction { x.negated().over(y.negated()) == x.over(y) }
  }

  claim every x: Fraction {
    every y: Fraction {
      if dividend.is_only_zero() and dividend.holds(x) { dividend.holds(x.over(y)) }
    }
  } by {
    if dividend.is_only_zero()
        and dividend.holds(x)
        and dividend.low is some(low)
        and dividend.high is some(high) {
      fraction.signs_order(x, low.at.value())
      prove x.top == 0
    }
  }
}
