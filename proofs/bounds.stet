part of bounds

// Some value that the bounds hold.
pub spec fn Bounds.member(self) -> Fraction {
  opaque

  claim @holds(result)

  match (@low, @high) {
    (some(low), some(high)) => fraction.midpoint(low.at.value(), high.at.value())
    (some(low), none) => fraction.more_than(low.at.value())
    (none, some(high)) => fraction.less_than(high.at.value())
    (none, none) => fraction.whole(0)
  }
}

proof fn reaches_under(bounds: Bounds, limit: Fraction) {
  require if bounds.low is some(low) { order(limit, low.at.value()) > 0 }

  claim any x: Fraction { bounds.holds(x) and order(x, limit) < 0 }

  member = bounds.member()
  if order(member, limit) >= 0 {
    x = if bounds.low is some(low) {
      fraction.midpoint(low.at.value(), limit)
    } else {
      fraction.less_than(limit)
    }

    fraction.chain(x, limit, member)
    if bounds.high is some(high) { fraction.chain(x, member, high.at.value()) }
    prove bounds.holds(x) and order(x, limit) < 0
  }
}

proof fn reaches_over(bounds: Bounds, limit: Fraction) {
  require if bounds.high is some(high) { order(limit, high.at.value()) < 0 }

  claim any x: Fraction { bounds.holds(x) and order(x, limit) > 0 }

  member = bounds.member()
  if order(member, limit) <= 0 {
    x = if bounds.high is some(high) {
      fraction.midpoint(limit, high.at.value())
    } else {
      fraction.more_than(limit)
    }

    fraction.chain(x, limit, member)
    if bounds.low is some(low) { fraction.chain(x, member, low.at.value()) }
    prove bounds.holds(x) and order(x, limit) > 0
  }
}

proof fn member_leaves_room(x: Fraction, low: Edge?, high: Edge?) {
  require meets_low(x, low), meets_high(x, high)
  claim leaves_room(low, high)

  if low is some(start) and high is some(end) {
    fraction.chain(end.at.value(), x, start.at.value())
  }
}

pub proof fn holds_equals(bounds: Bounds, x: Fraction, y: Fraction) {
  require bounds.holds(x), x.equals(y)
  claim bounds.holds(y)

  if bounds.low is some(low) { fraction.compare_alike(low.at.value(), x, y) }
  if bounds.high is some(high) { fraction.compare_alike(high.at.value(), x, y) }
}
