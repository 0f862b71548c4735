// Why bounds are no wider than they have to be. Each proof finds true values that reach a result.

part of bounds

internal spec fn Bounds.end(self, side: Side) -> Edge? {
  if side is :low { @low } else { @high }
}

// A value that the bounds hold, and that's at least as far out as the target on this side.
internal spec fn Bounds.reaching(self, side: Side, target: Fraction) -> Fraction {
  opaque

  require meets(side, target, @end(side))
  claim @holds(result) and outward(side, result, target) >= 0 by {
    if @low is some(low) { fraction.chain(target, @member(), low.at.value()) }
    if @high is some(high) { fraction.chain(target, @member(), high.at.value()) }
  }

  if outward(side, target, @member()) >= 0 { target } else { @member() }
}

spec data Operands { x: Fraction, y: Fraction }

spec fn is_edge_sum(sum: Edge?, first: Edge?, second: Edge?) -> Bool {
  a = first else return sum is none
  b = second else return sum is none
  sum is some(edge)
    and edge.at.value().equals(a.at.value().plus(b.at.value()))
    and edge.is_closed == (a.is_closed and b.is_closed)
}

// Splits z into an x that meets the first end, and a rest that meets the second.
spec fn split_sum(side: Side, z: Fraction, first: Edge?, second: Edge?, sum: Edge?) -> Fraction {
  opaque

  require is_edge_sum(sum, first, second), meets(side, z, sum)
  claim meets(side, result, first) and meets(side, z.minus(result), second) by {
    if second is some(b) {
      fraction.moves_across(result, b.at.value(), z)
      fraction.moves_across(b.at.value(), result, z)
      if first is some(a) and sum is some(edge) {
        fraction.moves_across(a.at.value(), b.at.value(), z)
        fraction.compare_alike(z, edge.at.value(), a.at.value().plus(b.at.value()))
      }
    }
  }

  match (first, second) {
    (some(a), some(b)) => fraction.midpoint(a.at.value(), z.minus(b.at.value()))
    (some(a), none) => if side is :low {
      fraction.more_than(a.at.value())
    } else {
      fraction.less_than(a.at.value())
    }
    (none, some(b)) => if side is :low {
      fraction.less_than(z.minus(b.at.value()))
    } else {
      fraction.more_than(z.minus(b.at.value()))
    }
    (none, none) => z
  }
}

// Two possible terms whose sum is at least as far out as z.
spec fn terms_reaching(
  side: Side,
  first: Bounds,
  second: Bounds,
  sum: Edge?,
  z: Fraction,
) -> Operands {
  opaque

  require is_edge_sum(sum, first.end(side), second.end(side)), meets(side, z, sum)
  claim first.holds(result.x) and second.holds(result.y)
  claim outward(side, result.x.plus(result.y), z) >= 0 by {
    x = split_sum(side, z, first.end(side), second.end(side), sum)
    fraction.sums_keep_order(result.x, result.y, x, z.minus(x))
    fraction.moves_across(z.minus(x), x, z)
    fraction.compare_alike(result.x.plus(result.y), x.plus(z.minus(x)), z)
  }

  x = split_sum(side, z, first.end(side), second.end(side), sum)
  Operands { x: first.reaching(side, x), y: second.reaching(side, z.minus(x)) }
}

proof fn holds_between(bounds: Bounds, a: Fraction, x: Fraction, b: Fraction) {
  require bounds.holds(a), bounds.holds(b), order(a, x) <= 0, order(x, b) <= 0
  claim bounds.holds(x)

  if bounds.low is some(low) { fraction.chain(x, a, low.at.value()) }
}

// Moves from terms whose sum is too low to terms whose sum is too high, one term at a time.
proof fn sum_is_reached(first: Bounds, second: Bounds, sum: Bounds, z: Fraction) {
  require is_edge_sum(sum.low, first.low, second.low),
    is_edge_sum(sum.high, first.high, second.high)
  require sum.holds(z)
  claim is_possible_sum(z, first, second)

  low = terms_reaching(:low, first, second, sum.low, z)
  high = terms_reaching(:high, first, second, sum.high, z)
  if order(high.x.plus(low.y), z) >= 0 {
    x = z.minus(low.y)
    fraction.moves_across(x, low.y, z)
    holds_between(first, low.x, x, high.x)
  } else {
    y = z.minus(high.x)
    fraction.moves_across(low.y, high.x, z)
    fraction.moves_across(high.y, high.x, z)
    fraction.moves_across(y, high.x, z)

    // The first term has gone all the way, so the second makes up the rest.
    holds_between(second, low.y, y, high.y)
  }
}
