part of ranks

spec fn is_further(side: Side, first: Edge?, second: Edge?) -> Bool {
  b = second else return false
  a = first else return true
  outward(side, a.at.value(), b.at.value()) > -Int(a.is_closed and not b.is_closed)
}

// Whether `found` would be at this index if the ends were sorted with the furthest first.
spec fn end_has_rank(side: Side, found: Edge?, ends: [Edge?], rank: Int) -> Bool {
  ends.count(end => is_further(side, end, found)) <= rank
    and ends.count(end => not is_further(side, found, end)) > rank
}

proof fn ends_hold(all: [Bounds], low: Edge?, high: Edge?, rank: Int) {
  require all.map(each => each.low).count(end => is_further(:low, end, low)) <= rank
  require all.map(each => each.high).count(end => is_further(:high, end, high)) < all.size - rank
  claim every xs: List<Fraction> {
    every x: Fraction {
      if hold_each(all, xs) and has_rank(x, xs, rank) { meets_low(x, low) and meets_high(x, high) }
    }
  } by {
    if hold_each(all, xs) {
      if not meets_low(x, low) { missed_end(:low, all.map(each => each.low), xs, x, low) }
      if not meets_high(x, high) { missed_end(:high, all.map(each => each.high), xs, x, high) }
    }
  }
}

// If x is beyond an end, then so is each value from x outward, and so are those values' own ends.
proof fn missed_end(side: Side, ends: [Edge?], xs: [Fraction], x: Fraction, missed: Edge?) {
  require xs.size == ends.size, every i in 0..xs.size { meets(side, xs[i], ends[i]) }
  require not meets(side, x, missed)

  spec further = ends.count(end => is_further(side, end, missed))
  claim if side is :low { xs.count(each => order(each, x) <= 0) <= further }
  claim if side is :high { xs.count(each => order(each, x) >= 0) <= further }

  if xs.size > 0 {
    last = xs.size - 1
    missed_end(side, ends[..last], xs[..last], x, missed)
    if ends[last] is some(own) and missed is some(edge) {
      fraction.chain(own.at.value(), xs[last], x)
      fraction.chain(own.at.value(), x, edge.at.value())
    }
  }
}
