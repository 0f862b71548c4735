// Why the bounds of the values at two ranks are no wider than they have to be.

part of ranks

// How many of the values are at least as far out as x.
spec fn count_reaching(side: Side, xs: [Fraction], x: Fraction) -> Int {
  if side is :low {
    xs.count(each => order(each, x) <= 0)
  } else {
    xs.count(each => order(each, x) >= 0)
  }
}

proof fn counts_compare(xs: [Fraction], a: Fraction, b: Fraction) {
  require order(a, b) <= 0
  claim count_reaching(:low, xs, a) <= count_reaching(:low, xs, b)
  claim count_reaching(:high, xs, a) >= count_reaching(:high, xs, b)
  claim if order(a, b) < 0 {
    count_reaching(:low, xs, a) + count_reaching(:high, xs, b) <= xs.size
  }

  if xs.last() is some(last) { counts_compare(xs[..xs.size - 1], a, b) }
}

// Every list has a value at each rank, so no claim about one is empty.
spec fn at_rank(xs: [Fraction], rank: Int) -> Fraction {
  opaque

  require 0 <= rank < xs.size
  decreases xs.size
  claim has_rank(result, xs, rank)

  rest = xs[..xs.size - 1]
  last = xs[xs.size - 1]
  if rank > 0 {
    before = at_rank(rest, rank - 1)
    if order(last, before) <= 0 { return before }
    proof counts_compare(rest, before, last)
  }

  if rank < rest.size {
    after = at_rank(rest, rank)
    if order(last, after) >= 0 { return after }
    proof counts_compare(rest, last, after)
  }

  last
}

// A value within the bounds that's as far out as a and as b, or as whichever of them it can be.
spec fn pushed(side: Side, within: Bounds, a: Fraction, b: Fraction) -> Fraction {
  opaque

  claim within.holds(result)
  claim if meets(side, a, within.end(side)) { outward(side, result, a) >= 0 } by {
    fraction.chain(result, b, a)
  }

  claim if meets(side, b, within.end(side)) { outward(side, result, b) >= 0 } by {
    fraction.chain(result, a, b)
  }

  (far, near) = if outward(side, a, b) >= 0 { (a, b) } else { (b, a) }
  if meets(side, far, within.end(side)) { return within.reaching(side, far) }
  if meets(side, near, within.end(side)) { within.reaching(side, near) } else { within.member() }
}

// If x meets an end, it meets each end that's as far out, and so those values reach x.
proof fn met_end(side: Side, ends: [Edge?], xs: [Fraction], x: Fraction, met: Edge?) {
  require xs.size == ends.size, meets(side, x, met)
  require every i in 0..xs.size {
    if meets(side, x, ends[i]) { outward(side, xs[i], x) >= 0 }
  }

  claim count_reaching(side, xs, x) >= ends.count(end => not is_further(side, met, end))

  if xs.size > 0 {
    last = xs.size - 1
    met_end(side, ends[..last], xs[..last], x, met)
    if ends[last] is some(own) and met is some(edge) {
      fraction.chain(x, edge.at.value(), own.at.value())
    }
  }
}

proof fn rank_reaches(side: Side, xs: [Fraction], rank: Int, x: Fraction) {
  require 0 <= rank < xs.size
  require count_reaching(side, xs, x) > if side is :low { rank } else { xs.size - 1 - rank }
  claim outward(side, at_rank(xs, rank), x) >= 0

  found = at_rank(xs, rank)
  if order(x, found) <= 0 { counts_compare(xs, x, found) } else { counts_compare(xs, found, x) }
}

proof fn ranks_are_reached(
  side: Side,
  a: Fraction,
  b: Fraction,
  all: [Bounds],
  ranks: Ranks,
  a_end: Edge?,
  b_end: Edge?,
) {
  spec ends = if side is :low { all.map(each => each.low) } else { all.map(each => each.high) }
  spec last = all.size - 1

  require ranks.lower <= last, ranks.upper <= last, all.size <= Size.max_items()
  require meets(side, a, a_end),
    end_has_rank(side, a_end, ends, if side is :low { ranks.lower } else { last - ranks.lower })
  require meets(side, b, b_end),
    end_has_rank(side, b_end, ends, if side is :low { ranks.upper } else { last - ranks.upper })

  claim ranks_reach(side, a, b, all, ranks.lower, ranks.upper)

  xs = all.map(each => pushed(side, each, a, b))
  met_end(side, ends, xs, a, a_end)
  met_end(side, ends, xs, b, b_end)
  rank_reaches(side, xs, ranks.lower, a)
  rank_reaches(side, xs, ranks.upper, b)
}
