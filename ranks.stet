// Bounds the values at given ranks in a list, though the order of the values may be unknown.
//
// When a value rises, the value at each rank rises or stays where it is. So that value is lowest
// when all are at their low ends, and highest when all are at their high ends.

part proofs/ranks, proofs/tight_ranks

import ./bounds { Bounds, Edge, Side, meets, meets_high, meets_low, outward }
import ./fraction { Fraction, order }

// Two indexes into a list that's sorted with its lowest value first. They may be the same.
pub data Ranks { lower: Size, upper: Size }

// Returns the bounds of the values at the two ranks.
pub fn bounds_at(all: [Bounds], ranks: Ranks) -> (Bounds, Bounds) {
  require ranks.lower < all.size, ranks.upper < all.size

  claim every xs: List<Fraction> {
    every x: Fraction {
      if hold_each(all, xs) {
        (if has_rank(x, xs, ranks.lower) { result.0.holds(x) })
          and (if has_rank(x, xs, ranks.upper) { result.1.holds(x) })
      }
    }
  }

  // The same true values take both ranks as far out as any two values that the bounds hold.
  claim every side: Side {
    every a: Fraction {
      every b: Fraction {
        if result.0.holds(a) and result.1.holds(b) {
          ranks_reach(side, a, b, all, ranks.lower, ranks.upper)
        }
      }
    }
  } by {
    if result.0.holds(a) and result.1.holds(b) {
      ranks_are_reached(side, a, b, all, ranks, result.0.end(side), result.1.end(side))
    }
  }

  last = all.size - 1
  lows = ends_at(all.map(each => each.low), :low, ranks.lower, ranks.upper)
  highs = ends_at(all.map(each => each.high), :high, last - ranks.lower, last - ranks.upper)
  proof {
    ends_hold(all, lows.0, highs.0, ranks.lower)
    ends_hold(all, lows.1, highs.1, ranks.upper)
  }

  (joined(lows.0, highs.0), joined(lows.1, highs.1))
}

fn joined(low: Edge?, high: Edge?) -> Bounds {
  Bounds.between(low, high) else panic("the ends at one rank always leave room")
}

// Returns two of one side's ends, by their indexes when the one that's furthest out comes first.
fn ends_at(ends: [Edge?], side: Side, first: Size, second: Size) -> (Edge?, Edge?) {
  require first < ends.size, second < ends.size

  claim end_has_rank(side, result.0, ends, first)
  claim end_has_rank(side, result.1, ends, second)

  var sorted = copy ends
  sorted.sort_with((a, b) => compare_reach(side, a, b) > 0)
  found = (sorted[first], sorted[second])

  // The sort's own claims need a comparison that's proved to return, and one that multiplies big
  // numbers may run out of memory. So the claims above rest on this check.
  if not is_at_rank(side, found.0, ends, first) or not is_at_rank(side, found.1, ends, second) {
    panic("the ends were sorted")
  }

  found
}

fn is_at_rank(side: Side, found: Edge?, ends: [Edge?], rank: Int) -> Bool {
  claim result == end_has_rank(side, found, ends, rank)

  var further = 0, as_far = 0
  for end in ends {
    comparison = compare_reach(side, end, found)
    if comparison > 0 { further += 1 }
    if comparison >= 0 { as_far += 1 }
  }

  further <= rank < as_far
}

// Is above 0 if the first end reaches further. A missing end reaches furthest. At the same number,
// a closed end reaches further than an open one.
fn compare_reach(side: Side, first: Edge?, second: Edge?) -> Int {
  claim (result > 0) == is_further(side, first, second)
  claim (result < 0) == is_further(side, second, first)

  b = second else return -Int(first is not none)
  a = first else return 1
  comparison = a.at.compare(b.at)
  if comparison == 0 { return Int(a.is_closed) - Int(b.is_closed) }
  match side {
    :low => -comparison
    :high => comparison
  }
}

// The claims above are written in terms of these definitions, which are never compiled.

pub spec fn hold_each(all: [Bounds], xs: [Fraction]) -> Bool {
  xs.size == all.size and every i in 0..xs.size { all[i].holds(xs[i]) }
}

// Whether x would be at this index if xs were sorted.
pub spec fn has_rank(x: Fraction, xs: [Fraction], rank: Int) -> Bool {
  xs.count(each => order(each, x) <= 0) > rank
    and xs.count(each => order(each, x) >= 0) >= xs.size - rank
}

pub spec fn ranks_reach(
  side: Side,
  a: Fraction,
  b: Fraction,
  all: [Bounds],
  lower: Int,
  upper: Int,
) -> Bool {
  any xs: List<Fraction> {
    any x: Fraction {
      any y: Fraction {
        hold_each(all, xs)
          and has_rank(x, xs, lower)
          and has_rank(y, xs, upper)
          and outward(side, x, a) >= 0
          and outward(side, y, b) >= 0
      }
    }
  }
}
