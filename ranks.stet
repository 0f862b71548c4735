// Bounds the middle values of a list, though the order of the values may be unknown.
//
// When a value rises, the value at each rank rises or stays where it is. So that value is lowest
// when all are at their low ends, and highest when all are at their high ends.

part proofs/ranks, proofs/tight_ranks

import ./bounds { Bounds, Edge, Side, meets, meets_high, meets_low, outward }
import ./fraction { Fraction, order }

// Returns the bounds of the two middle values, which are the same one if the list's size is odd.
pub fn middle(all: [Bounds]) -> (Bounds, Bounds) {
  require not all.is_empty()

  claim every xs: List<Fraction> {
    every x: Fraction {
      if hold_each(all, xs) {
        (if has_rank(x, xs, (xs.size - 1) / 2) { result.0.holds(x) })
          and (if has_rank(x, xs, xs.size / 2) { result.1.holds(x) })
      }
    }
  }

  // The same true values take both middle values as far out as any two that the bounds hold.
  claim every side: Side {
    every a: Fraction {
      every b: Fraction {
        if result.0.holds(a) and result.1.holds(b) { middle_reaches(side, a, b, all) }
      }
    }
  } by {
    if result.0.holds(a) and result.1.holds(b) {
      middle_is_reached(side, a, b, all, result.0.end(side), result.1.end(side))
    }
  }

  (outer_low, inner_low) = middle_ends(all.map(each => each.low), :low)
  (outer_high, inner_high) = middle_ends(all.map(each => each.high), :high)
  proof {
    ends_hold(all, outer_low, inner_high, (all.size - 1) / 2)
    ends_hold(all, inner_low, outer_high, all.size / 2)
  }

  (joined(outer_low, inner_high), joined(inner_low, outer_high))
}

fn joined(low: Edge?, high: Edge?) -> Bounds {
  Bounds.between(low, high) else panic("the ends at one rank always leave room")
}

// Returns the middle two of one side's ends, with the one that's further out first.
fn middle_ends(ends: [Edge?], side: Side) -> (Edge?, Edge?) {
  require not ends.is_empty()

  claim end_has_rank(side, result.0, ends, (ends.size - 1) / 2)
  claim end_has_rank(side, result.1, ends, ends.size / 2)

  var sorted = copy ends
  sorted.sort_with((a, b) => compare_reach(side, a, b) > 0)
  outer = sorted[(ends.size - 1) / 2]
  inner = sorted[ends.size / 2]

  // The sort's own claims need a comparison that's proved to return, and one that multiplies big
  // numbers may run out of memory. So the claims above rest on this check.
  if not is_at_rank(side, outer, ends, (ends.size - 1) / 2)
      or not is_at_rank(side, inner, ends, ends.size / 2) {
    panic("the ends were sorted")
  }

  (outer, inner)
}

fn is_at_rank(side: Side, found: Edge?, ends: [Edge?], rank: Int) -> Bool {
  claim result == end_has_rank(side, found, ends, rank)

  var further = 0, as_far = 0
  for end in ends {
    comparison = compare_reach(side, end, found)
    if comparison > 0 { further += 1 }
    if comparison >= 0 { as_far += 1 }
  }

  further <= rank < as_far
}

// Is above 0 if the first end reaches further. A missing end reaches furthest. At the same number,
// a closed end reaches further than an open one.
fn compare_reach(side: Side, first: Edge?, second: Edge?) -> Int {
  claim (result > 0) == is_further(side, first, second)
  claim (result < 0) == is_further(side, second, first)

  b = second else return -Int(first is not none)
  a = first else return 1
  comparison = a.at.compare(b.at)
  if comparison == 0 { return Int(a.is_closed) - Int(b.is_closed) }
  match side {
    :low => -comparison
    :high => comparison
  }
}

// The claims above are written in terms of these definitions, which are never compiled.

pub spec fn hold_each(all: [Bounds], xs: [Fraction]) -> Bool {
  xs.size == all.size and every i in 0..xs.size { all[i].holds(xs[i]) }
}

// Whether x would be at this index if xs were sorted.
pub spec fn has_rank(x: Fraction, xs: [Fraction], rank: Int) -> Bool {
  xs.count(each => order(each, x) <= 0) > rank
    and xs.count(each => order(each, x) >= 0) >= xs.size - rank
}

pub spec fn middle_reaches(side: Side, a: Fraction, b: Fraction, all: [Bounds]) -> Bool {
  any xs: List<Fraction> {
    any x: Fraction {
      any y: Fraction {
        hold_each(all, xs)
          and has_rank(x, xs, (xs.size - 1) / 2)
          and has_rank(y, xs, xs.size / 2)
          and outward(side, x, a) >= 0
          and outward(side, y, b) >= 0
      }
    }
  }
}
