// Bounds the middle values of a list, though the order of the values may be unknown.
//
// When a value rises, the value at each rank rises or stays where it is. So that value is lowest
// when all are at their low ends, and highest when all are at their high ends.

part proofs/ranks

import ./bounds { Bounds, Edge, Side, meets, meets_high, meets_low, outward }
import ./fraction { Fraction, order }

// Returns the bounds of the two middle values, which are the same one if the list's size is odd.
pub fn middle(all: [Bounds]) -> (Bounds, Bounds) {
  require not all.is_empty()

  claim every xs: List<Fraction> {
    every x: Fraction {
      if hold_each(all, xs) {
        (if has_rank(x, xs, (xs.size - 1) / 2) { result.0.holds(x) })
          and (if has_rank(x, xs, xs.size / 2) { result.1.holds(x) })
      }
    }
  }

  (outer_low, inner_low) = middle_ends(all.map(each => each.low), :low)
  (outer_high, inner_high) = middle_ends(all.map(each => each.high), :high)
  proof {
    ends_hold(all, outer_low, inner_high, (all.size - 1) / 2)
    ends_hold(all, inner_low, outer_high, all.size / 2)
  }

  (joined(outer_low, inner_high), joined(inner_low, outer_high))
}

fn joined(low: Edge?, high: Edge?) -> Bounds {
  Bounds.between(low, high) else panic("the ends at one rank always leave room")
}

// Returns the middle two of one side's ends, with the one that's further out first.
fn middle_ends(ends: [Edge?], side: Side) -> (Edge?, Edge?) {
  require not ends.is_empty()

  claim ends.count(end => is_further(side, end, result.0)) <= (ends.size - 1) / 2
  claim ends.count(end => is_further(side, end, result.1)) <= ends.size / 2

  var sorted = copy ends
  sorted.sort_with((a, b) => reaches_further(side, a, b))
  outer = sorted[(ends.size - 1) / 2]
  inner = sorted[ends.size / 2]

  // The sort's own claims need a comparison that's proved to return, and one that multiplies big
  // numbers may run out of memory. So the claims above rest on this check.
  if count_further(ends, side, outer) > (ends.size - 1) / 2
      or count_further(ends, side, inner) > ends.size / 2 {
    panic("the ends were sorted")
  }

  (outer, inner)
}

fn count_further(ends: [Edge?], side: Side, than: Edge?) -> Int {
  claim result == ends.count(end => is_further(side, end, than))

  var count = 0
  for end in ends {
    if reaches_further(side, end, than) { count += 1 }
  }

  count
}

// A missing end reaches furthest. At the same number, a closed end reaches further than an open
// one.
fn reaches_further(side: Side, first: Edge?, second: Edge?) -> Bool {
  claim result == is_further(side, first, second)

  b = second else return false
  a = first else return true
  comparison = a.at.compare(b.at)
  if comparison == 0 { return a.is_closed and not b.is_closed }
  match side {
    :low => comparison < 0
    :high => comparison > 0
  }
}

// The claims above are written in terms of these definitions, which are never compiled.

pub spec fn hold_each(all: [Bounds], xs: [Fraction]) -> Bool {
  xs.size == all.size and every i in 0..xs.size { all[i].holds(xs[i]) }
}

// Whether x would be at this index if xs were sorted.
pub spec fn has_rank(x: Fraction, xs: [Fraction], rank: Int) -> Bool {
  xs.count(each => order(each, x) <= 0) > rank
    and xs.count(each => order(each, x) >= 0) >= xs.size - rank
}
