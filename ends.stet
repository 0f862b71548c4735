// One side's ends of a list of amounts. A total adds them up, and a geometric mean multiplies them.

part of readings

// The result's end is closed only if all of theirs are, since every amount has to reach its own.
data GatheredEnds { numbers: List<Number>, are_closed: Bool }

// Returns none if any amount has no end on this side.
fn gather(ends: [Edge?]) -> GatheredEnds? {
  claim (result is not none) == ends.all(each => each is not none)
  claim if result is some(found) {
    values_of(found.numbers) == end_values(ends)
      and found.are_closed == ends.all(each => each is some(edge) and edge.is_closed)
  }

  var numbers = List<Number>(), are_closed = true
  for index, end in ends {
    invariant values_of(numbers) == end_values(ends[..index])

    edge = try end
    numbers.push(edge.at)
    are_closed = are_closed and edge.is_closed
  }

  GatheredEnds { numbers, are_closed }
}

// Claims about ends are written in terms of these definitions, which are never compiled.

spec fn ends_of(side: bounds.Side, amounts: [Amount]) -> [Edge?] {
  if side is :low {
    amounts.map(each => each.bounds.low)
  } else {
    amounts.map(each => each.bounds.high)
  }
}

spec fn end_values(ends: [Edge?]) -> [Fraction] {
  ends.map(end => if end is some(edge) { edge.at.value() } else { whole(0) })
}

// An Edge whose number needn't be in lowest terms.
spec data FractionEnd { at: Fraction, is_closed: Bool }

spec fn fraction_end(end: Edge?) -> FractionEnd? {
  edge = try end
  FractionEnd { at: edge.at.value(), is_closed: edge.is_closed }
}

spec fn is_within(side: bounds.Side, x: Fraction, end: FractionEnd?) -> Bool {
  edge = end else return true
  bounds.outward(side, x, edge.at) < Int(edge.is_closed)
}
