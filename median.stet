// The median of amounts whose order may be unknown.

part of readings

// Returns none if there are no amounts. With an even number of them, it's the mean of the middle
// two.
pub fn median(amounts: [Amount]) -> Amount? {
  claim (result is none) == amounts.is_empty()
  claim if result is some(found) { counts_all(found.counts, amounts) }
  claim if result is some(found) {
    every xs: List<Fraction> {
      every a: Fraction {
        every b: Fraction {
          if are_possible(xs, amounts) and are_middle(a, b, xs) {
            found.bounds.holds(a.plus(b).over(whole(2)))
          }
        }
      }
    }
  }

  claim if result is some(found) {
    every z: Fraction {
      if found.bounds.holds(z) { lies_among_medians(z, amounts) }
    }
  }

  if amounts.is_empty() { return none }
  all = amounts.map(each => each.bounds)

  (lower, upper) =
    ranks.bounds_at(all, ranks.Ranks { lower: (all.size - 1) / 2, upper: all.size / 2 })
  measured = measured_portion(lower, amounts).plus(measured_portion(upper, amounts))
  counts = total_counts(amounts)
  sum = lower.plus(upper)
  average = sum.times(half())
  proof median_is_held(amounts, lower, upper, sum, average)
  proof median_is_reached(amounts, lower, upper, sum, average)
  Amount.from_parts(average, measured.times(half()), counts, convention => {
    substituted_median(amounts, convention)
  })
}

fn substituted_median(amounts: [Amount], convention: Convention) -> Number? {
  require not amounts.is_empty()

  var values = List<Number>()
  for each in amounts { values.push(try each.substituted(convention)) }
  values.sort_with((a, b) => a.compare(b) < 0)
  values[(values.size - 1) / 2].plus(values[values.size / 2]).times(half())
}

// Returns how much was measured of a middle value that has these bounds. If they're the bounds of
// some inputs, it has their measured portion. Otherwise it's not known which input it is.
fn measured_portion(middle: Bounds, amounts: [Amount]) -> Number {
  claim if middle.is_exact() { middle.holds(result.value()) }

  // A portion that isn't 0 is that of every input with these bounds. One with other bounds may
  // still be the true middle.
  claim if not middle.is_exact() and result.value() != whole(0) {
    amounts.any(each => each.bounds == middle)
      and amounts.all(each => each.bounds != middle or each.measured == result)
  }

  if middle.exact() is some(value) { return value }
  portions = amounts.filter_map(each => if each.bounds == middle { each.measured } else { none })
  if portions.first() is some(first) and portions.all(each => each == first) {
    first
  } else {
    Number.of(0)
  }
}

fn total_counts(amounts: [Amount]) -> Counts {
  claim counts_all(result, amounts)

  var counts = Counts()
  for each in amounts { counts = counts.plus(each.counts) }

  counts
}

fn half() -> Number {
  claim result.value() == whole(2).reciprocal()

  Number.of(2).reciprocal() else panic("2 isn't 0")
}

// Whether a and b would be in the middle if xs were sorted.
pub spec fn are_middle(a: Fraction, b: Fraction, xs: [Fraction]) -> Bool {
  ranks.has_rank(a, xs, (xs.size - 1) / 2) and ranks.has_rank(b, xs, xs.size / 2)
}

// Whether some possible median is at most z, and some is at least z.
pub spec fn lies_among_medians(z: Fraction, amounts: [Amount]) -> Bool {
  median_reaches(:low, z, amounts) and median_reaches(:high, z, amounts)
}

spec fn median_reaches(side: bounds.Side, z: Fraction, amounts: [Amount]) -> Bool {
  any xs: List<Fraction> {
    any a: Fraction {
      any b: Fraction {
        are_possible(xs, amounts)
          and are_middle(a, b, xs)
          and bounds.outward(side, a.plus(b).over(whole(2)), z) >= 0
      }
    }
  }
}
