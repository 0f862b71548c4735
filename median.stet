// The median of amounts whose order may be unknown.

part of readings

// Returns none if there are no amounts. With an even number of them, it's the mean of the middle
// two.
pub fn median(amounts: [Amount]) -> Amount? {
  claim (result is none) == amounts.is_empty()
  claim if result is some(found) { counts_all(found.counts, amounts) }
  claim if result is some(found) {
    every xs: List<Fraction> {
      every a: Fraction {
        every b: Fraction {
          if are_possible(xs, amounts) and are_middle(a, b, xs) {
            found.bounds.holds(a.plus(b).over(whole(2)))
          }
        }
      }
    }
  }

  claim if result is some(found) {
    every z: Fraction {
      if found.bounds.holds(z) { lies_among_medians(z, amounts) }
    }
  }

  if amounts.is_empty() { return none }
  middle = Ranks { lower: (amounts.size - 1) / 2, upper: amounts.size / 2 }
  found = blend(amounts, middle, half())
  proof halves_make_median(amounts, found.bounds)
  found
}

fn half() -> Number {
  claim result.value() == whole(2).reciprocal()

  Number.of(2).reciprocal() else panic("2 isn't 0")
}

// Whether a and b would be in the middle if xs were sorted.
pub spec fn are_middle(a: Fraction, b: Fraction, xs: [Fraction]) -> Bool {
  ranks.has_rank(a, xs, (xs.size - 1) / 2) and ranks.has_rank(b, xs, xs.size / 2)
}

// Whether some possible median is at most z, and some is at least z.
pub spec fn lies_among_medians(z: Fraction, amounts: [Amount]) -> Bool {
  median_reaches(:low, z, amounts) and median_reaches(:high, z, amounts)
}

spec fn median_reaches(side: bounds.Side, z: Fraction, amounts: [Amount]) -> Bool {
  any xs: List<Fraction> {
    any a: Fraction {
      any b: Fraction {
        are_possible(xs, amounts)
          and are_middle(a, b, xs)
          and bounds.outward(side, a.plus(b).over(whole(2)), z) >= 0
      }
    }
  }
}
