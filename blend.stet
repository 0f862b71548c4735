// Blends the values at two ranks, for a median or a percentile.

part of readings

// Returns the value that's this share of the way from the lower rank's value to the upper's.
fn blend(amounts: [Amount], at: Ranks, share: Number) -> Amount {
  require at.lower < amounts.size, at.upper < amounts.size
  proved require is_share(share.value())

  claim counts_all(result.counts, amounts)
  claim holds_blends(result.bounds, amounts, at.lower, at.upper, share.value())
  claim is_among_blends(result.bounds, amounts, at.lower, at.upper, share.value())

  (lower, upper) = ranks.bounds_at(amounts.map(each => each.bounds), at)
  rest = Number.of(1).minus(share)
  lower_part = lower.times(rest)
  upper_part = upper.times(share)
  sum = lower_part.plus(upper_part)
  proof {
    blend_is_held(
      amounts,
      at,
      share.value(),
      rest.value(),
      lower,
      upper,
      lower_part,
      upper_part,
      sum,
    )
    blend_is_reached(
      amounts,
      at,
      share.value(),
      rest.value(),
      lower,
      upper,
      lower_part,
      upper_part,
      sum,
    )
  }

  measured = part_way(measured_portion(lower, amounts), measured_portion(upper, amounts), share)
  Amount.from_parts(sum, measured, total_counts(amounts), convention => {
    var values = try substituted_each(amounts, convention)
    values.sort_with((a, b) => a.compare(b) < 0)
    part_way(values[at.lower], values[at.upper], share)
  })
}

fn part_way(from: Number, to: Number, share: Number) -> Number {
  from.times(Number.of(1).minus(share)).plus(to.times(share))
}

// Returns how much was measured of the value at a rank, which has these bounds. If they're those of
// some inputs, it has their measured portion. Otherwise it's not known which input it is.
fn measured_portion(ranked: Bounds, amounts: [Amount]) -> Number {
  claim if ranked.is_exact() { ranked.holds(result.value()) }

  // A portion that isn't 0 is that of every input with these bounds. One with other bounds may
  // still be the one at that rank.
  claim if not ranked.is_exact() and result.value() != whole(0) {
    amounts.any(each => each.bounds == ranked)
      and amounts.all(each => each.bounds != ranked or each.measured == result)
  }

  if ranked.exact() is some(value) { return value }
  portions = amounts.filter_map(each => if each.bounds == ranked { each.measured } else { none })
  if portions.first() is some(first) and portions.all(each => each == first) {
    first
  } else {
    Number.of(0)
  }
}

// The claims above are written in terms of these definitions, which are never compiled.

spec fn is_share(x: Fraction) -> Bool { 0 <= x.top <= x.bottom }

pub spec fn blended(a: Fraction, b: Fraction, share: Fraction) -> Fraction {
  a.times(whole(1).minus(share)).plus(b.times(share))
}

spec fn holds_blends(
  within: Bounds,
  amounts: [Amount],
  lower: Int,
  upper: Int,
  share: Fraction,
) -> Bool {
  every xs: List<Fraction> {
    every a: Fraction {
      every b: Fraction {
        if are_possible(xs, amounts)
            and ranks.has_rank(a, xs, lower)
            and ranks.has_rank(b, xs, upper) {
          within.holds(blended(a, b, share))
        }
      }
    }
  }
}

// Whether, for each value within the bounds, some possible blend is as low and some is as high.
spec fn is_among_blends(
  within: Bounds,
  amounts: [Amount],
  lower: Int,
  upper: Int,
  share: Fraction,
) -> Bool {
  every z: Fraction {
    if within.holds(z) {
      blend_reaches(:low, z, amounts, lower, upper, share)
        and blend_reaches(:high, z, amounts, lower, upper, share)
    }
  }
}

spec fn blend_reaches(
  side: bounds.Side,
  z: Fraction,
  amounts: [Amount],
  lower: Int,
  upper: Int,
  share: Fraction,
) -> Bool {
  any xs: List<Fraction> {
    any a: Fraction {
      any b: Fraction {
        are_possible(xs, amounts)
          and ranks.has_rank(a, xs, lower)
          and ranks.has_rank(b, xs, upper)
          and bounds.outward(side, blended(a, b, share), z) >= 0
      }
    }
  }
}
