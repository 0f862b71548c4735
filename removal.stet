// The percentage of what came into a treatment works that didn't go out.

part of readings

// Returns (influent - effluent) / influent × 100. An influent that might be 0, such as "<5", is
// taken to be its other values. Returns none if it can't be above 0, since the formula would then
// make a gain look like a removal.
pub fn percent_removal(influent: Amount, effluent: Amount) -> Amount? {
  claim (result is not none) == any x: Fraction { influent.bounds.holds(x) and x.top > 0 }
  claim if result is some(found) {
    holds_removals(found.bounds, influent.bounds, effluent.bounds)
  }

  claim if result is some(found) {
    is_among_removals(found.bounds, influent.bounds, effluent.bounds)
  }

  claim if result is some(found) {
    if found.bounds.is_exact() {
      found.bounds.holds(found.measured.value())
    } else {
      found.measured.value() == whole(0)
    }
  }

  claim if result is some(found) { found.counts.is_sum(influent.counts, effluent.counts) }

  if not influent.verdict(Number.of(0)).may_be_over { return none }

  // This form uses the influent once. Using it twice would give it two true values.
  remaining = effluent.bounds.divided_by(influent.bounds) else panic("an influent of 0 was refused")
  all = Bounds.exactly(Number.of(100))
  deduction = remaining.times(Number.of(-100))
  range = all.plus(deduction)
  proof {
    removals_are_held(influent.bounds, effluent.bounds, remaining, all, deduction, range)
    removals_are_reached(influent.bounds, effluent.bounds, remaining, all, deduction, range)
  }

  // From the measured portions, an effluent that's too low to read would give 100% measured.
  measured = range.exact() else Number.of(0)

  Amount.from_parts(range, measured, influent.counts.plus(effluent.counts), convention => {
    came_in = try influent.substituted(convention)
    if came_in.sign() <= 0 { return none }
    went_out = try effluent.substituted(convention)
    (try came_in.minus(went_out).divided_by(came_in)).times(Number.of(100))
  })
}

// The claims above are written in terms of these definitions, which are never compiled.

pub spec fn removal_of(came_in: Fraction, went_out: Fraction) -> Fraction {
  came_in.minus(went_out).over(came_in).times(whole(100))
}

pub spec fn holds_removals(within: Bounds, influent: Bounds, effluent: Bounds) -> Bool {
  every x: Fraction {
    every y: Fraction {
      if influent.holds(x) and effluent.holds(y) and x.top != 0 { within.holds(removal_of(x, y)) }
    }
  }
}

// Whether, for each value within the bounds, some possible removal is as low and some is as high.
pub spec fn is_among_removals(within: Bounds, influent: Bounds, effluent: Bounds) -> Bool {
  every z: Fraction {
    if within.holds(z) {
      removal_reaches(:low, z, influent, effluent) and removal_reaches(:high, z, influent, effluent)
    }
  }
}

spec fn removal_reaches(
  side: bounds.Side,
  z: Fraction,
  influent: Bounds,
  effluent: Bounds,
) -> Bool {
  any x: Fraction {
    any y: Fraction {
      influent.holds(x)
        and effluent.holds(y)
        and x.top != 0
        and bounds.outward(side, removal_of(x, y), z) >= 0
    }
  }
}
