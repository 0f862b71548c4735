// Why 100 less 100 times the ratio of effluent to influent has just the bounds of the removal.

part of readings

// The removal, if this share of the influent remains.
spec fn removal_leaving(share: Fraction) -> Fraction { whole(100).plus(share.times(whole(-100))) }

proof fn removal_forms_agree(x: Fraction, y: Fraction) {
  require x.top != 0
  claim removal_leaving(y.over(x)).equals(removal_of(x, y))
}

// The more that remains, the less was removed.
proof fn removal_flips_order(x: Fraction, y: Fraction, share: Fraction, z: Fraction) {
  require x.top != 0, removal_leaving(share).equals(z)
  claim order(removal_of(x, y), z) == order(share, y.over(x))

  removal_forms_agree(x, y)
  fraction.products_follow_sign(y.over(x), share, whole(-100))
  fraction.sums_keep_order(
    whole(100),
    y.over(x).times(whole(-100)),
    whole(100),
    share.times(whole(-100)),
  )
  fraction.compare_alike(removal_leaving(y.over(x)), removal_leaving(share), z)
}

proof fn removals_are_held(
  influent: Bounds,
  effluent: Bounds,
  remaining: Bounds,
  all: Bounds,
  deduction: Bounds,
  range: Bounds,
) {
  require every y: Fraction {
    every x: Fraction {
      if effluent.holds(y) and influent.holds(x) and x.top != 0 { remaining.holds(y.over(x)) }
    }
  }

  require all.holds(whole(100))
  require every share: Fraction {
    if remaining.holds(share) { deduction.holds(share.times(whole(-100))) }
  }

  require every a: Fraction {
    every b: Fraction {
      if all.holds(a) and deduction.holds(b) { range.holds(a.plus(b)) }
    }
  }

  claim holds_removals(range, influent, effluent)

  prove every x: Fraction {
    every y: Fraction {
      if influent.holds(x) and effluent.holds(y) and x.top != 0 { range.holds(removal_of(x, y)) }
    }
  } by {
    if influent.holds(x) and effluent.holds(y) and x.top != 0 {
      removal_forms_agree(x, y)
      bounds.holds_equals(range, removal_leaving(y.over(x)), removal_of(x, y))
    }
  }
}

proof fn share_reaches(share: Fraction, z: Fraction, influent: Bounds, effluent: Bounds) {
  require bounds.lies_among_quotients(share, effluent, influent), removal_leaving(share).equals(z)
  claim removal_reaches(:low, z, influent, effluent)
    and removal_reaches(:high, z, influent, effluent)

  prove every x: Fraction {
    every y: Fraction {
      if effluent.holds(y) and influent.holds(x) and x.top != 0 {
        (if order(y.over(x), share) >= 0 { removal_reaches(:low, z, influent, effluent) })
          and (if order(share, y.over(x)) >= 0 { removal_reaches(:high, z, influent, effluent) })
      }
    }
  } by {
    if x.top != 0 { removal_flips_order(x, y, share, z) }
  }
}

proof fn removals_are_reached(
  influent: Bounds,
  effluent: Bounds,
  remaining: Bounds,
  all: Bounds,
  deduction: Bounds,
  range: Bounds,
) {
  require every share: Fraction {
    if remaining.holds(share) { bounds.lies_among_quotients(share, effluent, influent) }
  }

  require every a: Fraction { all.holds(a) == a.equals(whole(100)) }
  require every b: Fraction {
    if deduction.holds(b) { bounds.is_possible_product(b, remaining, whole(-100)) }
  }

  require every z: Fraction {
    if range.holds(z) { bounds.is_possible_sum(z, all, deduction) }
  }

  claim is_among_removals(range, influent, effluent)

  prove every z: Fraction {
    every a: Fraction {
      every b: Fraction {
        every share: Fraction {
          if all.holds(a)
              and a.plus(b).equals(z)
              and remaining.holds(share)
              and share.times(whole(-100)).equals(b) {
            removal_reaches(:low, z, influent, effluent)
              and removal_reaches(:high, z, influent, effluent)
          }
        }
      }
    }
  } by {
    if all.holds(a)
        and a.plus(b).equals(z)
        and remaining.holds(share)
        and share.times(whole(-100)).equals(b) {
      fraction.equal_sums(z, a, b, whole(100), share.times(whole(-100)))
      share_reaches(share, z, influent, effluent)
    }
  }
}
