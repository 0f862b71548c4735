// A reading, or a result that was computed from readings.

import big { Nat }
import ./bounds {
  Bounds, Edge, Verdict, is_possible_product, is_possible_sum, lies_among_quotients,
}
import ./fraction { Fraction, order, whole }
import ./number { Number }
import ./reading { Reading, ReadingError, Scale, could_be, goes_below_zero }
import ./stand_in { Convention, StandIns, Substitute }

// A count has no limit, since it doubles each time that a calculation uses an amount twice.
pub type Count = Nat

// How many readings of each kind went into an amount.
pub data Counts { measured: Count, too_low: Count, too_high: Count }

pub fn Counts.new(measured: Size = 0, too_low: Size = 0, too_high: Size = 0) -> Counts {
  claim result.are(measured, too_low, too_high)

  Counts {
    measured: Nat.from_u64(u64(measured)),
    too_low: Nat.from_u64(u64(too_low)),
    too_high: Nat.from_u64(u64(too_high)),
  }
}

pub Counts is Shown {
  fn text(self) -> Text {
    "{@measured} measured, {@too_low} too low, {@too_high} too high"
  }
}

internal fn Counts.plus(self, other: Counts) -> Counts {
  Counts {
    measured: @measured.add(other.measured),
    too_low: @too_low.add(other.too_low),
    too_high: @too_high.add(other.too_high),
  }
}

pub type Amount {
  pub readonly bounds: Bounds,    // every value that the amount could have
  pub readonly measured: Number,  // the portion that was actually measured
  pub readonly counts: Counts,
  internal readonly stand_ins: StandIns<Number>,
}
  claim @stand_ins.are_kept() == not @bounds.is_exact()

pub Amount is Equal

pub Amount is Shown {
  fn text(self) -> Text { @bounds.describe() }
}

// Fails if the reading goes below 0 on a scale that doesn't. The scale has no default, since the
// reading may have come from a signed instrument.
pub fn Amount.of(reading: Reading, scale: Scale) -> Amount fails ReadingError {
  claim fails == (scale is :non_negative and goes_below_zero(reading))
  claim if succeeds {
    every x: Fraction { result.bounds.holds(x) == could_be(reading, scale, x) }
  }

  claim if succeeds {
    match reading {
      :measured(value) =>
        result.measured == value and result.counts.are(measured: 1, too_low: 0, too_high: 0)
      :less_than(_) | :at_most(_) => result.measured.value() == whole(0)
        and result.counts.are(measured: 0, too_low: 1, too_high: 0)
      :more_than(_) | :at_least(_) => result.measured.value() == whole(0)
        and result.counts.are(measured: 0, too_low: 0, too_high: 1)
    }
  }

  reading.check_scale(scale)
  match reading {
    :measured(value) => exactly(value, Counts(measured: 1))
    :less_than(limit) => too_low(Edge { at: limit, is_closed: false }, scale)
    :at_most(limit) => too_low(Edge { at: limit, is_closed: true }, scale)
    :more_than(limit) => too_high(Edge { at: limit, is_closed: false })
    :at_least(limit) => too_high(Edge { at: limit, is_closed: true })
  }
}

fn exactly(value: Number, take counts: Counts) -> Amount {
  Amount { bounds: Bounds.exactly(value), measured: value, counts, stand_ins: StandIns.for_exact() }
}

fn too_low(limit: Edge, scale: Scale) -> Amount {
  floor: Edge? = match scale {
    :non_negative => Edge { at: Number.of(0), is_closed: true }
    :signed => none
  }

  bounds = Bounds.between(floor, limit) else panic("a limit under the floor was refused")
  Amount.from_parts(bounds, Number.of(0), Counts(too_low: 1), each => each.below(limit.at))
}

fn too_high(limit: Edge) -> Amount {
  bounds = Bounds.between(limit, none) else panic("one end always leaves room")
  Amount.from_parts(bounds, Number.of(0), Counts(too_high: 1), _ => limit.at)
}

internal fn Amount.from_parts(
  take bounds: Bounds,
  take measured: Number,
  take counts: Counts,
  substitute: fn(Convention) -> Number?,
) -> Amount {
  stand_ins = StandIns<Number>.new(bounds.exact() is not none, substitute)
  Amount { bounds, measured, counts, stand_ins }
}

// The total of no readings, to start a running total from.
pub fn Amount.zero() -> Amount {
  claim every x: Fraction { result.bounds.holds(x) == x.equals(whole(0)) }
  claim result.measured.value() == whole(0)
  claim result.counts.are(0, 0, 0)

  exactly(Number.of(0), Counts())
}

// The portion that wasn't measured. Adding the measured portion to it gives the bounds.
pub fn Amount.unknown(self) -> Bounds {
  claim every x: Fraction { result.holds(x) == @bounds.holds(x.plus(@measured.value())) } by {
    if @bounds.low is some(end) and result.low is some(rest) {
      fraction.moves_across(x, @measured.value(), end.at.value())
      fraction.compare_alike(x, rest.at.value(), end.at.value().minus(@measured.value()))
    }

    if @bounds.high is some(end) and result.high is some(rest) {
      fraction.moves_across(x, @measured.value(), end.at.value())
      fraction.compare_alike(x, rest.at.value(), end.at.value().minus(@measured.value()))
    }
  }

  @bounds.plus(Bounds.exactly(@measured.negated()))
}

// Scales the amount, as for a dilution, a weight or a change of units. The factor may be negative.
pub fn Amount.times(self, factor: Number) -> Amount {
  claim every x: Fraction {
    if @bounds.holds(x) { result.bounds.holds(x.times(factor.value())) }
  }

  claim every z: Fraction {
    if result.bounds.holds(z) { is_possible_product(z, @bounds, factor.value()) }
  }

  claim result.measured.value().equals(@measured.value().times(factor.value()))
  claim result.counts == @counts

  Amount.from_parts(@bounds.times(factor), @measured.times(factor), copy @counts, convention => {
    (try @substituted(convention)).times(factor)
  })
}

pub fn Amount.plus(self, other: Amount) -> Amount {
  claim every x: Fraction {
    every y: Fraction {
      if @bounds.holds(x) and other.bounds.holds(y) { result.bounds.holds(x.plus(y)) }
    }
  }

  claim every z: Fraction {
    if result.bounds.holds(z) { is_possible_sum(z, @bounds, other.bounds) }
  }

  claim result.measured.value().equals(@measured.value().plus(other.measured.value()))
  claim result.counts.is_sum(@counts, other.counts)

  bounds = @bounds.plus(other.bounds)
  measured = @measured.plus(other.measured)
  Amount.from_parts(bounds, measured, @counts.plus(other.counts), convention => {
    (try @substituted(convention)).plus(try other.substituted(convention))
  })
}

// A divisor that might be 0, such as "<0.5", is taken to be its other values. Returns none if the
// divisor is exactly 0.
pub fn Amount.divided_by(self, divisor: Amount) -> Amount? {
  claim (result is none) == divisor.bounds.is_only_zero()
  claim if result is some(ratio) {
    every x: Fraction {
      every y: Fraction {
        if @bounds.holds(x) and divisor.bounds.holds(y) and y.top != 0 {
          ratio.bounds.holds(x.over(y))
        }
      }
    }
  }

  claim if result is some(ratio) {
    every z: Fraction {
      if ratio.bounds.holds(z) { lies_among_quotients(z, @bounds, divisor.bounds) }
    }
  }

  claim if result is some(ratio) {
    if divisor.bounds.is_exact() and divisor.bounds.low is some(only) {
      ratio.measured.value().equals(@measured.value().over(only.at.value()))
    } else {
      ratio.measured.value() == whole(0)
    }
  }

  claim if result is some(ratio) { ratio.counts.is_sum(@counts, divisor.counts) }

  bounds = try @bounds.divided_by(divisor.bounds)

  // With an unknown divisor, no part of the ratio has been measured.
  measured = if divisor.bounds.exact() is some(value) {
    @measured.divided_by(value) else panic("a divisor of exactly 0 was refused")
  } else {
    Number.of(0)
  }

  Amount.from_parts(bounds, measured, @counts.plus(divisor.counts), convention => {
    (try @substituted(convention)).divided_by(try divisor.substituted(convention))
  })
}

// Compares every value that the amount could have with a limit.
pub fn Amount.verdict(self, limit: Number) -> Verdict {
  claim every x: Fraction {
    if @bounds.holds(x) { result.allows(order(x, limit.value())) }
  }

  // It never hedges: each outcome that it leaves open is that of some value within the bounds.
  claim if result.allows(-1) {
    any x: Fraction { @bounds.holds(x) and order(x, limit.value()) < 0 }
  }

  claim if result.allows(0) { @bounds.holds(limit.value()) }
  claim if result.allows(1) {
    any x: Fraction { @bounds.holds(x) and order(x, limit.value()) > 0 }
  }

  @bounds.verdict(limit)
}

// Returns what the same calculation gives when each reading beyond a limit is replaced by the
// convention's number. Returns none if that divides by 0, or takes a share of a negative limit.
pub fn Amount.stand_in(self, convention: Convention) -> Substitute? {
  Substitute { value: try @substituted(convention), convention }
}

internal fn Amount.substituted(self, convention: Convention) -> Number? {
  @stand_ins.get(convention, () => @bounds.exact())
}

pub spec fn Counts.are(self, measured: Int, too_low: Int, too_high: Int) -> Bool {
  @measured.value() == measured and @too_low.value() == too_low and @too_high.value() == too_high
}

pub spec fn Counts.is_sum(self, first: Counts, second: Counts) -> Bool {
  @measured.value() == first.measured.value() + second.measured.value()
    and @too_low.value() == first.too_low.value() + second.too_low.value()
    and @too_high.value() == first.too_high.value() + second.too_high.value()
}
