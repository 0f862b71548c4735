// The values that something could have: a range whose ends are each open, closed or missing.

part proofs/bounds, proofs/tight, proofs/tight_ratios

import ./fraction { Fraction, order }
import ./number { Digits, Number, default_digits }

// One end of a range. A closed end is itself a possible value.
pub data Edge { at: Number, is_closed: Bool }

internal type Side = low | high

// An end that's none means that there's no bound on that side.
pub type Bounds { pub readonly low: Edge?, pub readonly high: Edge? }
  claim leaves_room(@low, @high)

pub Bounds is Equal

// Returns none if no value lies between the ends.
pub fn Bounds.between(low: Edge?, high: Edge?) -> Bounds? {
  claim (result is not none) == leaves_room(low, high)
  claim if result is some(bounds) { bounds.low == low and bounds.high == high }

  if low is some(start) and high is some(end) {
    gap = end.at.compare(start.at)
    if gap < 0 or (gap == 0 and not (start.is_closed and end.is_closed)) { return none }
  }

  Bounds { low, high }
}

pub fn Bounds.exactly(value: Number) -> Bounds {
  claim every x: Fraction { result.holds(x) == x.equals(value.value()) }

  Bounds { low: Edge { at: value, is_closed: true }, high: Edge { at: value, is_closed: true } }
}

// Returns the value, if only one is possible.
pub fn Bounds.exact(self) -> Number? {
  claim (result is not none) == @is_exact()
  claim if result is some(value) {
    every x: Fraction { @holds(x) == x.equals(value.value()) }
  }

  claim if result is none {
    any x: Fraction {
      any y: Fraction { @holds(x) and @holds(y) and order(x, y) < 0 }
    }
  } by {
    holds_two(self)
  }

  low = try @low
  high = try @high

  // Every calculation asks this of its result, and `compare` would multiply two long fractions.
  proof high.at.equals_by_value(low.at)
  if high.at == low.at { low.at } else { none }
}

pub fn Bounds.contains(self, value: Number) -> Bool {
  claim result == @holds(value.value())

  if @low is some(low) and value.compare(low.at) < Int(not low.is_closed) { return false }
  if @high is some(high) and value.compare(high.at) > -Int(not high.is_closed) { return false }
  true
}

pub fn Bounds.plus(self, other: Bounds) -> Bounds {
  claim every x: Fraction {
    every y: Fraction {
      if @holds(x) and other.holds(y) { result.holds(x.plus(y)) }
    }
  }

  claim every z: Fraction {
    if result.holds(z) { is_possible_sum(z, self, other) }
  } by {
    if result.holds(z) { sum_is_reached(self, other, result, z) }
  }

  low = edge_sum(@low, other.low)
  high = edge_sum(@high, other.high)
  proof member_leaves_room(@member().plus(other.member()), low, high)
  Bounds { low, high }
}

// A sum only reaches its end if both terms reach theirs.
fn edge_sum(first: Edge?, second: Edge?) -> Edge? {
  claim every x: Fraction {
    every y: Fraction {
      (if meets_low(x, first) and meets_low(y, second) { meets_low(x.plus(y), result) })
        and (if meets_high(x, first) and meets_high(y, second) { meets_high(x.plus(y), result) })
    }
  } by {
    if first is some(a) and second is some(b) and result is some(sum) {
      fraction.sums_keep_order(x, y, a.at.value(), b.at.value())
      fraction.compare_alike(x.plus(y), sum.at.value(), a.at.value().plus(b.at.value()))
    }
  }

  a = try first
  b = try second
  Edge { at: a.at.plus(b.at), is_closed: a.is_closed and b.is_closed }
}

pub fn Bounds.times(self, factor: Number) -> Bounds {
  claim every x: Fraction {
    if @holds(x) { result.holds(x.times(factor.value())) }
  }

  claim every z: Fraction {
    if result.holds(z) { is_possible_product(z, self, factor.value()) }
  } by {
    if factor.value().top == 0 {
      product = @member().times(factor.value())
      fraction.chain(product, factor.value(), z)
    } else {
      x = z.over(factor.value())
      fraction.division_is_undone(z, factor.value())
      if result.holds(z) { holds_equals(result, z, x.times(factor.value())) }
    }
  }

  if factor.sign() == 0 { return Bounds.exactly(factor) }
  from_low = edge_times(@low, factor)
  from_high = edge_times(@high, factor)
  (low, high) = if factor.sign() > 0 { (from_low, from_high) } else { (from_high, from_low) }
  proof member_leaves_room(@member().times(factor.value()), low, high)
  Bounds { low, high }
}

fn edge_times(edge: Edge?, factor: Number) -> Edge? {
  claim every x: Fraction {
    product = x.times(factor.value())
    if factor.value().top > 0 {
      meets_low(product, result) == meets_low(x, edge)
        and meets_high(product, result) == meets_high(x, edge)
    } else if factor.value().top < 0 {
      meets_high(product, result) == meets_low(x, edge)
        and meets_low(product, result) == meets_high(x, edge)
    }
  } by {
    if edge is some(before) and result is some(after) {
      fraction.products_follow_sign(x, before.at.value(), factor.value())
    }
  }

  Edge { at, is_closed } = try edge
  Edge { at: at.times(factor), is_closed }
}

// Bounds the quotients that exist, so a divisor that might be 0 is taken to be its other values.
// Returns none if it has no others.
pub fn Bounds.divided_by(self, divisor: Bounds) -> Bounds? {
  claim (result is none) == divisor.is_only_zero()
  claim if result is some(quotient) {
    every x: Fraction {
      every y: Fraction {
        if @holds(x) and divisor.holds(y) and y.top != 0 { quotient.holds(x.over(y)) }
      }
    }
  } by {
    quotient_cases(self, divisor)
  }

  claim if result is some(quotient) {
    every z: Fraction {
      if quotient.holds(z) { lies_among_quotients(z, self, divisor) }
    }
  }

  if divisor.is_only_zero() { return none }
  if @is_only_zero() {
    proof zero_is_reached(self, divisor)
    return self
  }

  if divisor.is_never_negative() { return @over_positive(divisor) }
  if divisor.is_never_positive() {
    (top, bottom) = (@negated(), divisor.negated())
    proof negations_reach_alike(self, divisor, top, bottom)
    return top.over_positive(bottom)
  }

  // The divisor comes as close to 0 as you like, from both sides.
  proof everything_is_reached(self, divisor)
  Bounds { low: none, high: none }
}

pub fn Bounds.is_only_zero(self) -> Bool { @is_never_negative() and @is_never_positive() }

fn Bounds.is_never_positive(self) -> Bool { @high is some(high) and high.at.sign() <= 0 }

internal fn Bounds.is_never_negative(self) -> Bool { @low is some(low) and low.at.sign() >= 0 }

fn Bounds.negated(self) -> Bounds {
  claim every x: Fraction { result.holds(x.negated()) == @holds(x) } by {
    // Each end changes sides.
    if @low is some(low) { fraction.negation_flips(x, low.at.value()) }
    if @high is some(high) { fraction.negation_flips(x, high.at.value()) }
  }

  Bounds {
    low: @high.map(edge => Edge { ..edge, at: edge.at.negated() }),
    high: @low.map(edge => Edge { ..edge, at: edge.at.negated() }),
  }
}

fn Bounds.over_positive(self, divisor: Bounds) -> Bounds {
  proved require divisor.is_never_negative() and not divisor.is_only_zero()
  claim every x: Fraction {
    every y: Fraction {
      if @holds(x) and divisor.holds(y) and y.top > 0 { result.holds(x.over(y)) }
    }
  }

  claim every z: Fraction {
    if result.holds(z) { lies_among_quotients(z, self, divisor) }
  } by {
    if result.holds(z) {
      quotient_is_reached(:low, z, self, divisor, result.low)
      quotient_is_reached(:high, z, self, divisor, result.high)
    }
  }

  low = low_quotient(@low, divisor)
  high = high_quotient(@high, divisor)
  proof member_leaves_room(@member().over(divisor.positive_member()), low, high)
  Bounds { low, high }
}

// The least divisor takes a negative end lowest, and the greatest takes a positive end lowest.
fn low_quotient(low: Edge?, divisor: Bounds) -> Edge? {
  proved require divisor.is_never_negative()
  claim every x: Fraction {
    every y: Fraction {
      if meets_low(x, low) and divisor.holds(y) and y.top > 0 { meets_low(x.over(y), result) }
    }
  } by {
    if low is some(edge) and result is some(end) and y.top > 0 {
      quotient_orders(x, y, edge, divisor, end)
    }
  }

  edge = try low
  edge_over(edge, if edge.at.sign() < 0 { divisor.low } else { divisor.high })
}

fn high_quotient(high: Edge?, divisor: Bounds) -> Edge? {
  proved require divisor.is_never_negative()
  claim every x: Fraction {
    every y: Fraction {
      if meets_high(x, high) and divisor.holds(y) and y.top > 0 { meets_high(x.over(y), result) }
    }
  } by {
    if high is some(edge) and result is some(end) and y.top > 0 {
      quotient_orders(x, y, edge, divisor, end)
    }
  }

  edge = try high
  edge_over(edge, if edge.at.sign() > 0 { divisor.low } else { divisor.high })
}

// A divisor that's none has no upper bound, so the quotient approaches 0 but never reaches it.
fn edge_over(dividend: Edge, divisor: Edge?) -> Edge? {
  if dividend.at.sign() == 0 { return dividend }
  edge = divisor else return Edge { at: Number.of(0), is_closed: false }
  Edge { at: try dividend.at.divided_by(edge.at), is_closed: dividend.is_closed and edge.is_closed }
}

// Rounds each end outward to some significant digits, so that no possible value is left out.
pub fn Bounds.rounded(self, digits: Digits) -> Bounds {
  claim every x: Fraction {
    if @holds(x) { result.holds(x) }
  }

  low = edge_rounded(@low, digits, :floor)
  high = edge_rounded(@high, digits, :ceiling)
  proof member_leaves_room(@member(), low, high)
  Bounds { low, high }
}

// An end that has moved is no longer a possible value, so it's open.
fn edge_rounded(edge: Edge?, digits: Digits, rounding: Round) -> Edge? {
  claim every x: Fraction {
    (if rounding is :floor and meets_low(x, edge) { meets_low(x, result) })
      and (if rounding is :ceiling and meets_high(x, edge) { meets_high(x, result) })
  } by {
    if edge is some(before) and result is some(after) {
      fraction.chain(x, before.at.value(), after.at.value())
    }
  }

  before = try edge
  at = before.at.rounded(digits, rounding)
  Edge { at, is_closed: before.is_closed and at.compare(before.at) == 0 }
}

// Puts the bounds in words, as in "at least 3.2 and less than 3.7". If only one value is possible,
// it writes that.
pub fn Bounds.describe(self, digits: Digits = default_digits) -> Text {
  if @exact() is some(value) { return value.describe(digits) }

  shown = @rounded(digits)
  var phrases = List<Text>()
  if shown.low is some(low) {
    phrases.push(if low.is_closed { "at least {low.at}" } else { "more than {low.at}" })
  }

  if shown.high is some(high) {
    phrases.push(if high.is_closed { "at most {high.at}" } else { "less than {high.at}" })
  }

  if phrases.is_empty() { "any value" } else { phrases.join(" and ") }
}

pub Bounds is Shown {
  fn text(self) -> Text { @describe() }
}

// How the values that a result could have compare with a limit.
pub table Verdict | may_be_under: Bool | may_be_at: Bool | may_be_over: Bool | words: Str {
  under           | true               | false           | false             | "under"
  at_or_under     | true               | true            | false             | "at or under"
  at              | false              | true            | false             | "at"
  at_or_over      | false              | true            | true              | "at or over"
  over            | false              | false           | true              | "over"
  undecided       | true               | true            | true              | "undecided"
}

claim every verdict: Verdict {
  verdict.may_be_under == verdict.allows(-1)
    and verdict.may_be_at == verdict.allows(0)
    and verdict.may_be_over == verdict.allows(1)
}

pub Verdict is Shown {
  fn text(self) -> Text { @words }
}

pub fn Bounds.verdict(self, limit: Number) -> Verdict {
  claim every x: Fraction {
    if @holds(x) { result.allows(order(x, limit.value())) }
  } by {
    // Each end lies between x and any limit that's beyond it.
    if @low is some(low) { fraction.chain(x, low.at.value(), limit.value()) }
    if @high is some(high) { fraction.chain(x, high.at.value(), limit.value()) }
  }

  claim if result.may_be_at { @holds(limit.value()) }
  claim if result.may_be_under {
    any x: Fraction { @holds(x) and order(x, limit.value()) < 0 }
  } by {
    reaches_under(self, limit.value())
  }

  claim if result.may_be_over {
    any x: Fraction { @holds(x) and order(x, limit.value()) > 0 }
  } by {
    reaches_over(self, limit.value())
  }

  may_be_under = if @low is some(low) { limit.compare(low.at) > 0 } else { true }
  may_be_over = if @high is some(high) { limit.compare(high.at) < 0 } else { true }
  verdict_for(may_be_under, @contains(limit), may_be_over)
}

internal table verdict_for(may_be_under: Bool, may_be_at: Bool, may_be_over: Bool) -> Verdict {
  true  | _     | true  => :undecided
  true  | false | false => :under
  true  | true  | false => :at_or_under
  false | _     | false => :at
  false | true  | true  => :at_or_over
  false | false | true  => :over
}

// The claims above are written in terms of these definitions, which are never compiled.

pub spec fn Bounds.holds(self, x: Fraction) -> Bool { meets_low(x, @low) and meets_high(x, @high) }

pub spec fn is_possible_sum(z: Fraction, first: Bounds, second: Bounds) -> Bool {
  any x: Fraction {
    any y: Fraction { first.holds(x) and second.holds(y) and x.plus(y).equals(z) }
  }
}

pub spec fn is_possible_product(z: Fraction, bounds: Bounds, factor: Fraction) -> Bool {
  any x: Fraction { bounds.holds(x) and x.times(factor).equals(z) }
}

// Whether some possible quotient is at most z, and some is at least z. That's all that a verdict
// needs. z itself may be impossible, as 0 is for 1 over a divisor on either side of 0.
pub spec fn lies_among_quotients(z: Fraction, dividend: Bounds, divisor: Bounds) -> Bool {
  quotient_reaches(:low, z, dividend, divisor) and quotient_reaches(:high, z, dividend, divisor)
}

spec fn quotient_reaches(side: Side, z: Fraction, dividend: Bounds, divisor: Bounds) -> Bool {
  any x: Fraction {
    any y: Fraction {
      dividend.holds(x) and divisor.holds(y) and y.top != 0 and outward(side, x.over(y), z) >= 0
    }
  }
}

pub spec fn Bounds.is_exact(self) -> Bool {
  @low is some(low) and @high is some(high) and high.at.value().equals(low.at.value())
}

pub spec fn meets_low(x: Fraction, low: Edge?) -> Bool {
  edge = low else return true
  if edge.is_closed { order(x, edge.at.value()) >= 0 } else { order(x, edge.at.value()) > 0 }
}

pub spec fn meets_high(x: Fraction, high: Edge?) -> Bool {
  edge = high else return true
  if edge.is_closed { order(x, edge.at.value()) <= 0 } else { order(x, edge.at.value()) < 0 }
}

internal spec fn meets(side: Side, x: Fraction, end: Edge?) -> Bool {
  if side is :low { meets_low(x, end) } else { meets_high(x, end) }
}

// Is 1 if a is further out than b on this side, 0 if they're equal, and otherwise -1.
internal spec fn outward(side: Side, a: Fraction, b: Fraction) -> Int {
  if side is :low { order(b, a) } else { order(a, b) }
}

pub spec fn leaves_room(low: Edge?, high: Edge?) -> Bool {
  start = low else return true
  end = high else return true
  gap = order(end.at.value(), start.at.value())
  gap > 0 or (gap == 0 and start.is_closed and end.is_closed)
}

// Whether the verdict is true of a value that compares like this with the limit.
pub spec fn Verdict.allows(self, comparison: Int) -> Bool {
  match self {
    :under => comparison < 0
    :at_or_under => comparison <= 0
    :at => comparison == 0
    :at_or_over => comparison >= 0
    :over => comparison > 0
    :undecided => true
  }
}
