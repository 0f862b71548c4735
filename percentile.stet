// Percentiles of amounts whose order may be unknown, with the minimum and the maximum.

part of readings

// How the pth percentile of n values finds its position, which is 1 for the lowest.
pub type PercentileMethod =
  | nearest_rank  // n × p / 100, rounded up, and at least 1
  | interpolated  // 1 + (n − 1) × p / 100, blending the values on either side, as spreadsheets do

pub type PercentileError = out_of_range

pub PercentileError is Shown {
  fn text(self) -> Text { "a percentile has to be from 0 to 100" }
}

// Fails unless p is from 0 to 100. Returns none if there are no amounts.
pub fn percentile(amounts: [Amount], p: Number, method: PercentileMethod) -> Amount?
    fails PercentileError {
  claim fails == (order(p.value(), whole(0)) < 0 or order(p.value(), whole(100)) > 0)
  claim if succeeds { (result is none) == amounts.is_empty() }
  claim if succeeds and result is some(found) {
    is_at_position(found, amounts, percentile_position(amounts.size, p.value(), method))
  }

  if p.sign() < 0 or p.compare(Number.of(100)) > 0 { fail :out_of_range }
  if amounts.is_empty() { return none }

  position = position_for(amounts.size, p, method)
  before = position.to_whole(:floor)
  at = Ranks { lower: before - 1, upper: position.to_whole(:ceiling) - 1 }
  share = position.minus(Number.of(before))
  spec wanted = percentile_position(amounts.size, p.value(), method)
  proof position_splits(position.value(), wanted, share.value())
  found = blend(amounts, at, share)
  proof equal_shares_blend_alike(found.bounds, amounts, at, share.value(), wanted.past_floor())
  found
}

// The 0th percentile. Returns none if there are no amounts.
pub fn minimum(amounts: [Amount]) -> Amount? {
  claim (result is none) == amounts.is_empty()
  claim if result is some(found) { is_at_position(found, amounts, whole(1)) }

  percentile(amounts, Number.of(0), :nearest_rank) catch _ { panic("0 is in range") }
}

// The 100th percentile. Returns none if there are no amounts.
pub fn maximum(amounts: [Amount]) -> Amount? {
  claim (result is none) == amounts.is_empty()
  claim if result is some(found) { is_at_position(found, amounts, whole(amounts.size)) }

  percentile(amounts, Number.of(100), :nearest_rank) catch _ { panic("100 is in range") }
}

fn position_for(size: Size, p: Number, method: PercentileMethod) -> Number {
  require size >= 1

  claim result.value().equals(percentile_position(size, p.value(), method))

  match method {
    :nearest_rank => {
      exact = percent_of(size, p)
      proof fraction.equal_roundings(exact.value(), percent(size, p.value()))
      Number.of(max(exact.to_whole(:ceiling), 1))
    }
    :interpolated => {
      past_first = percent_of(size - 1, p)
      position = Number.of(1).plus(past_first)
      proof fraction.equal_sums(
        position.value(),
        whole(1),
        past_first.value(),
        whole(1),
        percent(size - 1, p.value()),
      )
      position
    }
  }
}

fn percent_of(n: Int, p: Number) -> Number {
  claim result.value().equals(percent(n, p.value()))

  Number.of(n).times(p).divided_by(Number.of(100)) else panic("100 isn't 0")
}

// The claims above are written in terms of these definitions, which are never compiled.

pub spec fn percentile_position(size: Int, p: Fraction, method: PercentileMethod) -> Fraction {
  match method {
    :nearest_rank => whole(max(percent(size, p).ceiling(), 1))
    :interpolated => whole(1).plus(percent(size - 1, p))
  }
}

spec fn percent(n: Int, p: Fraction) -> Fraction { whole(n).times(p).over(whole(100)) }

// Whether the result counts all of the amounts, and has just the bounds of the value at this
// position.
pub spec fn is_at_position(found: Amount, amounts: [Amount], position: Fraction) -> Bool {
  (lower, upper) = (position.floor() - 1, position.ceiling() - 1)
  0 <= lower <= upper < amounts.size
    and counts_all(found.counts, amounts)
    and holds_blends(found.bounds, amounts, lower, upper, position.past_floor())
    and is_among_blends(found.bounds, amounts, lower, upper, position.past_floor())
}
