// Percentiles of amounts whose order may be unknown, with the minimum and the maximum.

part of readings

// How the pth percentile of n values finds its position, which is 1 for the lowest.
pub type PercentileMethod =
  | nearest_rank  // n × p / 100, rounded up, and at least 1
  | interpolated  // 1 + (n − 1) × p / 100, blending the values on either side, as spreadsheets do

pub type PercentileError = out_of_range

pub PercentileError is Shown {
  fn text(self) -> Text { "a percentile has to be from 0 to 100" }
}

// Fails unless p is from 0 to 100. Returns none if there are no amounts.
pub fn percentile(amounts: [Amount], p: Number, method: PercentileMethod) -> Amount?
    fails PercentileError {
  if p.sign() < 0 or p.compare(Number.of(100)) > 0 { fail :out_of_range }
  if amounts.is_empty() { return none }

  position = position_for(amounts.size, p, method)
  before = position.to_whole(:floor)
  at = Ranks { lower: before - 1, upper: position.to_whole(:ceiling) - 1 }
  blend(amounts, at, position.minus(Number.of(before)))
}

// The 0th percentile. Returns none if there are no amounts.
pub fn minimum(amounts: [Amount]) -> Amount? {
  percentile(amounts, Number.of(0), :nearest_rank) catch _ { panic("0 is in range") }
}

// The 100th percentile. Returns none if there are no amounts.
pub fn maximum(amounts: [Amount]) -> Amount? {
  percentile(amounts, Number.of(100), :nearest_rank) catch _ { panic("100 is in range") }
}

fn position_for(size: Size, p: Number, method: PercentileMethod) -> Number {
  share = p.divided_by(Number.of(100)) else panic("100 isn't 0")
  match method {
    :nearest_rank => Number.of(max(Number.of(size).times(share).to_whole(:ceiling), 1))
    :interpolated => Number.of(1).plus(Number.of(size - 1).times(share))
  }
}
