// The geometric mean of amounts that can't be negative.
//
// It rises with each value, so it's lowest when all are at their low ends, and highest when all are
// at their high ends.

part of readings

// It isn't an Amount, since its ends are seldom fractions.
pub type GeometricMean {
  low: RootEdge,
  high: RootEdge?,
  pub readonly counts: Counts,
  stand_ins: List<Root?>,  // one for each convention
}

data RootEdge { at: Root, is_closed: Bool }

pub type GeometricMeanError = could_be_negative(Size)

pub GeometricMeanError is Shown {
  fn text(self) -> Text {
    :could_be_negative(index) = self
    "the amount at index {index} could be negative"
  }
}

// The nth root of the product of n amounts. Fails with the index of the first one that could be
// negative. Returns none if there are no amounts.
pub fn geometric_mean(amounts: [Amount]) -> GeometricMean? fails GeometricMeanError {
  if amounts.find_where(each => not each.bounds.is_never_negative()) is some(index) {
    fail :could_be_negative(index)
  }

  if amounts.is_empty() { return none }
  GeometricMean {
    low: root_edge(amounts.map(each => each.bounds.low)) else panic("each amount has a low end"),
    high: root_edge(amounts.map(each => each.bounds.high)),
    counts: total_counts(amounts),
    stand_ins: Convention.all.map(each => substituted_root(amounts, each)),
  }
}

fn substituted_root(amounts: [Amount], convention: Convention) -> Root? {
  Root.of_product(try substituted_each(amounts, convention))
}

// Takes the geometric mean of one side's ends.
fn root_edge(ends: [Edge?]) -> RootEdge? {
  require not ends.is_empty()

  // A factor of 0 makes the product 0 whatever the others are, even if they have no bound.
  if ends.any(end => end is some(edge) and edge.is_closed and edge.at.sign() == 0) {
    return RootEdge { at: Root.zero(ends.size), is_closed: true }
  }

  var factors = List<Number>(), is_closed = true
  for end in ends {
    edge = try end
    factors.push(edge.at)
    is_closed = is_closed and edge.is_closed
  }

  RootEdge { at: Root.of_product(factors), is_closed }
}

// Compares every value that the mean could have with a limit. Nothing is rounded.
pub fn GeometricMean.verdict(self, limit: Number) -> Verdict {
  low = @low.at.compare(limit)
  high = if @high is some(end) { end.at.compare(limit) } else { 1 }
  is_within_low = low < 0 or (low == 0 and @low.is_closed)
  is_within_high = high > 0 or (high == 0 and @high is some(end) and end.is_closed)
  bounds.verdict_for(low < 0, is_within_low and is_within_high, high > 0)
}

// Rounds each end outward to some significant digits, so that no possible value is left out.
pub fn GeometricMean.bounds(self, digits: Digits = number.default_digits) -> Bounds {
  low = @low.rounded(:low, digits)
  high = if @high is some(end) { end.rounded(:high, digits) } else { none }
  Bounds.between(low, high) else panic("rounding outward leaves room")
}

fn RootEdge.rounded(self, side: bounds.Side, digits: Digits) -> Edge? {
  around = @at.bounds(digits)
  edge = try if side is :low { around.low } else { around.high }
  Edge { at: edge.at, is_closed: edge.is_closed and @is_closed }
}

// Returns the value, if only one is possible.
pub fn GeometricMean.exact(self) -> Root? {
  if (try @high).at.has_same_product(@low.at) { @low.at } else { none }
}

// All of the mean was measured if it has only one possible value, and otherwise none of it was.
pub fn GeometricMean.measured(self) -> Root { @exact() else Root.zero(1) }

// The portion that wasn't measured, rounded as the bounds are.
pub fn GeometricMean.unknown(self, digits: Digits = number.default_digits) -> Bounds {
  if @exact() is none { @bounds(digits) } else { Bounds.exactly(Number.of(0)) }
}

// Returns the geometric mean of the entries' stand-ins, or none if one of them has none. An exact
// mean is its own stand-in.
pub fn GeometricMean.stand_in(self, convention: Convention) -> RootSubstitute? {
  RootSubstitute { value: try (@exact() else @stand_ins[Int(convention)]), convention }
}

// Puts the bounds in words. If only one value is possible, it writes that.
pub fn GeometricMean.describe(self, digits: Digits = number.default_digits) -> Text {
  if @exact() is some(value) { value.describe(digits) } else { @bounds(digits).describe(digits) }
}

pub GeometricMean is Shown {
  fn text(self) -> Text { @describe() }
}
