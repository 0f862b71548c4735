// The geometric mean of amounts that can't be negative.
//
// It rises with each value, so it's lowest when all are at their low ends, and highest when all are
// at their high ends.

part of readings

// It isn't an Amount, since its ends are seldom fractions.
pub type GeometricMean {
  low: RootEdge,
  high: RootEdge?,
  pub readonly counts: Counts,
  stand_ins: StandIns<Root>,
}
  claim if @high is some(end) { end.at.degree == @low.at.degree }
  claim @stand_ins.are_kept() == not are_one_value(before_root(@low), before_root(@high))

data RootEdge { at: Root, is_closed: Bool }

pub type GeometricMeanError = could_be_negative(Size)

pub GeometricMeanError is Shown {
  fn text(self) -> Text {
    :could_be_negative(index) = self
    "the amount at index {index} could be negative"
  }
}

// The nth root of the product of n amounts. Fails with the index of the first one that could be
// negative. Returns none if there are no amounts.
pub fn geometric_mean(amounts: [Amount]) -> GeometricMean? fails GeometricMeanError {
  claim fails == amounts.any(each => could_be_negative(each.bounds))
  claim if fails :could_be_negative(index) {
    amounts.find_where(each => could_be_negative(each.bounds)) == index
  }

  claim if succeeds { (result is none) == amounts.is_empty() }
  claim if succeeds and result is some(found) {
    counts_all(found.counts, amounts)
      and found.degree() == amounts.size
      and found.spans_products(amounts)
  }

  if amounts.find_where(each => not each.bounds.is_never_negative()) is some(index) {
    fail :could_be_negative(index)
  }

  if amounts.is_empty() { return none }
  low = root_edge(amounts.map(each => each.bounds.low)) else panic("each amount has a low end")
  high = root_edge(amounts.map(each => each.bounds.high))
  stand_ins = StandIns<Root>.new(has_one_product(amounts), convention => {
    Root.of_product(try substituted_each(amounts, convention))
  })

  proof product_ends_meet(amounts)
  found = GeometricMean { low, high, counts: total_counts(amounts), stand_ins }
  proof ends_span_products(found, amounts)
  found
}

// Asking the amounts is far quicker than comparing the products of their ends, which are huge.
fn has_one_product(amounts: [Amount]) -> Bool {
  amounts.all(each => each.bounds.exact() is not none)
    or amounts.any(each => is_closed_at_zero(each.bounds.high))
}

// Takes the geometric mean of one side's ends.
fn root_edge(ends: [Edge?]) -> RootEdge? {
  require not ends.is_empty()

  claim if result is some(end) { end.at.degree == ends.size }
  claim before_root(result) == end_of_product(ends) by { product_end_at_once(ends) }

  // A factor of 0 makes the product 0 whatever the others are, even if they have no bound.
  if ends.any(end => is_closed_at_zero(end)) {
    return RootEdge { at: Root.zero(ends.size), is_closed: true }
  }

  factors = try gather(ends)
  RootEdge { at: Root.of_product(factors.numbers), is_closed: factors.are_closed }
}

fn is_closed_at_zero(end: Edge?) -> Bool {
  end is some(edge) and edge.is_closed and edge.at.sign() == 0
}

// Compares every value that the mean could have with a limit. Nothing is rounded.
pub fn GeometricMean.verdict(self, limit: Number) -> Verdict {
  claim every x: Fraction {
    if @holds_product(x) {
      result.allows(fraction.root_order(x, @degree(), limit.value()))
    }
  } by {
    power = limit.value().to_power(@degree())
    fraction.chain(x, @low.at.product(), power)
    if @high is some(end) { fraction.chain(x, end.at.product(), power) }
  }

  low = @low.at.compare(limit)
  high = if @high is some(end) { end.at.compare(limit) } else { 1 }
  is_within_low = low < 0 or (low == 0 and @low.is_closed)
  is_within_high = high > 0 or (high == 0 and @high is some(end) and end.is_closed)
  bounds.verdict_for(low < 0, is_within_low and is_within_high, high > 0)
}

// Rounds each end outward to some significant digits, so that no possible value is left out.
pub fn GeometricMean.bounds(self, digits: Digits = number.default_digits) -> Bounds {
  claim every product: Fraction {
    if @holds_product(product) { root.holds_root(result, product, @degree()) }
  } by {
    if result.low is some(end) {
      fraction.chain(product, @low.at.product(), end.at.value().to_power(@degree()))
    }

    if result.high is some(end) and @high is some(own) {
      fraction.chain(product, own.at.product(), end.at.value().to_power(@degree()))
    }
  }

  low = @low.rounded(:low, digits)
  high = if @high is some(end) { end.rounded(:high, digits) } else { none }
  Bounds.between(low, high) else panic("rounding outward leaves room")
}

fn RootEdge.rounded(self, side: bounds.Side, digits: Digits) -> Edge? {
  around = @at.bounds(digits)
  edge = try if side is :low { around.low } else { around.high }
  Edge { at: edge.at, is_closed: edge.is_closed and @is_closed }
}

// Returns the value, if only one is possible.
pub fn GeometricMean.exact(self) -> Root? {
  if (try @high).at.has_same_product(@low.at) { @low.at } else { none }
}

// All of the mean was measured if it has only one possible value, and otherwise none of it was.
pub fn GeometricMean.measured(self) -> Root { @exact() else Root.zero(1) }

// The portion that wasn't measured, rounded as the bounds are.
pub fn GeometricMean.unknown(self, digits: Digits = number.default_digits) -> Bounds {
  if @exact() is none { @bounds(digits) } else { Bounds.exactly(Number.of(0)) }
}

// Returns the geometric mean of the entries' stand-ins, or none if one of them has none. An exact
// mean is its own stand-in.
pub fn GeometricMean.stand_in(self, convention: Convention) -> RootSubstitute? {
  RootSubstitute { value: try @stand_ins.get(convention, () => @exact()), convention }
}

// Puts the bounds in words. If only one value is possible, it writes that.
pub fn GeometricMean.describe(self, digits: Digits = number.default_digits) -> Text {
  if @exact() is some(value) { value.describe(digits) } else { @bounds(digits).describe(digits) }
}

pub GeometricMean is Shown {
  fn text(self) -> Text { @describe() }
}

// The claims above are written in terms of these definitions, which are never compiled.

spec fn could_be_negative(within: Bounds) -> Bool {
  within.low is not some(low) or low.at.value().top < 0
}

// The mean is this root of a product.
pub spec fn GeometricMean.degree(self) -> Int { @low.at.degree }

pub spec fn GeometricMean.holds_product(self, x: Fraction) -> Bool {
  is_within(:low, x, before_root(@low)) and is_within(:high, x, before_root(@high))
}

// Whether it holds every possible product, and no end is further out than those reach.
pub spec fn GeometricMean.spans_products(self, amounts: [Amount]) -> Bool {
  (every xs: List<Fraction> {
    if are_possible(xs, amounts) { @holds_product(fraction.product_of(xs)) }
  })
    and (every z: Fraction {
      if is_within(:low, z, before_root(@low)) { product_reaches(:low, z, amounts) }
    })
    and (every z: Fraction {
      if is_within(:high, z, before_root(@high)) { product_reaches(:high, z, amounts) }
    })
}

spec fn product_reaches(side: bounds.Side, z: Fraction, amounts: [Amount]) -> Bool {
  any xs: List<Fraction> {
    are_possible(xs, amounts) and bounds.outward(side, fraction.product_of(xs), z) >= 0
  }
}

spec fn before_root(end: RootEdge?) -> FractionEnd? {
  edge = try end
  FractionEnd { at: edge.at.product(), is_closed: edge.is_closed }
}

spec fn are_one_value(low: FractionEnd?, high: FractionEnd?) -> Bool {
  low is some(start) and high is some(end) and end.at.equals(start.at)
}
