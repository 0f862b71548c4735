// Fractions as they're taught at school, with no limits and no reducing. Claims are written in
// these terms, and none of it is ever run.

import big { power }

pub spec data Fraction { top: Int, bottom: Int } where bottom > 0

pub spec fn whole(n: Int) -> Fraction { Fraction { top: n, bottom: 1 } }

// Is -1, 0 or 1, as a is less than, equal to or greater than b.
pub spec fn order(a: Fraction, b: Fraction) -> Int {
  opaque

  claim -1 <= result <= 1

  difference = a.top * b.bottom - b.top * a.bottom
  if difference < 0 { -1 } else if difference == 0 { 0 } else { 1 }
}

pub spec fn Fraction.equals(self, other: Fraction) -> Bool { order(self, other) == 0 }

pub spec fn Fraction.negated(self) -> Fraction { Fraction { top: -@top, bottom: @bottom } }

pub spec fn Fraction.plus(self, other: Fraction) -> Fraction {
  opaque

  Fraction { top: @top * other.bottom + other.top * @bottom, bottom: @bottom * other.bottom }
}

pub spec fn Fraction.minus(self, other: Fraction) -> Fraction { @plus(other.negated()) }

pub spec fn Fraction.times(self, other: Fraction) -> Fraction {
  opaque

  Fraction { top: @top * other.top, bottom: @bottom * other.bottom }
}

// Is 0 for 0, which no claim relies on.
pub spec fn Fraction.reciprocal(self) -> Fraction {
  if @top > 0 { return Fraction { top: @bottom, bottom: @top } }
  if @top < 0 { Fraction { top: -@bottom, bottom: -@top } } else { self }
}

pub spec fn Fraction.over(self, divisor: Fraction) -> Fraction { @times(divisor.reciprocal()) }

pub spec fn Fraction.floor(self) -> Int { @top.floor_div(@bottom) }

pub spec fn Fraction.ceiling(self) -> Int { @top.ceil_div(@bottom) }

pub spec fn Fraction.past_floor(self) -> Fraction { @minus(whole(@floor())) }

pub spec fn Fraction.to_power(self, n: Int) -> Fraction {
  Fraction { top: power(@top, n), bottom: power(@bottom, n) }
}

pub spec fn product_of(xs: [Fraction]) -> Fraction {
  last = xs.last() else return whole(1)
  product_of(xs[..xs.size - 1]).times(last)
}

// Is -1, 0 or 1, as the product's nth root is less than, equal to or greater than x.
pub spec fn root_order(product: Fraction, n: Int, x: Fraction) -> Int {
  if x.top < 0 { 1 } else { order(product, x.to_power(n)) }
}

pub proof fn cancels(reduced: Fraction, factor: Int, unreduced: Fraction) {
  require unreduced.top == reduced.top * factor, unreduced.bottom == reduced.bottom * factor

  claim reduced.equals(unreduced)
}

// The order is transitive, and strict if either step is.
pub proof fn chain(a: Fraction, b: Fraction, c: Fraction) {
  claim if order(a, b) <= 0 and order(b, c) <= 0 { order(a, c) == min(order(a, b), order(b, c)) }
  claim if order(a, b) >= 0 and order(b, c) >= 0 { order(a, c) == max(order(a, b), order(b, c)) }
}

pub proof fn order_flips(a: Fraction, b: Fraction) {
  about order(a, b)
  claim order(a, b) == -order(b, a)
}

pub spec fn midpoint(a: Fraction, b: Fraction) -> Fraction {
  opaque

  claim order(result, a) == order(b, a) and order(result, b) == order(a, b)

  Fraction { top: a.top * b.bottom + b.top * a.bottom, bottom: 2 * a.bottom * b.bottom }
}

pub spec fn less_than(a: Fraction) -> Fraction {
  opaque

  claim order(result, a) < 0

  Fraction { top: a.top - 1, bottom: a.bottom }
}

pub spec fn more_than(a: Fraction) -> Fraction {
  opaque

  claim order(result, a) > 0

  Fraction { top: a.top + 1, bottom: a.bottom }
}

// Adding keeps the order, which is strict if it's strict for either term.
pub proof fn sums_keep_order(x: Fraction, y: Fraction, a: Fraction, b: Fraction) {
  claim if order(x, a) <= 0 and order(y, b) <= 0 {
    order(x.plus(y), a.plus(b)) == min(order(x, a), order(y, b))
  }

  claim if order(x, a) >= 0 and order(y, b) >= 0 {
    order(x.plus(y), a.plus(b)) == max(order(x, a), order(y, b))
  }

  first = (x.top * a.bottom - a.top * x.bottom) * (y.bottom * b.bottom)
  second = (y.top * b.bottom - b.top * y.bottom) * (x.bottom * a.bottom)

  // Each term has the sign of one comparison.
  prove first.sign() == order(x, a) and second.sign() == order(y, b)
}

pub proof fn sums_regroup(a: Fraction, b: Fraction, c: Fraction) {
  claim a.plus(b).plus(c) == a.plus(b.plus(c))
}

pub proof fn zero_adds_nothing(a: Fraction) {
  claim a.plus(whole(0)) == a and whole(0).plus(a) == a
}

// A term can be moved to the other side of a comparison.
pub proof fn moves_across(x: Fraction, y: Fraction, z: Fraction) {
  claim order(x.plus(y), z) == order(x, z.minus(y))
  claim order(y.plus(x), z) == order(x, z.minus(y))
}

// Multiplying keeps the order, reverses it or collapses it, by the factor's sign.
pub proof fn products_follow_sign(x: Fraction, a: Fraction, factor: Fraction) {
  claim order(x.times(factor), a.times(factor))
    == if factor.top > 0 { order(x, a) } else if factor.top < 0 { -order(x, a) } else { 0 }

  left = x.times(factor)
  right = a.times(factor)
  gap = x.top * a.bottom - a.top * x.bottom
  stretch = factor.top * factor.bottom
  prove left.top * right.bottom - right.top * left.bottom == gap * stretch
}

pub proof fn division_is_undone(z: Fraction, divisor: Fraction) {
  require divisor.top != 0
  claim z.over(divisor).times(divisor).equals(z)
}

// A divisor can be moved to the other side of a comparison, which it reverses if it's negative.
pub proof fn divisor_moves_across(x: Fraction, divisor: Fraction, z: Fraction) {
  require divisor.top != 0
  claim order(x.over(divisor), z)
    == if divisor.top > 0 { order(x, z.times(divisor)) } else { -order(x, z.times(divisor)) }
}

// x / y and z compare as x / z and y do, or the other way if y and z differ in sign.
pub proof fn divisors_swap(x: Fraction, y: Fraction, z: Fraction) {
  require y.top != 0, z.top != 0
  claim order(x.over(y), z)
    == if (y.top > 0) == (z.top > 0) { order(x.over(z), y) } else { -order(x.over(z), y) }
}

pub proof fn quotient_sign(x: Fraction, y: Fraction) {
  require y.top != 0
  claim x.over(y).top.sign() == if y.top > 0 { x.top.sign() } else { -x.top.sign() }
}

// Equal fractions compare alike with any other.
pub proof fn compare_alike(x: Fraction, a: Fraction, b: Fraction) {
  require a.equals(b)
  claim order(x, a) == order(x, b)
}

pub proof fn equal_sums(sum: Fraction, x: Fraction, y: Fraction, a: Fraction, b: Fraction) {
  require sum.equals(x.plus(y)), x.equals(a), y.equals(b)
  claim sum.equals(a.plus(b))
}

pub proof fn equal_products(product: Fraction, x: Fraction, y: Fraction, a: Fraction, b: Fraction) {
  require product.equals(x.times(y)), x.equals(a), y.equals(b)
  claim product.equals(a.times(b))
}

pub proof fn equal_reciprocals(a: Fraction, b: Fraction) {
  require a.equals(b)
  claim a.top.sign() == b.top.sign() and a.reciprocal().equals(b.reciprocal())
}

pub proof fn equal_roundings(a: Fraction, b: Fraction) {
  require a.equals(b)
  claim a.floor() == b.floor() and a.ceiling() == b.ceiling()

  compare_alike(whole(a.floor()), a, b)
  compare_alike(whole(b.floor()), a, b)
  compare_alike(whole(a.ceiling()), a, b)
  compare_alike(whole(b.ceiling()), a, b)
}

// A larger positive divisor takes a quotient closer to 0.
pub proof fn quotients_shrink(a: Fraction, x: Fraction, y: Fraction) {
  require x.top > 0, y.top > 0
  claim order(a.over(x), a.over(y))
    == if a.top > 0 { order(y, x) } else if a.top < 0 { order(x, y) } else { 0 }

  products_follow_sign(x.reciprocal(), y.reciprocal(), a)
}

pub proof fn negation_flips(a: Fraction, b: Fraction) {
  claim order(a.negated(), b.negated()) == -order(a, b)
}

// Fractions of different signs are ordered by those.
pub proof fn signs_order(a: Fraction, b: Fraction) {
  claim if a.top.sign() != b.top.sign() or a.top == 0 {
    order(a, b) == (a.top.sign() - b.top.sign()).sign()
  }
}
