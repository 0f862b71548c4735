// The nth root of a product. It's seldom a fraction, so it's kept as the product, and compared with
// the nth power of a number.

part proofs/root

import big { Integer, power }
import ./bounds { Bounds, Edge }
import ./fraction { Fraction, order, product_of, root_order }
import ./number { Digits, Number, default_digits, values_of }
import ./whole_root { powers_keep_order, powers_multiply, whole_root }

// The product is top / bottom. It isn't reduced, since that takes far longer than multiplying, so
// roots have no ==.
pub type Root { top: Integer, bottom: Integer, internal readonly degree: Size }
  claim @top.value() >= 0 and @bottom.value() > 0 and @degree >= 1

internal fn Root.zero(degree: Size) -> Root {
  require degree >= 1
  claim result.degree == degree and result.product() == fraction.whole(0)

  Root { top: Integer.from_int(0), bottom: Integer.from_int(1), degree }
}

// The geometric mean of some numbers.
internal fn Root.of_product(factors: [Number]) -> Root {
  require not factors.is_empty(), factors.all(each => each.sign() >= 0)
  claim result.degree == factors.size and result.product() == product_of(values_of(factors))

  (top, bottom) = multiplied(factors)
  Root { top, bottom, degree: factors.size }
}

// Works by halves, so that only the last few multiplications are of huge numbers.
fn multiplied(factors: [Number]) -> (Integer, Integer) {
  require not factors.is_empty()
  claim result.0.value() == product_of(values_of(factors)).top
  claim result.1.value() == product_of(values_of(factors)).bottom
  claim if factors.all(each => each.sign() >= 0) { result.0.value() >= 0 }
  decreases factors.size

  if factors.size == 1 { return (factors[0].numerator, factors[0].denominator) }
  middle = factors.size / 2
  first = multiplied(factors[..middle])
  second = multiplied(factors[middle..])
  proof factors_split(factors, middle)
  (first.0.mul(second.0), first.1.mul(second.1))
}

// These four only affect how long Root.compare takes, and never its answer.

// A limit seldom matches a result to more digits than a report shows.
const first_digits = Int(default_digits)

// Each try has this many times the digits of the last, so all the earlier ones together cost less
// than it does.
const digits_growth = 4

// A decimal digit takes about 3.3 bits, and this rounds that up.
const bits_per_digit = 4

// A try takes several powers, where comparing with the number itself takes one for each of its two
// terms. So it's only worth making if the number is this many times as long as those that it uses.
const least_length_ratio = 8

// Returns -1, 0 or 1, as the root is less than, equal to or greater than the number. It's exact,
// however close they are.
pub fn Root.compare(self, other: Number) -> Int {
  claim result == root_order(@product(), @degree, other.value())

  if other.sign() < 0 { return 1 }

  // A long number's power is huge, and the root's first digits usually settle it.
  own_bits = bit_length_of(@top, @bottom) / @degree
  other_bits = bit_length_of(other.numerator, other.denominator)
  var wanted = first_digits
  while Digits.of(wanted) is some(digits)
      and least_length_ratio * (own_bits + bits_per_digit * wanted) < other_bits {
    (below, above) = @neighbors(digits)
    proof roots_follow_numbers(@product(), @degree, other.value(), below.value())
    proof roots_follow_numbers(@product(), @degree, above.value(), other.value())
    if other.compare(below) < 0 { return 1 }
    if other.compare(above) > 0 { return -1 }
    wanted *= digits_growth
  }

  @compare_by_power(other)
}

fn Root.compare_by_power(self, other: Number) -> Int {
  require other.sign() >= 0
  claim result == root_order(@product(), @degree, other.value())

  @top.mul(other.denominator.pow(@degree)).compare(other.numerator.pow(@degree).mul(@bottom))
}

fn bit_length_of(top: Integer, bottom: Integer) -> Int {
  max(top.magnitude.bit_length(), bottom.magnitude.bit_length())
}

internal fn Root.has_same_product(self, other: Root) -> Bool {
  claim result == @product().equals(other.product())

  @top.mul(other.bottom).compare(other.top.mul(@bottom)) == 0
}

// Rounds the root down and up to some significant digits. The bounds are exact if it fits those.
pub fn Root.bounds(self, digits: Digits = default_digits) -> Bounds {
  claim holds_root(result, @product(), @degree)

  (below, above) = @neighbors(digits)
  is_closed = below == above
  close = Bounds.between(Edge { at: below, is_closed }, Edge { at: above, is_closed })
    else panic("the neighbors are in order")
  rounded = close.rounded(digits)
  proof rounding_keeps_root(@product(), @degree, close, rounded)
  rounded
}

// Writes the nearest decimal, and says so if that isn't exact, as in "about 2.44949".
pub fn Root.describe(self, digits: Digits = default_digits) -> Text {
  (below, above) = @neighbors(digits)
  between = below.plus(above).divided_by(Number.of(2)) else panic("2 isn't 0")
  between.describe(digits)
}

pub Root is Shown {
  fn text(self) -> Text { @describe() }
}

// Returns the decimals on either side of the root, or the root twice if it's one of them. They have
// at least one digit more than rounding keeps, so all that lies between them rounds as the root
// does.
fn Root.neighbors(self, digits: Digits) -> (Number, Number) {
  spec from_below = root_order(@product(), @degree, result.0.value())

  claim from_below >= 0 and root_order(@product(), @degree, result.1.value()) == -from_below

  // It takes more than three bits to put one more 0 after the point.
  missing_bits = max(@bottom.magnitude.bit_length() - @top.magnitude.bit_length() + 1, 0)
  places = Int(digits) + missing_bits.ceil_div(3 * @degree)

  scale = number.power_of_ten(places)
  scaled = @top.mul(scale.pow(@degree)).div_rounded(@bottom, :floor) else panic("bottom is above 0")
  units = whole_root(scaled, @degree)
  below = number.reduced(units, scale)
  above = number.reduced(units.add_int(1), scale)
  proof root_is_between(
    @product(),
    @degree,
    scale.value(),
    scaled.value(),
    units.value(),
    below.value(),
    above.value(),
  )
  if @compare_by_power(below) == 0 { (below, below) } else { (below, above) }
}

// The claims above are written in terms of these definitions, which are never compiled.

pub spec fn Root.product(self) -> Fraction {
  Fraction { top: @top.value(), bottom: @bottom.value() }
}

// Whether the product's nth root is within the bounds.
pub spec fn holds_root(within: Bounds, product: Fraction, n: Int) -> Bool {
  (within.low is not some(low) or root_order(product, n, low.at.value()) > -Int(low.is_closed))
    and (within.high is not some(high)
      or root_order(product, n, high.at.value()) < Int(high.is_closed))
}
