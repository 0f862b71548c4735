// Why a product can be taken by halves, and why a root lies between its rounded bounds.

part of root

proof fn product_splits(xs: [Fraction], middle: Int) {
  require 0 <= middle <= xs.size
  claim product_of(xs) == product_of(xs[..middle]).times(product_of(xs[middle..]))
  decreases xs.size

  if middle < xs.size { product_splits(xs[..xs.size - 1], middle) }
}

proof fn factors_split(factors: [Number], middle: Int) {
  require 0 <= middle <= factors.size <= Size.max_items()
  claim product_of(values_of(factors))
    == product_of(values_of(factors[..middle])).times(product_of(values_of(factors[middle..])))

  // Each half's values are half of the values.
  prove values_of(factors[..middle]) == values_of(factors)[..middle]
  prove values_of(factors[middle..]) == values_of(factors)[middle..]

  product_splits(values_of(factors), middle)
}

proof fn fraction_powers_keep_order(x: Fraction, y: Fraction, n: Int) {
  require x.top >= 0, y.top >= 0, n >= 1
  claim order(x.to_power(n), y.to_power(n)) == order(x, y)

  // Both cross products of the powers are powers of the cross products.
  powers_multiply(x.top, y.bottom, n)
  powers_multiply(y.top, x.bottom, n)
  powers_keep_order(x.top * y.bottom, y.top * x.bottom, n)
}

// The order stays transitive when a root is one of the three.
proof fn roots_follow_numbers(product: Fraction, n: Int, x: Fraction, y: Fraction) {
  require product.top >= 0, n >= 1
  claim if order(x, y) <= 0 and root_order(product, n, y) >= 0 {
    root_order(product, n, x) == max(root_order(product, n, y), order(y, x))
  }

  claim if order(x, y) <= 0 and root_order(product, n, x) <= 0 {
    root_order(product, n, y) == min(root_order(product, n, x), order(x, y))
  }

  if x.top >= 0 and y.top >= 0 { fraction_powers_keep_order(x, y, n) }
}

// The names are those in Root.neighbors.
proof fn root_is_between(
  product: Fraction,
  n: Int,
  scale: Int,
  scaled: Int,
  units: Int,
  below: Fraction,
  above: Fraction,
) {
  require product.top >= 0, n >= 1, scale > 0, units >= 0
  require scaled * product.bottom <= product.top * power(scale, n) < (scaled + 1) * product.bottom
  require power(units, n) <= scaled < power(units + 1, n)
  require below.equals(Fraction { top: units, bottom: scale })
  require above.equals(Fraction { top: units + 1, bottom: scale })

  claim root_order(product, n, below) >= 0 and root_order(product, n, above) < 0

  low = Fraction { top: units, bottom: scale }
  high = Fraction { top: units + 1, bottom: scale }

  // These are the neighbors before they're reduced.
  prove root_order(product, n, low) >= 0
  prove root_order(product, n, high) < 0
  roots_follow_numbers(product, n, below, low)
  roots_follow_numbers(product, n, high, above)
}

proof fn rounding_keeps_root(product: Fraction, n: Int, close: Bounds, rounded: Bounds) {
  require product.top >= 0, n >= 1, holds_root(close, product, n)
  require close.low is some(inner)
    and rounded.low is some(outer)
    and order(outer.at.value(), inner.at.value()) < Int(outer.is_closed or not inner.is_closed)
  require close.high is some(inner)
    and rounded.high is some(outer)
    and order(inner.at.value(), outer.at.value()) < Int(outer.is_closed or not inner.is_closed)
  claim holds_root(rounded, product, n)

  if close.low is some(inner) and rounded.low is some(outer) {
    roots_follow_numbers(product, n, outer.at.value(), inner.at.value())
  }

  if close.high is some(inner) and rounded.high is some(outer) {
    roots_follow_numbers(product, n, inner.at.value(), outer.at.value())
  }
}
