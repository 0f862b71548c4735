// Why arithmetic leaves a number in lowest terms. Two integers are coprime if their gcd is 1.

part of number

proof fn coprime_by(a: Int, b: Int, x: Int, y: Int) {
  require a * x + b * y == 1
  claim gcd(a, b) == 1

  rest = cofactors(a, b)
  mutual_multiples(1, gcd(a, b), rest.x * x + rest.y * y, gcd(a, b))
}

proof fn coprime_flips(a: Int, b: Int) {
  require gcd(a, b) == 1
  claim gcd(b, a) == 1
}

proof fn cofactors_are_coprime(a: Int, b: Int, p: Int, q: Int) {
  require b != 0, p * gcd(a, b) == a, q * gcd(a, b) == b
  claim gcd(p, q) == 1

  sum = bezout(a, b)
  coprime_by(p, q, sum.x, sum.y)
}

proof fn factors_are_coprime(a: Int, a_rest: Int, b: Int, b_rest: Int) {
  require gcd(a * a_rest, b * b_rest) == 1
  claim gcd(a, b) == 1

  sum = bezout(a * a_rest, b * b_rest)
  coprime_by(a, b, a_rest * sum.x, b_rest * sum.y)
}

proof fn coprime_to_product(a: Int, b: Int, c: Int) {
  require gcd(a, b) == 1, gcd(a, c) == 1
  claim gcd(a, b * c) == 1 and gcd(b * c, a) == 1

  s = bezout(a, b)
  t = bezout(a, c)
  coprime_by(a, b * c, a * s.x * t.x + s.x * c * t.y + b * s.y * t.x, s.y * t.y)
  coprime_flips(a, b * c)
}

// If a and b are coprime to m, then so is a * b plus any multiple of m.
proof fn coprime_to_sum(a: Int, b: Int, m: Int, times: Int) {
  require gcd(a, m) == 1, gcd(b, m) == 1
  claim gcd(a * b + times * m, m) == 1

  coprime_to_product(m, a, b)
  sum = bezout(a * b, m)
  coprime_by(a * b + times * m, m, sum.x, sum.y - times * sum.x)
}

spec fn is_lowest(a: Fraction) -> Bool { gcd(a.top, a.bottom) == 1 }

proof fn lowest_terms_are_unique(a: Fraction, b: Fraction) {
  require is_lowest(a), is_lowest(b), a.equals(b)
  claim a == b

  s = bezout(a.top, a.bottom)
  t = bezout(b.top, b.bottom)
  prove a.top * b.bottom == b.top * a.bottom
  mutual_multiples(a.bottom, b.bottom, a.top * t.x + a.bottom * t.y, b.top * s.x + b.bottom * s.y)
}

// The names are those in Number.plus.
proof fn sum_is_lowest(
  a: Fraction,
  b: Fraction,
  own_rest: Int,
  other_rest: Int,
  numerator: Int,
  other_part: Int,
) {
  spec shared = gcd(a.bottom, b.bottom)
  spec sum = a.top * other_rest + b.top * own_rest
  spec excess = gcd(sum, shared)

  require is_lowest(a), is_lowest(b)
  require own_rest * shared == a.bottom, other_rest * shared == b.bottom
  require numerator * excess == sum, other_part * excess == b.bottom

  claim gcd(numerator, own_rest * other_part) == 1

  // The sum has no factor in common with what's left of either denominator.
  cofactors_are_coprime(a.bottom, b.bottom, own_rest, other_rest)
  coprime_flips(own_rest, other_rest)
  factors_are_coprime(a.top, 1, own_rest, shared)
  factors_are_coprime(b.top, 1, other_rest, shared)
  coprime_to_sum(a.top, other_rest, own_rest, b.top)
  coprime_to_sum(b.top, own_rest, other_rest, a.top)
  factors_are_coprime(numerator, excess, own_rest, 1)
  factors_are_coprime(numerator, excess, other_rest, 1)

  // Whatever it had in common with their shared factor has been removed.
  shared_rest = cofactors(sum, shared).y
  cofactors_are_coprime(sum, shared, numerator, shared_rest)
  prove other_part == other_rest * shared_rest
  coprime_to_product(numerator, other_rest, shared_rest)

  // So it's coprime to both parts of the new denominator.
  coprime_to_product(numerator, own_rest, other_part)
}

// `own` and `other` are a's and b's terms, after each top is canceled against the other's bottom.
proof fn product_is_lowest(a: Fraction, b: Fraction, own: Pair, other: Pair) {
  spec first = gcd(a.top, b.bottom)
  spec second = gcd(b.top, a.bottom)

  require is_lowest(a), is_lowest(b)
  require own.x * first == a.top, own.y * second == a.bottom
  require other.x * second == b.top, other.y * first == b.bottom

  claim gcd(own.x * other.x, own.y * other.y) == 1

  factors_are_coprime(own.x, first, own.y, second)
  cofactors_are_coprime(a.top, b.bottom, own.x, other.y)
  coprime_to_product(own.x, own.y, other.y)

  factors_are_coprime(other.x, second, other.y, first)
  cofactors_are_coprime(b.top, a.bottom, other.x, own.y)
  coprime_to_product(other.x, own.y, other.y)

  // Both tops are coprime to the new denominator, so their product is too.
  coprime_to_product(own.y * other.y, own.x, other.x)
}
