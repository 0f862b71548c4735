part of gcd

pub spec data Pair { x: Int, y: Int }

// Bézout's identity: the gcd is a multiple of a plus a multiple of b.
pub spec fn bezout(a: Int, b: Int) -> Pair {
  opaque

  decreases b.abs()
  claim a * result.x + b * result.y == gcd(a, b)

  if b == 0 { return Pair { x: a.sign(), y: 0 } }
  inner = bezout(b, a % b)
  Pair { x: inner.y, y: inner.x - a / b * inner.y }
}

// What's left of a and b without their gcd.
pub spec fn cofactors(a: Int, b: Int) -> Pair {
  opaque

  decreases b.abs()
  claim a == gcd(a, b) * result.x and b == gcd(a, b) * result.y

  if b == 0 { return Pair { x: a.sign(), y: 0 } }
  inner = cofactors(b, a % b)
  Pair { x: a / b * inner.x + inner.y, y: inner.x }
}

pub proof fn mutual_multiples(m: Int, n: Int, p: Int, q: Int) {
  require m >= 0, n >= 0, m == n * p, n == m * q
  claim m == n
}

// The gcd of a and b divides that of any two combinations of them. Returns the quotient.
spec fn gcd_ratio(a: Int, b: Int, c: Int, d: Int, of_c: Pair, of_d: Pair) -> Int {
  opaque

  require c == a * of_c.x + b * of_c.y, d == a * of_d.x + b * of_d.y
  claim gcd(c, d) == gcd(a, b) * result

  rest = cofactors(a, b)
  sum = bezout(c, d)
  (rest.x * of_c.x + rest.y * of_c.y) * sum.x + (rest.x * of_d.x + rest.y * of_d.y) * sum.y
}

// Two pairs have the same gcd if each is made of combinations of the other.
proof fn same_gcd(a: Int, b: Int, c: Int, d: Int, of_a: Pair, of_b: Pair, of_c: Pair, of_d: Pair) {
  require a == c * of_a.x + d * of_a.y, b == c * of_b.x + d * of_b.y
  require c == a * of_c.x + b * of_c.y, d == a * of_d.x + b * of_d.y
  claim gcd(a, b) == gcd(c, d)

  mutual_multiples(
    gcd(a, b),
    gcd(c, d),
    gcd_ratio(c, d, a, b, of_a, of_b),
    gcd_ratio(a, b, c, d, of_c, of_d),
  )
}

pub proof fn ignores_signs(a: Int, b: Int) {
  claim gcd(a.abs(), b.abs()) == gcd(a, b)

  of_a = Pair { x: a.sign(), y: 0 }
  of_b = Pair { x: 0, y: b.sign() }
  same_gcd(a, b, a.abs(), b.abs(), of_a, of_b, of_a, of_b)
}

pub proof fn step_keeps_gcd(a: Int, b: Int, quotient: Int) {
  claim gcd(b, a - quotient * b) == gcd(a, b)

  same_gcd(
    a,
    b,
    b,
    a - quotient * b,
    Pair { x: quotient, y: 1 },
    Pair { x: 1, y: 0 },
    Pair { x: 0, y: 1 },
    Pair { x: 1, y: -quotient },
  )
}

spec fn Steps.determinant(self) -> Int { @first.of_a * @second.of_b - @first.of_b * @second.of_a }

spec fn Steps.can_be_undone(self) -> Bool { @determinant() == 1 or @determinant() == -1 }

proof fn steps_keep_gcd(steps: Steps, a: Int, b: Int) {
  require steps.can_be_undone()

  spec c = a * steps.first.of_a + b * steps.first.of_b
  spec d = a * steps.second.of_a + b * steps.second.of_b
  claim gcd(c, d) == gcd(a, b)

  of_c = Pair { x: steps.first.of_a, y: steps.first.of_b }
  of_d = Pair { x: steps.second.of_a, y: steps.second.of_b }
  if steps.determinant() == 1 {
    same_gcd(a, b, c, d, Pair { x: of_d.y, y: -of_c.y }, Pair { x: -of_d.x, y: of_c.x }, of_c, of_d)
  } else {
    same_gcd(a, b, c, d, Pair { x: -of_d.y, y: of_c.y }, Pair { x: of_d.x, y: -of_c.x }, of_c, of_d)
  }
}

proof fn agrees_with_int(a: Int, b: Int) {
  require Int.min_value() < a <= Int.max_value(), Int.min_value() < b <= Int.max_value()
  claim a.gcd(b) == gcd(a, b)

  if a != 0 or b != 0 {
    found = a.gcd(b)
    g = gcd(a, b)
    rest = cofactors(a, b)
    sum = bezout(a, b)
    mutual_multiples(found, g, found / g, a / found * sum.x + b / found * sum.y)
  }
}

proof fn gcd_divides(a: Int, b: Int) {
  claim if gcd(a, b) > 0 { a % gcd(a, b) == 0 and b % gcd(a, b) == 0 }
}
