// The greatest common divisor of big integers. The library has one too, but it isn't proved, and a
// Number is only in lowest terms if the divisor really is the greatest.

part proofs/gcd

import big { Integer, Nat }

// This is Lehmer's method (Knuth, 4.5.2). It works out many of Euclid's steps from the leading
// bits, and then takes them all at once.
pub fn greatest_divisor(first: Integer, second: Integer) -> Integer {
  claim result.value() == gcd(first.value(), second.value())
  claim if result.value() > 0 {
    first.value() % result.value() == 0 and second.value() % result.value() == 0
  } by {
    gcd_divides(first.value(), second.value())
  }

  if small_divisor(first, second) is some(found) { return found }

  var a = first.abs(), b = second.abs()
  proof ignores_signs(first.value(), second.value())
  while not b.is_zero() {
    // Either kind of step keeps the gcd.
    invariant gcd(a.value(), b.value()) == gcd(first.value(), second.value())

    if small_divisor(a, b) is some(found) { return found }
    if leading_steps(a.magnitude, b.magnitude) is some(steps) {
      proof steps_keep_gcd(steps, a.value(), b.value())
      next = steps.second.of(a, b)
      a = steps.first.of(a, b)
      b = next
    } else {
      division = a.div_rem_truncated(b) else panic("the loop ends at 0")
      proof step_keeps_gcd(a.value(), b.value(), division.quotient.value())
      a = take b
      b = take division.remainder
    }
  }

  a.abs()
}

// Returns none if either number is too large for Int's own gcd.
fn small_divisor(first: Integer, second: Integer) -> Integer? {
  claim if result is some(found) { found.value() == gcd(first.value(), second.value()) }

  a = try first.to_int()
  b = try second.to_int()
  if a == Int.min_value() or b == Int.min_value() { return none }
  proof agrees_with_int(a, b)
  Integer.from_int(a.gcd(b))
}

// A multiple of a plus a multiple of b.
data Combination { of_a: Int, of_b: Int }

fn Combination.of(self, a: Integer, b: Integer) -> Integer {
  claim result.value() == a.value() * @of_a + b.value() * @of_b

  a.mul_int(@of_a).add(b.mul_int(@of_b))
}

// What a and b become after some of Euclid's steps.
data Steps { first: Combination, second: Combination }

// Any quotients would keep the gcd, so the leading bits only have to be right for the sake of
// speed. Returns none if they don't settle even one quotient.
fn leading_steps(a: Nat, b: Nat) -> Steps? {
  claim if result is some(steps) { steps.can_be_undone() }

  if a.compare(b) < 0 { return none }
  shift = max(a.bit_length() - 62, 0)
  var x = leading_bits(a, shift), y = leading_bits(b, shift)
  var first = Combination { of_a: 1, of_b: 0 }, second = Combination { of_a: 0, of_b: 1 }
  while y > 0 {
    // Each step only changes the determinant's sign.
    invariant Steps { first, second }.can_be_undone()

    quotient = x / y
    rest = x - quotient * y
    next = Combination {
      of_a: first.of_a - quotient * second.of_a,
      of_b: first.of_b - quotient * second.of_b,
    }

    // Jebelean's test of whether the bits that were dropped could change this quotient.
    if rest < next.of_b.abs() or y - rest < (next.of_b - second.of_b).abs() { break }
    first = second
    second = next
    x = y
    y = rest
  }

  if first.of_b == 0 { none } else { Steps { first, second } }
}

fn leading_bits(n: Nat, shift: Size) -> Int {
  Int(n.shr(shift).to_u64() else panic("the shift leaves at most 62 bits"))
}

// Euclid's definition, for claims.
pub spec fn gcd(a: Int, b: Int) -> Int {
  opaque

  decreases b.abs()
  claim result >= 0 and (result == 0) == (a == 0 and b == 0)

  if b == 0 { a.abs() } else { gcd(b, a % b) }
}
