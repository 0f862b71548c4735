// A sign, and digits in base 2^64 with the lowest first.
data Written { is_negative: Bool, limbs: List<u64> }

fn Written.integer(self) -> Integer {
  Integer.from_sign_and_magnitude(@is_negative, Nat.from_limbs(@limbs))
}

fn check(a: Integer, b: Integer) {
  expect greatest_divisor(a, b) == a.magnitude.gcd(b.magnitude).to_integer()
}

test "it agrees with the library's gcd" (a: Written, b: Written, shared: Written) {
  check(a.integer(), b.integer())
  check(a.integer().mul(shared.integer()), b.integer().mul(shared.integer()))
}

fn near_power_of_two() -> Integer {
  Integer.from_int(each(1, -1)).shl(each(0, 62, 63, 64, 128)).add_int(each(-1, 0, 1))
}

test "numbers at the edge of an Int or of a limb" {
  check(near_power_of_two(), near_power_of_two())
}

test "neighboring Fibonacci numbers, which take the most steps" {
  var a = Integer.from_int(1), b = Integer.from_int(1)
  for _ in 0..3000 {
    sum = a.add(b)
    b = take a
    a = sum
  }

  expect greatest_divisor(a.mul_int(6), b.mul_int(6)) == Integer.from_int(6)
}
