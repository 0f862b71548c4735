fn ratio(numerator: Int, denominator: Int) -> Number {
  Number.fraction(numerator, denominator) else panic("the denominator is 0")
}

type Denominator = i8 where it != 0

test "arithmetic agrees with the school rules" (a: i8, b: Denominator, c: i8, d: Denominator) {
  left = ratio(a, b)
  right = ratio(c, d)
  expect left.plus(right) == ratio(Int(a) * d + Int(c) * b, Int(b) * d)
  expect left.times(right) == ratio(Int(a) * c, Int(b) * d)
  expect left.divided_by(right) == Number.fraction(Int(a) * d, Int(b) * c)
  expect left.negated() == ratio(-Int(a), b)
  expect left.compare(right) == ((Int(a) * d - Int(c) * b) * b * d).sign()
  expect left.sign() == (Int(a) * b).sign()
}

test "a fraction is kept in lowest terms" {
  expect ratio(6, -4).numerator.to_int() == -3 and ratio(6, -4).denominator.to_int() == 2
  expect ratio(1, 6).plus(ratio(-1, 6)) == Number.of(0)
}

test "nothing is rounded and nothing overflows" {
  expect ratio(1, 10).plus(ratio(2, 10)) == ratio(3, 10)
  huge = Number.of(Int.max_value())
  expect huge.times(huge).times(huge).divided_by(huge.times(huge)) == huge
}

expect Number.fraction(1, 0) is none
expect ratio(1, 4).to_float() == 0.25
