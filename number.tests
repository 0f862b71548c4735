fn ratio(numerator: Int, denominator: Int) -> Number {
  Number.fraction(numerator, denominator) else panic("the denominator is 0")
}

type Denominator = i8 where it != 0

test "arithmetic agrees with the school rules" (a: i8, b: Denominator, c: i8, d: Denominator) {
  left = ratio(a, b)
  right = ratio(c, d)
  expect left.plus(right) == ratio(Int(a) * d + Int(c) * b, Int(b) * d)
  expect left.times(right) == ratio(Int(a) * c, Int(b) * d)
  expect left.divided_by(right) == Number.fraction(Int(a) * d, Int(b) * c)
  expect left.negated() == ratio(-Int(a), b)
  expect left.compare(right) == ((Int(a) * d - Int(c) * b) * b * d).sign()
  expect left.sign() == (Int(a) * b).sign()
}

test "a fraction is kept in lowest terms" {
  expect ratio(6, -4).numerator.to_int() == -3 and ratio(6, -4).denominator.to_int() == 2
  expect ratio(1, 6).plus(ratio(-1, 6)) == Number.of(0)
}

test "nothing is rounded and nothing overflows" {
  expect ratio(1, 10).plus(ratio(2, 10)) == ratio(3, 10)
  huge = Number.of(Int.max_value())
  expect huge.times(huge).times(huge).divided_by(huge.times(huge)) == huge
}

expect Number.fraction(1, 0) is none
expect ratio(1, 4).to_float() == 0.25

test "decimals are read exactly" {
  expect Number.parse("0.1") == ratio(1, 10)
  expect Number.parse("+.50") == ratio(1, 2)
  expect Number.parse("-1,234,567.5") == ratio(-2_469_135, 2)
  expect Number.parse("1.2E-3") == ratio(12, 10_000)
  expect Number.parse("2e3") == Number.parse("2,000")
  expect Number.parse("-0.0") == Number.of(0)
}

test "a comma has to separate thousands" {
  text =
    each("0,5", "0,500", "1,23", "1,2345", "1234,567", ",500", "1,", "1,,000", "1.000,5", "1e1,000")
  expect Number.parse(text) fails :not_a_number
}

test "other text isn't a number" {
  text =
    each("", ".", "-", "--1", "-+1,000", "1 000", " 1", "1.2.3", "1e", "inf", "NaN", "1/2", "5%")
  expect Number.parse(text) fails :not_a_number
}

test "the limit on digits counts those that an exponent adds" {
  expect Number.parse(each("999", "1e2", "0.001", "1.25", "0e999999999999"), 3) succeeds
  expect Number.parse(each("1000", "1e3", "1e-4", "1.255"), 3) fails :too_many_digits(3)
}

test "a huge exponent is refused before anything is computed" {
  text = each("1e999999999", "1e-999999999", "1e99999999999999999999999")
  expect Number.parse(text) fails :too_many_digits(5000)
}

test "a number prints exactly" {
  expect "{Number.of(0)} {Number.of(-2000)} {ratio(-1, 3)}" == "0 -2,000 -1/3"
  expect "{ratio(1, 1024)} {ratio(-246_913_501, 200)}" == "0.0009765625 -1,234,567.505"
}

test "a decimal reads back from its text" (digits: Int, exponent: i8) {
  number = Number.parse("{digits}e{exponent}")
  expect Number.parse("{number}") == number
}

test "rounding keeps significant digits, and every digit before the point" {
  expect "{ratio(2, 3000).rounded(3, :floor)}" == "0.000666"
  expect "{ratio(-2, 3).rounded(3, :floor)}" == "-0.667"
  expect "{ratio(100, 3).rounded(3, :ceiling)}" == "33.4"
  expect "{ratio(9999, 10_000).rounded(3, :half_even)}" == "1"
  expect "{ratio(1_234_567, 10).rounded(3, :half_even)}" == "123,457"
  expect "{ratio(1, 1000).rounded(1, :floor)} {Number.of(0).rounded(1, :ceiling)}" == "0.001 0"
}

test "a number is called 'about' just when digits were dropped" (units: i32, places: u8) {
  digits: Digits = each(1, 3, 6)
  number = Number.parse("{units}e-{places}")
  written = "{Int(units).abs()}"
  kept = max(Int(digits), written.size - places)
  loses_digits = written.size > kept and not written[kept..].bytes.all(byte => byte == '0')

  expect number.describe(digits).starts_with("about ") == loses_digits
  if not loses_digits { expect Number.parse(number.describe(digits)) == number }
}

type Base = Int where 2 <= it <= 12
type Length = Int where 0 <= it <= 1_500

// A fraction whose terms have up to about 1,600 digits.
data Long { start: i16, tail: i8, base: Base, length: Length }

fn Long.number(self) -> Number {
  power = Integer.from_int(@base).pow(@length)
  reduced(power.mul_int(@start).add_int(@tail), power)
}

test "long numbers compare exactly, however many leading digits they share" (
  long: Long,
  gap: i8,
  places: Length,
) {
  first = long.number()
  second = first.plus(Number.parse("{gap}e-{places}"))
  expect second.compare(first) == Int(gap).sign() and first.compare(second) == -Int(gap).sign()
}

test "long numbers compare as their difference does with 0" (a: Long, b: Long) {
  expect a.number().compare(b.number()) == a.number().minus(b.number()).sign()
}
