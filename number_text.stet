// Reads, rounds and prints numbers as decimals.

part of number

// Arithmetic is exact, so "1e999999999" would fill the memory if there were no limit.
pub const default_max_digits = 5000

pub type NumberError = not_a_number | too_many_digits(Size)

pub NumberError is Shown {
  fn text(self) -> Text {
    match self {
      :not_a_number => "expected a number such as 0.5, 2,000 or 1.2e-3"
      :too_many_digits(limit) => "written out, the number has more digits than max_digits ({limit})"
    }
  }
}

// Reads a number such as "0.5", "-2,000" or "1.2e-3", with no spaces. It may have up to max_digits
// digits when it's written without an exponent.
pub fn Number.parse(text: Str, max_digits: Size = default_max_digits) -> Number fails NumberError {
  plain = without_commas(text) else fail :not_a_number
  written = decimal.split(plain) else fail :not_a_number
  (digits, exponent) = written.significant()
  if digits.is_empty() { return Number.of(0) }
  if max(digits.size + exponent, 0) + max(-exponent, 0) > max_digits {
    fail :too_many_digits(max_digits)
  }

  magnitude = Integer.parse_decimal(digits, max_digits) else panic("these are only digits")
  shifted(if written.is_negative { magnitude.neg() } else { magnitude }, exponent)
}

// Returns none unless every comma separates thousands. One such as in "0,5" or "0,500" is a decimal
// comma, and dropping it would change the value.
fn without_commas(text: Str) -> Text? {
  if not text.has(',') { return copy text }
  (before_point, after_point) = text.cut('.')
  if after_point is some(rest) and rest.has(',') { return none }
  unsigned = before_point.strip_prefix("-") else before_point.trim_prefix("+")
  for index, group in unsigned.split(',').list() {
    fits = if index > 0 { group.size == 3 } else { 1 <= group.size <= 3 and group[0] != '0' }
    if not fits or not group.bytes.all(byte => byte.is_digit()) { return none }
  }

  text.replace(",", "")
}

// Returns digits * 10^exponent.
fn shifted(take digits: Integer, exponent: Int) -> Number {
  power = power_of_ten(exponent.abs())
  if exponent < 0 { return reduced(digits, power) }
  Number { numerator: digits.mul(power), denominator: Integer.from_int(1) }
}

internal fn power_of_ten(exponent: Size) -> Integer {
  claim result.value() > 0

  Integer.from_int(10).pow(exponent)
}

// A count of significant digits.
pub type Digits = u16 where it >= 1

pub const default_digits: Digits = 6

// Rounds to some significant digits, but keeps all of the digits before the point.
pub fn Number.rounded(self, digits: Digits, rounding: Round) -> Number {
  claim if rounding is :floor { order(result.value(), @value()) <= 0 }
  claim if rounding is :ceiling { order(result.value(), @value()) >= 0 }

  scale = power_of_ten(max(Int(digits) - 1 - @leading_exponent(), 0))
  units =
    @numerator.mul(scale).div_rounded(@denominator, rounding) else panic("a denominator is never 0")
  rounded = reduced(units, scale)
  proof chain(rounded.value(), Fraction { top: units.value(), bottom: scale.value() }, @value())
  rounded
}

// Writes the nearest decimal, and says so if that isn't exact, as in "about 0.333".
pub fn Number.describe(self, digits: Digits = default_digits) -> Text {
  nearest = @rounded(digits, :half_even)
  if nearest == self { "{nearest}" } else { "about {nearest}" }
}

// Returns the power of ten that the first significant digit stands for.
fn Number.leading_exponent(self) -> Int {
  if @numerator.is_zero() { return 0 }
  guess = @numerator.magnitude.decimal().size - @denominator.decimal().size
  magnitude = if @numerator.negative { @negated() } else { self }
  if magnitude.compare(shifted(Integer.from_int(1), guess)) < 0 { guess - 1 } else { guess }
}

// A number prints exactly: as a decimal if it has one, such as 2,000.5, and otherwise as 1/3.
pub Number is Shown {
  fn text(self) -> Text {
    // If the decimal ends, it has fewer places than the denominator has bits.
    places = @denominator.magnitude.bit_length()
    division = @numerator.magnitude.mul(power_of_ten(places).magnitude)
        .div_rem(@denominator.magnitude)
      else panic("a denominator is never 0")
    if not division.remainder.is_zero() { return "{@numerator}/{@denominator}" }

    digits = division.quotient.decimal().pad_start(places + 1, '0')
    point = digits.size - places
    sign = if @numerator.negative { "-" } else { "" }
    "{sign}{digits[..point]}.{digits[point..]}".without_trailing_zeros().with_commas()
  }
}
