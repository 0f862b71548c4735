// Exact fractions of any size. With floats, 0.1 + 0.2 would be over a limit of 0.3.

part leading_bits, number_text, proofs/leading_bits, proofs/number

import big { Integer, power }
import decimal
import ./fraction { Fraction, cancels, chain, order, whole }
import ./gcd { Pair, bezout, cofactors, gcd, greatest_divisor, ignores_signs, mutual_multiples }

// Always in lowest terms, so that == compares values.
pub type Number { internal readonly numerator: Integer, internal readonly denominator: Integer }
  claim @denominator.value() > 0
  claim gcd(@numerator.value(), @denominator.value()) == 1

pub Number is Equal

pub proof fn Number.equals_by_value(self, other: Number) {
  claim (self == other) == @value().equals(other.value())

  if @value().equals(other.value()) { lowest_terms_are_unique(@value(), other.value()) }
  @numerator.equals_by_value(other.numerator)
  @denominator.equals_by_value(other.denominator)
}

pub spec fn Number.value(self) -> Fraction {
  Fraction { top: @numerator.value(), bottom: @denominator.value() }
}

pub spec fn values_of(numbers: [Number]) -> [Fraction] { numbers.map(each => each.value()) }

pub fn Number.of(n: Int) -> Number {
  claim result.value() == whole(n)

  Number { numerator: Integer.from_int(n), denominator: Integer.from_int(1) }
}

// Returns none if the denominator is 0.
pub fn Number.fraction(numerator: Int, denominator: Int) -> Number? {
  Number.of(numerator).divided_by(Number.of(denominator))
}

// Puts a fraction in lowest terms.
internal fn reduced(numerator: Integer, denominator: Integer) -> Number {
  proved require denominator.value() > 0
  claim result.value().equals(Fraction { top: numerator.value(), bottom: denominator.value() })

  factor = greatest_divisor(numerator, denominator)
  top = without_factor(numerator, factor)
  bottom = without_factor(denominator, factor)
  proof cofactors_are_coprime(numerator.value(), denominator.value(), top.value(), bottom.value())
  Number { numerator: top, denominator: bottom }
}

// Returns -1, 0 or 1, as this number is negative, zero or positive.
pub fn Number.sign(self) -> Int {
  claim result == @value().top.sign()

  @numerator.sign()
}

// Returns -1, 0 or 1, as this number is less than, equal to or greater than the other.
pub fn Number.compare(self, other: Number) -> Int {
  claim result == order(@value(), other.value())

  if @denominator == other.denominator { return @numerator.compare(other.numerator) }
  if compare_leading_bits(self, other) is some(comparison) { return comparison }
  @numerator.mul(other.denominator).compare(other.numerator.mul(@denominator))
}

pub fn Number.negated(self) -> Number {
  claim result.value() == @value().negated()

  proof ignores_signs(@numerator.value(), @denominator.value())
  Number { numerator: @numerator.neg(), denominator: @denominator }
}

// Common factors are removed before multiplying (Knuth, 4.5.1). A long total of ratios has a huge
// denominator, and reducing the finished sum instead would take the gcd of two huge numbers.
pub fn Number.plus(self, other: Number) -> Number {
  claim result.value().equals(@value().plus(other.value()))

  shared = greatest_divisor(@denominator, other.denominator)
  own_rest = without_factor(@denominator, shared)
  other_rest = without_factor(other.denominator, shared)
  sum = @numerator.mul(other_rest).add(other.numerator.mul(own_rest))
  excess = greatest_divisor(sum, shared)
  numerator = without_factor(sum, excess)
  other_part = without_factor(other.denominator, excess)
  denominator = own_rest.mul(other_part)
  proof {
    unreduced = @value().plus(other.value())
    sum_is_lowest(
      @value(),
      other.value(),
      own_rest.value(),
      other_rest.value(),
      numerator.value(),
      other_part.value(),
    )
    factor = shared.value() * excess.value()
    cancels(Fraction { top: numerator.value(), bottom: denominator.value() }, factor, unreduced)
  }

  Number { numerator, denominator }
}

internal fn Number.minus(self, other: Number) -> Number {
  claim result.value().equals(@value().minus(other.value()))

  @plus(other.negated())
}

pub fn Number.times(self, other: Number) -> Number {
  claim result.value().equals(@value().times(other.value()))

  first = greatest_divisor(@numerator, other.denominator)
  second = greatest_divisor(other.numerator, @denominator)
  own_top = without_factor(@numerator, first)
  own_bottom = without_factor(@denominator, second)
  other_top = without_factor(other.numerator, second)
  other_bottom = without_factor(other.denominator, first)
  numerator = own_top.mul(other_top)
  denominator = own_bottom.mul(other_bottom)
  proof {
    product_is_lowest(
      @value(),
      other.value(),
      Pair { x: own_top.value(), y: own_bottom.value() },
      Pair { x: other_top.value(), y: other_bottom.value() },
    )
    unreduced = @value().times(other.value())
    factor = first.value() * second.value()
    cancels(Fraction { top: numerator.value(), bottom: denominator.value() }, factor, unreduced)
  }

  Number { numerator, denominator }
}

// Returns 1 divided by this number, or none if it's 0.
pub fn Number.reciprocal(self) -> Number? {
  claim (result is none) == (@value().top == 0)
  claim if result is some(inverse) { inverse.value() == @value().reciprocal() }

  if @numerator.is_zero() { return none }
  numerator = if @numerator.negative { @denominator.neg() } else { @denominator }
  proof {
    coprime_flips(@numerator.value(), @denominator.value())
    ignores_signs(@denominator.value(), @numerator.value())
    ignores_signs(numerator.value(), @numerator.value().abs())
  }

  Number { numerator, denominator: @numerator.abs() }
}

// Returns none if the divisor is 0.
pub fn Number.divided_by(self, divisor: Number) -> Number? {
  claim (result is none) == (divisor.value().top == 0)
  claim if result is some(quotient) { quotient.value().equals(@value().over(divisor.value())) }

  @times(try divisor.reciprocal())
}

// The number has to fit in an Int.
internal fn Number.to_whole(self, rounding: Round) -> Int {
  claim if rounding is :floor { result == @value().floor() }
  claim if rounding is :ceiling { result == @value().ceiling() }

  rounded = @numerator.div_rounded(@denominator, rounding) else panic("a denominator is never 0")
  rounded.to_int() else panic("the number fits in an Int")
}

// Returns the nearest float, or none if the number is too large for one.
pub fn Number.to_float(self) -> F64? { @numerator.divide_to_float(@denominator) }

internal fn without_factor(n: Integer, factor: Integer) -> Integer {
  proved require factor.value() > 0 and n.value() % factor.value() == 0
  claim result.value() * factor.value() == n.value()

  if factor.to_int() == 1 { return copy n }
  division = n.div_rem_truncated(factor) else panic("the factor is above 0")
  division.quotient
}
