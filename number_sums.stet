// Adds up many exact numbers. Most of the time goes on keeping long fractions in lowest terms, and
// the time to reduce one grows as the square of its length. The top of amount_totals.stet says how
// this fits into a total.

part of readings

// With fewer terms than this, there's little to gain by reducing only once.
const many_terms = 64

// The denominators of running averages are long, but share most of their factors, so their sum is
// only reduced at the end. Those of ratios share few, so they soon outgrow max_bits.
fn sum_numbers(terms: [Number]) -> Number {
  claim result.value().equals(sum_of(values_of(terms)))
  decreases terms.size

  if terms.is_empty() { return Number.of(0) }
  if terms.size == 1 { return terms[0] }

  if terms.size >= many_terms {
    // Reducing one fraction of this length takes no longer than reducing one for each term.
    max_bits = terms.sum(term => term.denominator.magnitude.bit_length()) / terms.size.isqrt()
    if unreduced_sum(terms, max_bits) is some(found) {
      lowest = number.reduced(found.top, found.bottom)
      proof fraction.chain(lowest.value(), found.value(), sum_of(values_of(terms)))
      return lowest
    }
  }

  middle = terms.size / 2
  first = sum_numbers(terms[..middle])
  second = sum_numbers(terms[middle..])
  sum = first.plus(second)
  proof numbers_add(first.value(), second.value(), sum.value(), terms, middle)
  sum
}

// Adds the terms over their least common denominator. Returns none if that has more than max_bits.
fn unreduced_sum(terms: [Number], max_bits: Int) -> Unreduced? {
  require not terms.is_empty()
  claim if result is some(found) { found.value().equals(sum_of(values_of(terms))) }
  decreases terms.size

  proof short_sum(values_of(terms))
  if terms.size == 1 {
    return Unreduced { top: terms[0].numerator, bottom: terms[0].denominator }
  }

  middle = terms.size / 2
  first = try unreduced_sum(terms[..middle], max_bits)
  second = try unreduced_sum(terms[middle..], max_bits)
  sum = first.plus(second)
  proof numbers_add(first.value(), second.value(), sum.value(), terms, middle)
  if sum.bottom.magnitude.bit_length() <= max_bits { sum } else { none }
}

// A fraction that may not be in lowest terms.
type Unreduced { top: Integer, bottom: Integer }
  claim @bottom.value() > 0

spec fn Unreduced.value(self) -> Fraction {
  Fraction { top: @top.value(), bottom: @bottom.value() }
}

fn Unreduced.plus(self, other: Unreduced) -> Unreduced {
  claim result.value().equals(@value().plus(other.value()))

  if @bottom == other.bottom {
    return Unreduced { top: @top.add(other.top), bottom: @bottom }
  }

  shared = greatest_divisor(@bottom, other.bottom)
  own_rest = without_factor(@bottom, shared)
  other_rest = without_factor(other.bottom, shared)
  top = @top.mul(other_rest).add(other.top.mul(own_rest))
  sum = Unreduced { top, bottom: own_rest.mul(other.bottom) }
  proof fraction.cancels(sum.value(), shared.value(), @value().plus(other.value()))
  sum
}
