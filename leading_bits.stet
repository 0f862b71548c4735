// Compares long fractions by their leading bits. Those usually settle it, and multiplying the whole
// numbers takes a hundred times as long.

part of number

// These three only affect how long a comparison takes, and never its answer.

// This is 77 digits, which tells nearly any two results apart, and it's only four machine words.
const first_bits = 256

// Each try has this many times the bits of the last, so all the earlier ones together cost less
// than it does.
const bits_growth = 4

// A try takes up to four multiplications, where using all of the bits takes two, and it may settle
// nothing. So it's only worth making if the numbers are this many times as long as the bits it
// keeps.
const least_length_ratio = 4

// Returns none if the numbers are short, or so close that it's no slower to use all of their bits.
fn compare_leading_bits(first: Number, second: Number) -> Int? {
  claim if result is some(comparison) { comparison == order(first.value(), second.value()) }

  sign = first.sign()
  if sign != second.sign() { return (sign - second.sign()).sign() }

  length = min(first.denominator.magnitude.bit_length(), second.denominator.magnitude.bit_length())
  var bits = first_bits
  while bits <= length / least_length_ratio {
    a = first.leading(bits)
    b = second.leading(bits)
    if a.is_certainly_below(b) { return -sign }
    if b.is_certainly_below(a) { return sign }
    bits *= bits_growth
  }

  none
}

// A number's terms without their signs, after both were divided by one power of 2 and rounded down.
data Leading { top: Integer, bottom: Integer }

// Keeps this many bits of the shorter term.
fn Number.leading(self, bits: Size) -> Leading {
  claim result.brackets(@value())

  shorter = min(@numerator.magnitude.bit_length(), @denominator.magnitude.bit_length())
  dropped = max(shorter - bits, 0)
  top = @numerator.magnitude.shr(dropped).to_integer()
  bottom = @denominator.shr(dropped)
  proof quotients_bracket(@value(), top.value(), bottom.value(), power(2, dropped))
  Leading { top, bottom }
}

// The bits that were dropped are worth less than 1 in each term.
fn Leading.is_certainly_below(self, other: Leading) -> Bool {
  claim every x: Fraction {
    every y: Fraction {
      if result and @brackets(x) and other.brackets(y) {
        x.top.abs() * y.bottom < y.top.abs() * x.bottom
      }
    }
  } by {
    if result and @brackets(x) and other.brackets(y) { brackets_order(self, other, x, y) }
  }

  @top.add_int(1).mul(other.bottom.add_int(1)).compare(other.top.mul(@bottom)) <= 0
}

// Whether x, without its sign, is at least top / (bottom + 1) and less than (top + 1) / bottom.
spec fn Leading.brackets(self, x: Fraction) -> Bool {
  (top, bottom) = (@top.value(), @bottom.value())
  top >= 0
    and bottom >= 0
    and top * x.bottom <= x.top.abs() * (bottom + 1)
    and x.top.abs() * bottom < (top + 1) * x.bottom
}
