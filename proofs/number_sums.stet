// Why the sums of a list's two halves add up to the sum of the whole.

part of readings

proof fn short_sum(xs: [Fraction]) {
  claim if xs.size == 1 { sum_of(xs) == xs[0] }

  if xs.size == 1 { fraction.zero_adds_nothing(xs[0]) }
}

proof fn sum_splits(xs: [Fraction], middle: Int) {
  require 0 <= middle <= xs.size
  claim sum_of(xs) == sum_of(xs[..middle]).plus(sum_of(xs[middle..]))
  decreases xs.size

  // An empty second half adds nothing. Otherwise its last term is added to both sides.
  if middle == xs.size {
    fraction.zero_adds_nothing(sum_of(xs))
  } else {
    rest = xs[..xs.size - 1]
    sum_splits(rest, middle)
    fraction.sums_regroup(sum_of(xs[..middle]), sum_of(rest[middle..]), xs[xs.size - 1])
  }
}

proof fn sums_add(first: Fraction, second: Fraction, sum: Fraction, xs: [Fraction], middle: Int) {
  require 0 <= middle <= xs.size, sum.equals(first.plus(second))
  require first.equals(sum_of(xs[..middle])), second.equals(sum_of(xs[middle..]))
  claim sum.equals(sum_of(xs))

  sum_splits(xs, middle)
  fraction.equal_sums(sum, first, second, sum_of(xs[..middle]), sum_of(xs[middle..]))
}

proof fn numbers_add(
  first: Fraction,
  second: Fraction,
  sum: Fraction,
  terms: [Number],
  middle: Int,
) {
  require 0 <= middle <= terms.size <= Size.max_items(), sum.equals(first.plus(second))
  require first.equals(sum_of(values_of(terms[..middle])))
  require second.equals(sum_of(values_of(terms[middle..])))
  claim sum.equals(sum_of(values_of(terms)))

  prove values_of(terms[..middle]) == values_of(terms)[..middle]
  prove values_of(terms[middle..]) == values_of(terms)[middle..]

  sums_add(first, second, sum, values_of(terms), middle)
}
