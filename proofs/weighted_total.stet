// Why a weighted total is the total of its amounts, once each is scaled by its weight.

part of readings

// What Amount.times claims of its result.
spec fn is_scaled(scaled: Amount, term: Weighted) -> Bool {
  opaque

  weight = term.weight.value()
  (every x: Fraction {
    if term.amount.bounds.holds(x) { scaled.bounds.holds(x.times(weight)) }
  })
    and (every z: Fraction {
      if scaled.bounds.holds(z) { bounds.is_possible_product(z, term.amount.bounds, weight) }
    })
    and scaled.measured.value().equals(term.amount.measured.value().times(weight))
    and scaled.counts == term.amount.counts
}

spec fn are_products(ys: [Fraction], xs: [Fraction], terms: [Weighted]) -> Bool {
  xs.size == ys.size
    and xs.size <= terms.size
    and every i in 0..xs.size { ys[i].equals(xs[i].times(terms[i].weight.value())) }
}

proof fn products_add(ys: [Fraction], xs: [Fraction], terms: [Weighted]) {
  require are_products(ys, xs, terms)
  claim sum_of(ys).equals(weighted_sum_of(xs, terms))
  decreases xs.size

  if xs.size > 0 {
    last = xs.size - 1
    products_add(ys[..last], xs[..last], terms)
    fraction.equal_sums(
      sum_of(ys),
      sum_of(ys[..last]),
      ys[last],
      weighted_sum_of(xs[..last], terms),
      xs[last].times(terms[last].weight.value()),
    )
  }
}

// A true value that the term's weight takes to y.
spec fn unscaled(y: Fraction, term: Weighted) -> Fraction {
  opaque

  spec weight = term.weight.value()

  claim if bounds.is_possible_product(y, term.amount.bounds, weight) {
    term.amount.bounds.holds(result) and y.equals(result.times(weight))
  } by {
    if weight.top != 0 {
      fraction.division_is_undone(y, weight)
      prove every x: Fraction {
        if term.amount.bounds.holds(x) and x.times(weight).equals(y) {
          term.amount.bounds.holds(result)
        }
      } by {
        fraction.divisor_moves_across(y, weight, x)
        if term.amount.bounds.holds(x) and x.equals(result) {
          bounds.holds_equals(term.amount.bounds, x, result)
        }
      }
    }
  }

  if term.weight.value().top == 0 {
    term.amount.bounds.member()
  } else {
    y.over(term.weight.value())
  }
}

proof fn weighted_sum_is_held(xs: [Fraction], within: Bounds, scaled: [Amount], terms: [Weighted]) {
  require come_to(terms, scaled), spans_totals(within, scaled), terms.size <= Size.max_items()
  require are_possible(xs, amounts_of(terms))
  claim within.holds(weighted_sum_of(xs, terms))

  ys = range_list(0, terms.size).map(i => xs[i].times(terms[i].weight.value()))
  prove are_possible(ys, scaled)

  products_add(ys, xs, terms)
  bounds.holds_equals(within, sum_of(ys), weighted_sum_of(xs, terms))
}

proof fn weighted_sum_is_reached(z: Fraction, scaled: [Amount], terms: [Weighted]) {
  require come_to(terms, scaled), is_possible_total(z, scaled), terms.size <= Size.max_items()
  claim is_possible_weighted_total(z, terms)

  prove every ys: List<Fraction> {
    if are_possible(ys, scaled) and sum_of(ys).equals(z) { is_possible_weighted_total(z, terms) }
  } by {
    if are_possible(ys, scaled) and sum_of(ys).equals(z) {
      xs = range_list(0, terms.size).map(i => unscaled(ys[i], terms[i]))
      prove every i in 0..terms.size {
        bounds.is_possible_product(ys[i], terms[i].amount.bounds, terms[i].weight.value())
      }

      products_add(ys, xs, terms)
      fraction.chain(weighted_sum_of(xs, terms), sum_of(ys), z)
      prove are_possible(xs, amounts_of(terms)) and weighted_sum_of(xs, terms).equals(z)
    }
  }
}

proof fn scaled_counts_add(counts: Counts, scaled: [Amount], terms: [Weighted]) {
  require come_to(terms, scaled), counts_all(counts, scaled)
  claim counts_all(counts, amounts_of(terms))

  prove every i in 0..terms.size { scaled[i].counts == amounts_of(terms)[i].counts } by {
    prove is_scaled(scaled[i], terms[i])
  }
}

proof fn scaled_total_is_weighted(found: Amount, scaled: [Amount], terms: [Weighted]) {
  spec portions = measured_portions(amounts_of(terms))

  require come_to(terms, scaled), is_total(found, scaled), terms.size <= Size.max_items()

  claim is_weighted_total(found, terms)

  prove every xs: List<Fraction> {
    if are_possible(xs, amounts_of(terms)) { found.bounds.holds(weighted_sum_of(xs, terms)) }
  } by {
    if are_possible(xs, amounts_of(terms)) { weighted_sum_is_held(xs, found.bounds, scaled, terms) }
  }

  prove every z: Fraction {
    if found.bounds.holds(z) { is_possible_weighted_total(z, terms) }
  } by {
    if found.bounds.holds(z) { weighted_sum_is_reached(z, scaled, terms) }
  }

  prove every i in 0..terms.size {
    measured_portions(scaled)[i].equals(portions[i].times(terms[i].weight.value()))
  }

  scaled_counts_add(found.counts, scaled, terms)
  products_add(measured_portions(scaled), portions, terms)
  fraction.chain(
    found.measured.value(),
    sum_of(measured_portions(scaled)),
    weighted_sum_of(portions, terms),
  )
}

proof fn total_of_terms_is_weighted(found: Amount, terms: [Weighted]) {
  require is_total_of_terms(found, terms), terms.size <= Size.max_items()
  claim is_weighted_total(found, terms)

  prove every scaled: List<Amount> {
    if come_to(terms, scaled) and is_total(found, scaled) { is_weighted_total(found, terms) }
  } by {
    if come_to(terms, scaled) and is_total(found, scaled) {
      scaled_total_is_weighted(found, scaled, terms)
    }
  }
}

// A weighted mean's factor equals its share, but is in lowest terms.
proof fn weighted_total_scales(
  sum: Bounds,
  scaled: Bounds,
  terms: [Weighted],
  factor: Fraction,
  share: Fraction,
) {
  require factor.equals(share)
  require every x: Fraction {
    if sum.holds(x) { is_possible_weighted_total(x, terms) }
  }

  require every z: Fraction {
    if scaled.holds(z) { bounds.is_possible_product(z, sum, factor) }
  }

  claim every z: Fraction {
    if scaled.holds(z) {
      any xs: List<Fraction> {
        are_possible(xs, amounts_of(terms)) and weighted_sum_of(xs, terms).times(share).equals(z)
      }
    }
  } by {
    same_products(z, factor, share)
  }
}
