// Why a weighted total is the total of its amounts, once each is scaled by its weight.

part of readings

// What Amount.times claims of its result.
spec fn is_scaled(scaled: Amount, term: Weighted) -> Bool {
  opaque

  weight = term.weight.value()
  (every x: Fraction {
    if term.amount.bounds.holds(x) { scaled.bounds.holds(x.times(weight)) }
  })
    and (every z: Fraction {
      if scaled.bounds.holds(z) { bounds.is_possible_product(z, term.amount.bounds, weight) }
    })
    and scaled.measured.value().equals(term.amount.measured.value().times(weight))
    and scaled.counts == term.amount.counts
}

spec fn are_scaled(scaled: [Amount], terms: [Weighted]) -> Bool {
  scaled.size == terms.size and every i in 0..terms.size { is_scaled(scaled[i], terms[i]) }
}

proof fn weighted_sum_is_possible(xs: [Fraction], scaled: [Amount], terms: [Weighted]) {
  require are_scaled(scaled, terms),
    are_possible(xs, amounts_of(terms)),
    terms.size <= Size.max_items()
  claim is_possible_total(weighted_sum_of(xs, terms), scaled)
  decreases terms.size

  if terms.size > 0 {
    last = terms.size - 1
    weighted_sum_is_possible(xs[..last], scaled[..last], terms[..last])
    later_terms_are_ignored(xs[..last], terms, last)

    y = xs[last].times(terms[last].weight.value())
    ys: List<Fraction> = [y]
    short_sum(ys)
    totals_join(
      weighted_sum_of(xs[..last], terms[..last]),
      y,
      weighted_sum_of(xs, terms),
      scaled,
      last,
    )
  }
}

proof fn scaled_sum_is_possible(ys: [Fraction], scaled: [Amount], terms: [Weighted]) {
  require are_scaled(scaled, terms), are_possible(ys, scaled), terms.size <= Size.max_items()
  claim is_possible_weighted_total(sum_of(ys), terms)
  decreases terms.size

  if terms.size > 0 {
    last = terms.size - 1
    scaled_sum_is_possible(ys[..last], scaled[..last], terms[..last])
    product_is_weighted_total(ys[last], terms[last..])
    weighted_totals_join(sum_of(ys[..last]), ys[last], sum_of(ys), terms, last)
  }
}

proof fn product_is_weighted_total(z: Fraction, terms: [Weighted]) {
  require terms.size == 1
  require bounds.is_possible_product(z, terms[0].amount.bounds, terms[0].weight.value())
  claim is_possible_weighted_total(z, terms)

  prove every x: Fraction {
    if terms[0].amount.bounds.holds(x) and x.times(terms[0].weight.value()).equals(z) {
      is_possible_weighted_total(z, terms)
    }
  } by {
    if terms[0].amount.bounds.holds(x) and x.times(terms[0].weight.value()).equals(z) {
      xs: List<Fraction> = [x]
      prove are_possible(xs, amounts_of(terms)) and weighted_sum_of(xs, terms).equals(z)
    }
  }
}

proof fn scaled_portions_add(scaled: [Amount], terms: [Weighted]) {
  spec portions = measured_portions(amounts_of(terms))

  require are_scaled(scaled, terms), terms.size <= Size.max_items()

  claim sum_of(measured_portions(scaled)).equals(weighted_sum_of(portions, terms))

  decreases terms.size

  if terms.size > 0 {
    last = terms.size - 1
    scaled_portions_add(scaled[..last], terms[..last])
    amounts_split(terms, last)
    portions_split(scaled, last)
    portions_split(amounts_of(terms), last)
    later_terms_are_ignored(portions[..last], terms, last)
    prove is_scaled(scaled[last], terms[last])
    fraction.equal_sums(
      sum_of(measured_portions(scaled)),
      sum_of(measured_portions(scaled[..last])),
      scaled[last].measured.value(),
      weighted_sum_of(portions[..last], terms),
      portions[last].times(terms[last].weight.value()),
    )
  }
}

proof fn scaled_counts_add(counts: Counts, scaled: [Amount], terms: [Weighted]) {
  require are_scaled(scaled, terms), counts_all(counts, scaled)
  claim counts_all(counts, amounts_of(terms))

  prove every i in 0..terms.size { scaled[i].counts == amounts_of(terms)[i].counts } by {
    prove is_scaled(scaled[i], terms[i])
  }
}

proof fn scaled_total_is_weighted(found: Amount, scaled: [Amount], terms: [Weighted]) {
  spec amounts = amounts_of(terms)

  require are_scaled(scaled, terms), terms.size <= Size.max_items()
  require spans_totals(found.bounds, scaled), counts_all(found.counts, scaled)
  require found.measured.value().equals(sum_of(measured_portions(scaled)))

  claim every xs: List<Fraction> {
    if are_possible(xs, amounts) { found.bounds.holds(weighted_sum_of(xs, terms)) }
  } by {
    if are_possible(xs, amounts) {
      weighted_sum_is_possible(xs, scaled, terms)
      possible_total_is_held(weighted_sum_of(xs, terms), found.bounds, scaled)
    }
  }

  claim every z: Fraction {
    if found.bounds.holds(z) { is_possible_weighted_total(z, terms) }
  } by {
    if found.bounds.holds(z) { possible_total_is_weighted(z, scaled, terms) }
  }

  claim found.measured.value().equals(weighted_sum_of(measured_portions(amounts), terms)) by {
    scaled_portions_add(scaled, terms)
    fraction.chain(
      found.measured.value(),
      sum_of(measured_portions(scaled)),
      weighted_sum_of(measured_portions(amounts), terms),
    )
  }

  claim counts_all(found.counts, amounts) by { scaled_counts_add(found.counts, scaled, terms) }
}

proof fn possible_total_is_held(z: Fraction, within: Bounds, amounts: [Amount]) {
  require spans_totals(within, amounts), is_possible_total(z, amounts)
  claim within.holds(z)
}

proof fn possible_total_is_weighted(z: Fraction, scaled: [Amount], terms: [Weighted]) {
  require are_scaled(scaled, terms), is_possible_total(z, scaled), terms.size <= Size.max_items()
  claim is_possible_weighted_total(z, terms)

  prove every ys: List<Fraction> {
    if are_possible(ys, scaled) and sum_of(ys).equals(z) { is_possible_weighted_total(z, terms) }
  } by {
    if are_possible(ys, scaled) and sum_of(ys).equals(z) {
      scaled_sum_is_possible(ys, scaled, terms)
    }
  }
}
