// The percentage of amounts that are over a limit.

part of readings

// Runs from the percentage that's certainly over to the percentage that may be. An amount that
// equals the limit isn't over it. Returns none if there are no amounts.
pub fn percentage_over(amounts: [Amount], limit: Number) -> Amount? {
  claim (result is none) == amounts.is_empty()
  claim if result is some(found) { counts_all(found.counts, amounts) }
  claim if result is some(found) { spans_percentages(found.bounds, amounts, limit.value()) }

  // The measured portion is the low end, which is the percentage that's certainly over.
  claim if result is some(found) {
    found.bounds.low == Edge { at: found.measured, is_closed: true }
  }

  if amounts.is_empty() { return none }

  verdicts = amounts.map(each => each.verdict(limit))
  least = percentage_of(verdicts.count(each => each is :over), amounts.size)
  most = percentage_of(verdicts.count(each => each.may_be_over), amounts.size)
  range = Bounds.between(Edge { at: least, is_closed: true }, Edge { at: most, is_closed: true })
    else panic("whatever is certainly over may be over")
  proof counts_span_percentages(range, amounts, verdicts, limit.value())

  Amount.from_parts(range, least, total_counts(amounts), convention => {
    var over = 0
    for index, each in amounts {
      if try is_taken_as_over(each, verdicts[index], limit, convention) { over += 1 }
    }

    percentage_of(over, amounts.size)
  })
}

// The verdict comes first, since ">410" is over 410 though its stand-in isn't.
fn is_taken_as_over(
  entry: Amount,
  verdict: Verdict,
  limit: Number,
  convention: Convention,
) -> Bool? {
  match verdict {
    :over => true
    :under | :at_or_under | :at => false
    :at_or_over | :undecided => (try entry.substituted(convention)).compare(limit) > 0
  }
}

fn percentage_of(count: Size, size: Size) -> Number {
  claim result.value().equals(whole(100 * count).over(whole(size)))

  Number.fraction(100 * count, size) else panic("the list isn't empty")
}

// The claims above are written in terms of these definitions, which are never compiled.

pub spec fn percent_over(xs: [Fraction], limit: Fraction) -> Fraction {
  whole(100 * xs.count(x => order(x, limit) > 0)).over(whole(xs.size))
}

// Whether the bounds hold every possible percentage, and each of their ends is one.
pub spec fn spans_percentages(within: Bounds, amounts: [Amount], limit: Fraction) -> Bool {
  is_possible_percentage(within.low, amounts, limit)
    and is_possible_percentage(within.high, amounts, limit)
    and every xs: List<Fraction> {
      if are_possible(xs, amounts) { within.holds(percent_over(xs, limit)) }
    }
}

spec fn is_possible_percentage(end: Edge?, amounts: [Amount], limit: Fraction) -> Bool {
  end is some(edge) and edge.is_closed and any xs: List<Fraction> {
    are_possible(xs, amounts) and percent_over(xs, limit).equals(edge.at.value())
  }
}
