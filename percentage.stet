// The percentage of amounts that are over a limit.

part of readings

// Runs from the percentage that's certainly over to the percentage that may be. An amount that
// equals the limit isn't over it. Returns none if there are no amounts.
pub fn percentage_over(amounts: [Amount], limit: Number) -> Amount? {
  if amounts.is_empty() { return none }

  verdicts = amounts.map(each => each.verdict(limit))
  least = percentage_of(verdicts.count(each => each is :over), amounts.size)
  most = percentage_of(verdicts.count(each => each.may_be_over), amounts.size)
  range = Bounds.between(Edge { at: least, is_closed: true }, Edge { at: most, is_closed: true })
    else panic("whatever is certainly over may be over")
  Amount.from_parts(range, least, total_counts(amounts), convention => {
    var over = 0
    for index, each in amounts {
      if try is_taken_as_over(each, verdicts[index], limit, convention) { over += 1 }
    }

    percentage_of(over, amounts.size)
  })
}

// The verdict comes first, since ">410" is over 410 though its stand-in isn't.
fn is_taken_as_over(
  entry: Amount,
  verdict: Verdict,
  limit: Number,
  convention: Convention,
) -> Bool? {
  match verdict {
    :over => true
    :under | :at_or_under | :at => false
    :at_or_over | :undecided => (try entry.substituted(convention)).compare(limit) > 0
  }
}

fn percentage_of(count: Size, size: Size) -> Number {
  Number.fraction(100 * count, size) else panic("the list isn't empty")
}
