import readings { Amount, Bounds, Convention, Edge, Number, ReportOptions, parse, report, total }
import ./chains { FewDigits, Inputs, Steps, run, telling_limits }
import ./helpers { amounts, more_than_ten, number, report_line, signed }

test "a report shows bounds, and no stand-in unless it's asked for" {
  expect report(total(amounts("1.2 <0.5 2"))) == """
    Result:   at least 3.2 and less than 3.7
    Measured: 3.2
    Unknown:  at least 0 and less than 0.5
    Inputs:   2 measured, 1 too low, 0 too high
    """
}

test "stand-ins are marked, and leave the verdict alone" {
  options = ReportOptions {
    limit: number("15"),
    stand_ins: [:zero, :half_limit, :limit_over_root_two],
  }

  expect report(more_than_ten(), options) == """
    Result:   more than 10
    Measured: 0
    Unknown:  more than 10
    Inputs:   1 measured, 1 too low, 0 too high
    Verdict:  undecided, as it could be under or over the limit of 15
    Assumed:  no stand-in with too low as 0
    Assumed:  stand-in 20 (too low as half the limit, too high as the limit)
    Assumed:  stand-in about 14.1421 (too low as the limit over √2, too high as the limit)
    """
}

test "rounding is marked, and leaves the verdict alone" {
  options = ReportOptions { limit: number("0.5"), stand_ins: [:half_limit], digits: 2 }
  expect report(parse("0.501"), options) == """
    Result:   about 0.5
    Measured: about 0.5
    Unknown:  0
    Inputs:   1 measured, 0 too low, 0 too high
    Verdict:  over the limit of 0.5
    """
}

test "every line but the verdict is rounded to the digits that were asked for" {
  options = ReportOptions { limit: number("2.3581"), stand_ins: [:half_limit], digits: 2 }
  expect report(total(amounts("1.234 ≤1.124")), options) == """
    Result:   more than 1.2 and less than 2.4
    Measured: about 1.2
    Unknown:  at least 0 and less than 1.2
    Inputs:   1 measured, 1 too low, 0 too high
    Verdict:  under the limit of 2.3581
    Assumed:  stand-in about 1.8 (too low as half the limit, too high as the limit)
    """
}

test "bounds that are narrower than the digits still aren't shown as one number" {
  options = ReportOptions { stand_ins: copy readings.Convention.all, digits: 2 }
  expect report(total(amounts("1 <1e-20")), options) == """
    Result:   at least 1 and less than 1.1
    Measured: 1
    Unknown:  at least 0 and less than 0.00000000000000000001
    Inputs:   1 measured, 1 too low, 0 too high
    Assumed:  stand-in 1 (too low as 0, too high as the limit)
    Assumed:  stand-in about 1 (too low as half the limit, too high as the limit)
    Assumed:  stand-in about 1 (too low as the limit over √2, too high as the limit)
    Assumed:  stand-in about 1 (too low as the limit, too high as the limit)
    """
}

test "bounds are rounded outward" {
  sum = total(amounts("1.239 ≤1.002"))
  expect sum.bounds.describe(3) == "more than 1.23 and less than 2.25"
  expect sum.bounds.describe(4) == "at least 1.239 and at most 2.241"
  expect sum.times(number("-1")).bounds.describe(3) == "more than -2.25 and less than -1.23"
}

test "an amount prints as its bounds" {
  expect "{parse(">2000")}; {parse("2.50")}; {signed("≤-20")}"
    == "more than 2,000; 2.5; at most -20"
  expect "{signed("<1").plus(parse(">1"))}" == "any value"
}

test "a report is true of the amount, at any number of digits" (
  inputs: Inputs,
  steps: Steps,
  digits: FewDigits,
) {
  subject = (run(inputs, steps, :zero).last() else panic("there's an input")).amount
  plain = report(subject, ReportOptions { digits })
  check_words(report_line(plain, "Result:"), subject.bounds)
  check_words(report_line(plain, "Unknown:"), subject.unknown())

  for limit in telling_limits(subject) {
    with_verdict = "{plain}\nVerdict:  {expected_verdict(subject, limit)} the limit of {limit}"
    full = report(subject, ReportOptions { limit, digits, stand_ins: copy Convention.all })

    // Stand-ins change no other line, and each is marked.
    added = full.strip_prefix(with_verdict) else panic("{full}\ndoesn't begin with\n{with_verdict}")
    lines = added.lines().filter(line => not line.is_empty())
    expect lines.size == if subject.bounds.exact() is none { Convention.all.size } else { 0 }
    expect lines.all(line => {
      line.starts_with("Assumed:  stand-in ") or line.starts_with("Assumed:  no stand-in ")
    })
  }
}

fn expected_verdict(subject: Amount, limit: Number) -> Str {
  match subject.verdict(limit) {
    :under => "under"
    :at_or_under => "at or under"
    :at => "at"
    :at_or_over => "at or over"
    :over => "over"
    :undecided => "undecided, as it could be under or over"
  }
}

// Reads the words as a person would, and checks that they leave out no possible value.
fn check_words(line: Text?, actual: Bounds) {
  words = line else panic("the line is missing")
  if actual.exact() is some(value) {
    expect (number(words.trim_prefix("about ")) == value) != words.starts_with("about ")
    return
  }

  check_end(read_end(words, "at least ", "more than "), actual.low, -1)
  check_end(read_end(words, "at most ", "less than "), actual.high, 1)
}

fn read_end(words: Str, closed: Str, open: Str) -> Edge? {
  for phrase in words.split_text(" and ") {
    if phrase.strip_prefix(closed) is some(at) { return Edge { at: number(at), is_closed: true } }
    if phrase.strip_prefix(open) is some(at) { return Edge { at: number(at), is_closed: false } }
  }

  none
}

fn check_end(printed: Edge?, actual: Edge?, outward: Int) {
  expect (printed is none) == (actual is none)
  if printed is some(shown) and actual is some(end) {
    expect shown == end or (shown.at.compare(end.at) == outward and not shown.is_closed)
  }
}
