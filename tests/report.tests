import readings { ReportOptions, parse, report, total }
import ./helpers { amounts, more_than_ten, number, signed }

test "a report shows bounds, and no stand-in unless it's asked for" {
  expect report(total(amounts("1.2 <0.5 2"))) == """
    Result:   at least 3.2 and less than 3.7
    Measured: 3.2
    Unknown:  at least 0 and less than 0.5
    Inputs:   2 measured, 1 too low, 0 too high
    """
}

test "stand-ins are marked, and leave the verdict alone" {
  options = ReportOptions {
    limit: number("15"),
    stand_ins: [:zero, :half_limit, :limit_over_root_two],
  }

  expect report(more_than_ten(), options) == """
    Result:   more than 10
    Measured: 0
    Unknown:  more than 10
    Inputs:   1 measured, 1 too low, 0 too high
    Verdict:  undecided, as it could be under or over the limit of 15
    Assumed:  no stand-in with too low as 0
    Assumed:  stand-in 20 (too low as half the limit, too high as the limit)
    Assumed:  stand-in about 14.1421 (too low as the limit over √2, too high as the limit)
    """
}

test "rounding is marked, and leaves the verdict alone" {
  options = ReportOptions { limit: number("0.5"), stand_ins: [:half_limit], digits: 2 }
  expect report(parse("0.501"), options) == """
    Result:   about 0.5
    Measured: about 0.5
    Unknown:  0
    Inputs:   1 measured, 0 too low, 0 too high
    Verdict:  over the limit of 0.5
    """
}

test "every line but the verdict is rounded to the digits that were asked for" {
  options = ReportOptions { limit: number("2.3581"), stand_ins: [:half_limit], digits: 2 }
  expect report(total(amounts("1.234 ≤1.124")), options) == """
    Result:   more than 1.2 and less than 2.4
    Measured: about 1.2
    Unknown:  at least 0 and less than 1.2
    Inputs:   1 measured, 1 too low, 0 too high
    Verdict:  under the limit of 2.3581
    Assumed:  stand-in about 1.8 (too low as half the limit, too high as the limit)
    """
}

test "bounds that are narrower than the digits still aren't shown as one number" {
  options = ReportOptions { stand_ins: copy readings.Convention.all, digits: 2 }
  expect report(total(amounts("1 <1e-20")), options) == """
    Result:   at least 1 and less than 1.1
    Measured: 1
    Unknown:  at least 0 and less than 0.00000000000000000001
    Inputs:   1 measured, 1 too low, 0 too high
    Assumed:  stand-in 1 (too low as 0, too high as the limit)
    Assumed:  stand-in about 1 (too low as half the limit, too high as the limit)
    Assumed:  stand-in about 1 (too low as the limit over √2, too high as the limit)
    Assumed:  stand-in about 1 (too low as the limit, too high as the limit)
    """
}

test "bounds are rounded outward" {
  sum = total(amounts("1.239 ≤1.002"))
  expect sum.bounds.describe(3) == "more than 1.23 and less than 2.25"
  expect sum.bounds.describe(4) == "at least 1.239 and at most 2.241"
  expect sum.times(number("-1")).bounds.describe(3) == "more than -2.25 and less than -1.23"
}

test "an amount prints as its bounds" {
  expect "{parse(">2000")}; {parse("2.50")}; {signed("≤-20")}"
    == "more than 2,000; 2.5; at most -20"
  expect "{signed("<1").plus(parse(">1"))}" == "any value"
}
