import readings { Amount, Counts, parse, total }
import ./helpers { amounts, interval, number, signed }

fn ratio(dividend: Amount, divisor: Amount) -> Amount {
  dividend.divided_by(divisor) else panic("the divisor is 0")
}

fn ratio_bounds(dividend: Str, divisor: Str) -> Text {
  interval(ratio(parse(dividend), parse(divisor)).bounds)
}

test "dividing by a reading that's beyond a limit turns its meaning around" {
  expect ratio_bounds("5", "<0.5") == "(10, ..)"
  expect ratio_bounds("5", "≤0.5") == "[10, ..)"
  expect ratio_bounds("500", ">2,000") == "(0, 0.25)"
  expect ratio_bounds("<1", ">2,000") == "[0, 0.0005)"
  expect ratio_bounds(">2,000", "<0.5") == "(4,000, ..)"
}

test "two readings beyond the same limit say almost nothing about their ratio" {
  expect ratio_bounds("<0.5", "<0.5") == "[0, ..)"
  expect ratio_bounds(">2,000", ">2,000") == "(0, ..)"
}

test "only a divisor of exactly 0 is refused" {
  expect parse("1").divided_by(parse(each("0", "≤0"))) is none
  expect interval(ratio(parse("1"), signed("<1")).bounds) == "(.., ..)"
  expect interval(ratio(parse("0"), signed("<1")).bounds) == "[0, 0]"
  expect interval(ratio(parse("6"), signed("≤-2")).bounds) == "[-3, 0)"
}

test "a ratio has a measured portion only if its divisor is known" {
  sum = total(amounts("3 <1"))
  halved = ratio(sum, parse("2"))
  expect halved.measured == number("1.5") and interval(halved.unknown()) == "[0, 0.5)"

  inverted = ratio(parse("12"), sum)
  expect inverted.measured == number("0") and interval(inverted.unknown()) == "(3, 4]"
  expect inverted.counts == Counts(measured: 2, too_low: 1)
}

// README.md warns of this. The true value is under 1, but bounds can't have a gap.
test "dividing by a ratio that has no bounds decides nothing" {
  inverse = ratio(parse("1"), signed("<1"))
  expect ratio(parse("1"), inverse).verdict(number("1")) == :undecided
}
