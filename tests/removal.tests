import readings { Amount, Counts, Number, ReportOptions, mean, parse, percent_removal, report }
import ./helpers { amounts, interval, number, report_line, signed }

fn removal(influent: Amount, effluent: Amount) -> Amount {
  percent_removal(influent, effluent) else panic("the influent can't be above 0")
}

fn between(influent: Str, effluent: Str) -> Amount { removal(parse(influent), parse(effluent)) }

fn average(inputs: [Amount]) -> Amount { mean(inputs) else panic("there are no inputs") }

test "the removal between measured readings is exact, and all measured" {
  found = between("200", "10")
  expect found.bounds.exact() == number("95") and found.measured == number("95")
  expect found.counts == Counts(measured: 2)
  expect found.verdict(number("85")) == :over
  expect between("200", "0").bounds.exact() == number("100")
}

test "exactly 85% is at a limit of 85" {
  (influent, effluent) = each(("200", "30"), ("0.7", "0.105"), ("2e-40", "3e-41"))
  found = between(influent, effluent)
  expect found.bounds.exact() == number("85") and found.verdict(number("85")) == :at
}

test "a removal is only rounded in its report" {
  found = between("300", "100")
  expect found.bounds.exact() == Number.fraction(200, 3)
  expect report_line(report(found), "Result:") == "about 66.6667"
  expect found.verdict(number("85")) == :under
  expect between("200", "30.000000000000000000001").verdict(number("85")) == :under
}

test "none of a removal was measured if the effluent was too low to read" {
  options = ReportOptions { limit: number("85"), stand_ins: [:zero, :half_limit] }
  expect report(between("200", "<2"), options) == """
    Result:   more than 99 and at most 100
    Measured: 0
    Unknown:  more than 99 and at most 100
    Inputs:   1 measured, 1 too low, 0 too high
    Verdict:  over the limit of 85
    Assumed:  stand-in 100 (too low as 0, too high as the limit)
    Assumed:  stand-in 99.5 (too low as half the limit, too high as the limit)
    """
}

test "a stand-in doesn't pass a removal that could be under the limit" {
  found = between("20", "<5")
  expect interval(found.bounds) == "(75, 100]"
  expect found.verdict(number("85")) == :undecided
  expect found.stand_in(:half_limit)?.value == number("87.5")
}

test "a removal isn't cut off at 0" {
  expect between("40", "50").bounds.exact() == number("-25")

  found = between("200", ">60")
  expect report_line(report(found), "Result:") == "less than 70"
  expect found.verdict(number("85")) == :under
}

test "the influent and the effluent may be monthly means" {
  found = removal(average(amounts("180 200 220")), average(amounts("12 18 <6")))
  expect interval(found.bounds) == "(94, 95]" and found.measured == number("0")
  expect found.stand_in(:half_limit)?.value == number("94.5")
  expect found.counts == Counts(measured: 5, too_low: 1)
}

fn less_blank(influent: Str) -> Amount { parse(influent).plus(signed("-3")) }

test "an influent that can't be above 0 gives nothing" {
  expect percent_removal(parse(each("0", "≤0")), parse(each("0", "5", "<5"))) is none
  expect percent_removal(less_blank(each("<2", "<3", "≤3")), parse("50")) is none
  expect percent_removal(signed(each("-10", "≤-10")), signed(each("5", "0", "-1"))) is none
}

test "an influent that could be above 0 or below it leaves the removal undecided" {
  found = removal(less_blank("<5"), parse("50"))
  expect "{found}" == "any value" and found.verdict(number("85")) == :undecided
}

test "there's only a stand-in if the influent's is above 0" {
  found = removal(less_blank("<5"), parse("50"))
  expect found.stand_in(each(:zero, :half_limit)) is none
  expect found.stand_in(:limit)?.value == number("-2,400")
}

test "the influent has one true value, and is counted once" {
  found = between(">200", "30")
  expect interval(found.bounds) == "(85, 100)" and found.verdict(number("85")) == :over
  expect found.counts == Counts(measured: 1, too_high: 1)
}

test "an influent that could be 0 stands for its other values" {
  found = between("<5", "2")
  expect interval(found.bounds) == "(.., 60)"
  expect found.stand_in(:zero) is none and found.stand_in(:half_limit)?.value == number("20")
  expect interval(removal(signed("<5"), parse("2")).bounds) == "(.., ..)"
}

test "a removal with one possible value is all measured, even if the influent wasn't" {
  found = removal(each(parse("<5"), parse(">200"), less_blank("<5")), parse("0"))
  expect found.bounds.exact() == number("100") and found.measured == number("100")
  expect found.stand_in(each(readings.Convention.all))?.value == number("100")
}

fn signed_bounds(influent: Str, effluent: Str) -> Text {
  interval(removal(signed(influent), signed(effluent)).bounds)
}

test signed_bounds {
  "200", "-2" => "[101, 101]"
  "200", "<2" => "(99, ..)"
}

test "a removal can be used in further calculations" {
  found = average([between("200", "10"), between("200", "<2")])
  expect interval(found.bounds) == "(97, 97.5]" and found.measured == number("47.5")
  expect found.stand_in(:half_limit)?.value == number("97.25")
}

test "removals have a geometric mean" {
  found = readings.geometric_mean([between("200", "<2"), between("200", "10")])
    else panic("there are inputs")
  expect "{found}" == "more than 96.9793 and less than 97.468"
  expect found.verdict(number("97")) == :undecided
  expect found.stand_in(:half_limit)?.value.describe() == "about 97.224"
}

test "reading a printed removal back can change a verdict" {
  found = between("200", ">60")
  expect "{found}" == "less than 70"
  expect average([found] + amounts("99 99 99")).verdict(number("70")) == :undecided
  expect average([parse("{found}")] + amounts("99 99 99")).verdict(number("70")) == :over
}

// This is the check that README.md shows.
fn is_certainly_at_least_85(influent: Str, effluent: Str) -> Bool {
  not between(influent, effluent).verdict(Number.of(85)).may_be_under
}

test is_certainly_at_least_85 {
  "200", "10"  => true
  "200", "30"  => true
  "200", "≤30" => true
  "200", "≥30" => false
  "200", "31"  => false
  "20", "<5"   => false
}
