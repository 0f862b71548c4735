import readings { Amount, Counts, Number, PercentileMethod, maximum, minimum, percentile, total }
import ./chains { Inputs, Steps, run }
import ./helpers { amounts, number, signed, summary }

const lead = "<1 <1 <1 2 3 5 8 12 14 >50"

fn percentile_of(text: Str, p: Str, method: PercentileMethod) -> Amount {
  percentile(amounts(text), number(p), method) else panic("there are no inputs")
}

test "the method decides whether the 90th percentile of lead is over its limit" {
  nearest = percentile_of(lead, "90", :nearest_rank)
  expect summary(nearest) == "[14, 14] with 14" and nearest.verdict(number("15")) == :under

  blended = percentile_of(lead, "90", :interpolated)
  expect summary(blended) == "(17.6, ..) with 12.6" and blended.verdict(number("15")) == :over

  expect each(nearest, blended).counts == Counts(measured: 6, too_low: 3, too_high: 1)
}

test "a high detection limit leaves the maximum undecided, whatever its stand-in is" {
  highest = maximum(amounts("<20 4 9")) else panic("there are inputs")
  expect summary(highest) == "[9, 20) with 0"
  expect highest.verdict(number("15")) == :undecided
  expect highest.stand_in(:half_limit)?.value == number("10")
  expect summary(minimum(amounts("<20 4 9"))) == "[0, 4] with 0"
}

test "at a whole position, the next value plays no part" {
  expect summary(percentile_of("1 2 >3", "50", :interpolated)) == "[2, 2] with 2"
  expect summary(percentile_of("1 2 >3", "50.000000000000000000005", :interpolated))
    == "(2.0000000000000000000001, ..) with 1.9999999999999999999998"
}

test "the nearest rank is rounded up, however little it's over a whole position" {
  expect summary(percentile_of(lead, "90.000000000000000000001", :nearest_rank))
    == "(50, ..) with 0"
  expect summary(percentile_of("3 1 2", each("0", "1e-30", "33.3"), :nearest_rank))
    == "[1, 1] with 1"

  third = Number.fraction(100, 3) else panic("3 isn't 0")
  expect summary(percentile(amounts("3 1 2"), third, :nearest_rank)) == "[1, 1] with 1"
}

test "each position keeps the measured portion of the input with its bounds" {
  sums = [total(amounts("20 <1")), total(amounts("10 <1"))]
  expect summary(percentile(sums, number("25"), :interpolated)) == "[12.5, 13.5) with 12.5"
  expect summary(maximum(sums)) == "[20, 21) with 20"
}

test "an inexact percentile has no stand-in if any entry has none" {
  expect maximum([signed("<-20")] + amounts("<5"))?.stand_in(:half_limit) is none
  expect maximum([signed("<-20")] + amounts("5"))?.stand_in(:half_limit)?.value == number("5")
}

test "p runs to 100, so 0.9 isn't the 90th percentile" {
  hundreds = "100 200 300 400 500 600 700 800 900 1,000"
  expect percentile_of(hundreds, "0.9", :interpolated).bounds.exact() == number("108.1")
  expect percentile_of(hundreds, "90", :interpolated).bounds.exact() == number("910")
}

test "p has to be from 0 to 100, even for an empty list" {
  p = number(each("-1", "100.5", "-1e-30"))
  expect percentile(amounts(each(lead, "")), p, each(PercentileMethod.all)) fails :out_of_range
}

expect "{readings.PercentileError.out_of_range}" == "a percentile has to be from 0 to 100"

test "an empty list has no percentile" {
  expect percentile([], number(each("0", "90", "100")), each(PercentileMethod.all)) is none
  expect minimum([]) is none and maximum([]) is none
}

test "the median, the minimum and the maximum are percentiles in every respect" (
  inputs: Inputs,
  steps: Steps,
) {
  all = run(inputs, steps, :zero).map(each => each.amount)
  expect readings.median(all) == readings.percentile(all, Number.of(50), :interpolated)
  for method in readings.PercentileMethod.all {
    expect readings.minimum(all) == readings.percentile(all, Number.of(0), method)
    expect readings.maximum(all) == readings.percentile(all, Number.of(100), method)
  }
}
