import readings { Amount, Counts, median, total }
import ./helpers { amounts, interval, number, summary }

fn median_of(inputs: [Amount]) -> Amount { median(inputs) else panic("there are no inputs") }

test "a median is exact when the unknown readings can't reach the middle" {
  expect summary(median(amounts("<0.5 2 >2,000"))) == "[2, 2] with 2"
  expect summary(median(amounts(">2,000 3 1 2"))) == "[2.5, 2.5] with 2.5"
  expect median_of(amounts("<0.5 2 >2,000")).counts == Counts(measured: 1, too_low: 1, too_high: 1)
}

test "a high detection limit leaves the order unknown" {
  expect summary(median(amounts("<5 2 3"))) == "[2, 3] with 0"
  expect summary(median(amounts("<1 <2 <3"))) == "[0, 2) with 0"
}

test "a median between a measured reading and an unknown one is half measured" {
  expect summary(median(amounts("<1 3"))) == "[1.5, 2) with 1.5"
  expect summary(median(amounts("1 2 >2,000 >2,000"))) == "(1,001, ..) with 1"
}

test "ends that tie are told apart by whether they're closed" {
  expect summary(median(amounts(each("<1 ≤1 ≤1", "≤1 ≤1 <1")))) == "[0, 1] with 0"
  expect summary(median(amounts(each("<1 <1 ≤1", "≤1 <1 <1")))) == "[0, 1) with 0"
  expect summary(median(amounts(each(">1 >1 1", "1 >1 >1")))) == "(1, ..) with 0"
  expect summary(median(amounts(each("<1 1 >1", ">1 <1 1")))) == "[1, 1] with 1"
}

test "a median of totals keeps the middle one's measured portion" {
  middle = median_of([total(amounts("3 <0.5")), total(amounts("1 <0.5")), total(amounts("9 1"))])
  expect middle.measured == number("3") and interval(middle.unknown()) == "[0, 0.5)"
}

expect median([]) is none

test "inputs with the same bounds only lend a measured portion that they share" {
  partly_measured = total(amounts("1 >2"))
  unmeasured = readings.parse(">3")
  expect partly_measured.bounds == unmeasured.bounds

  expect median_of([partly_measured, partly_measured, partly_measured]).measured == number("1")
  expect median_of([partly_measured, partly_measured, unmeasured]).measured == number("0")
  expect median_of([unmeasured, partly_measured, partly_measured]).measured == number("0")
}

// These are the examples in NOTES.md.
test "a median's measured portion goes by bounds, and not by which input is in the middle" {
  expect summary(median(amounts("<5 2"))) == "[1, 3.5) with 0"
  expect median_of([total(amounts("3 <2"))] + amounts("<4 >4")).measured == number("3")
}

test "a middle value's bounds match an input's, however each was worked out" {
  sixth = readings.Number.fraction(1, 6) else panic("6 isn't 0")
  scaled = total(amounts("9 <3")).times(sixth)
  added = total(amounts("0.75 0.75 <0.25 <0.25"))
  expect median_of([scaled, added]).measured == number("1.5")
}
