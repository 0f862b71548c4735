import readings { Counts, Number, Verdict, parse }

fn verdict(reading: Str, limit: Str) -> Verdict { parse(reading).verdict(Number.parse(limit)) }

test "a reading under the detection limit is only under limits that are at least that high" {
  expect verdict("<0.5", each("0.5", "1")) == :under
  expect verdict("<0.5", each("0.25", "0.4999999999999999999999")) == :undecided
  expect verdict("≤0.5", "0.5") == :at_or_under
  expect verdict("<0.5", "0") == :at_or_over
}

test "a reading above the range is only over limits that are at most that high" {
  expect verdict(">2,000", each("2,000", "1")) == :over
  expect verdict(">2,000", each("2,000.001", "1e300")) == :undecided
  expect verdict("≥2,000", "2,000") == :at_or_over
}

test "a measured reading is always decided" {
  expect verdict("0.3", "0.31") == :under
  expect verdict("0.3", "0.30") == :at
  expect verdict("0.3", "0.29") == :over
}

test "a reading is counted by its kind, and its limit isn't a measurement" {
  expect parse("2").counts == Counts(measured: 1) and parse("2").measured == Number.of(2)
  expect parse(each("<2", "≤2")).counts == Counts(too_low: 1)
  expect parse(each(">2", "≥2")).counts == Counts(too_high: 1)
  expect parse(each("<2", ">2")).measured == Number.of(0)
}
