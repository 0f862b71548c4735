test "each way of writing a limit is read" {
  half = Number.parse("0.5")
  expect Reading.parse(each("0.5", " .50\r\n", "5E-1")) == :measured(half)
  expect Reading.parse(each("<0.5", "< 0.5", "<\u{a0}0.5", "Less than 0.5", "below 0.5"))
    == :less_than(half)
  expect Reading.parse(each("<=0.5", "≤ 0.5", "at most 0.5")) == :at_most(half)

  top = Number.of(2000)
  expect Reading.parse(each(">2,000", "more than 2,000", "GREATER THAN 2000", "above 2e3"))
    == :more_than(top)
  expect Reading.parse(each(">= 2,000", "≥2000", "at least 2,000")) == :at_least(top)
}

test "a comma before three digits separates thousands" {
  expect Reading.parse("1,250") == :measured(Number.of(1_250))
}

test "a word takes its limit from the instrument" {
  instrument = Instrument { detection_limit: Number.of(1), upper_limit: Number.of(300) }
  low = each("ND", "n.d.", "Not detected", "BDL", "<DL", "<LOD")
  expect Reading.parse(low, instrument) == :less_than(Number.of(1))
  expect Reading.parse(low) fails :no_detection_limit

  high = each("TNTC", "over range")
  expect Reading.parse(high, instrument) == :more_than(Number.of(300))
  expect Reading.parse(high) fails :no_upper_limit

  expect Reading.parse("<2", instrument) == :less_than(Number.of(2))
}

test "unclear text is refused" {
  text = each(
    "",
    " ",
    "<",
    "<<1",
    "<>1",
    "1<",
    "<0,5",
    "<0.5 mg/L",
    "1-2",
    "~1",
    "N/A",
    "trace",
    "<LOQ",
    "<ND",
  )
  expect Reading.parse(text, Instrument { detection_limit: Number.of(1) }) fails :not_a_reading
}

expect Reading.parse("<1e-9", Instrument { max_digits: 8 }) fails :too_many_digits(8)

test "no text causes a panic" (text: Text, pieces: List<u8>) {
  _ = Reading.parse(text) catch _ {}

  alphabet = ["<", ">", "=", "≤", "-", "+", "0", "1", "500", ",", ".", "e", " "]
  _ = Reading.parse(pieces.map(piece => alphabet[Int(piece) % alphabet.size]).join("")) catch _ {}
}

fn refusal(text: Str) -> Text {
  _ = Reading.parse(text, Instrument { max_digits: 3 }) catch error { return "{error}" }
  "accepted"
}

test refusal {
  "trace" => "expected a reading such as 1.25, <0.5 or >2,000"
  "1e3"   => "written out, the number has more digits than max_digits (3)"
  "ND"    => "the reading gives no limit, so the instrument needs a detection_limit"
  "TNTC"  => "the reading gives no limit, so the instrument needs an upper_limit"
}
