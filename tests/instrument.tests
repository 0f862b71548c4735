// What an instrument's limits do to the text that's read from it.

import readings { Counts, Instrument, Number, Reading, Scale, parse }
import ./helpers { Small, number }

fn ranged() -> Instrument {
  Instrument { detection_limit: number("0.5"), upper_limit: number("2,000") }
}

fn outcome(text: Str, instrument: Instrument) -> Text {
  found = parse(text, instrument) catch error { return "{error}" }
  if found.counts == Counts(measured: 1) { "measured as {found}" } else { "{found}" }
}

fn within_range(text: Str) -> Text { outcome(text, ranged()) }

test within_range {
  "0"       => "the number is below the instrument's detection limit"
  "0.49"    => "the number is below the instrument's detection limit"
  "2,000.1" => "the number is above the instrument's upper limit"
  "0.5"     => "measured as 0.5"
  "2,000"   => "measured as 2,000"
  "<0.1"    => "at least 0 and less than 0.1"
  ">5,000"  => "more than 5,000"
  "-3"      => "the reading goes below 0, which needs a signed scale"
}

test "a limit that wasn't given refuses nothing" {
  expect outcome("9,999", Instrument { detection_limit: number("0.5") }) == "measured as 9,999"
  expect outcome("0", Instrument { upper_limit: number("2,000") }) == "measured as 0"
  expect outcome("0", Instrument {}) == "measured as 0"
}

data Drawn { scale: Scale, least: Small?, most: Small? }

fn Drawn.instrument(self) -> Instrument {
  Instrument {
    scale: @scale,
    detection_limit: @least.map(limit => Number.of(limit)),
    upper_limit: @most.map(limit => Number.of(limit)),
  }
}

test "a plain number is measured just when it's within the limits" (drawn: Drawn, value: Small) {
  text = each("{value}", " {value}.0 ", "{value}00e-2")
  is_below = drawn.least is some(limit) and value < limit
  is_above = drawn.most is some(limit) and value > limit
  expect outcome(text, drawn.instrument())
    == if value < 0 and drawn.scale is :non_negative {
      "the reading goes below 0, which needs a signed scale"
    } else if is_below {
      "the number is below the instrument's detection limit"
    } else if is_above {
      "the number is above the instrument's upper limit"
    } else {
      "measured as {value}"
    }

  // The first of two steps has to refuse it, since the second doesn't know the limits.
  if is_below or is_above { expect Reading.parse(text, drawn.instrument()) fails _ }
}

test "the limits make no difference to text that gives its own" (drawn: Drawn, limit: Small) {
  text = "{each("<", "≤", ">", "≥")}{limit}"
  expect outcome(text, drawn.instrument()) == outcome(text, Instrument { scale: drawn.scale })
}

// README.md shows these.
test "estimates and diluted results can still be read" {
  expect outcome("0.3", Instrument { ..ranged(), detection_limit: none }) == "measured as 0.3"

  diluted = Instrument { detection_limit: number("5"), upper_limit: number("20,000") }
  expect outcome("9,000", diluted) == "measured as 9,000"
  expect outcome("ND", diluted) == "at least 0 and less than 5"
}
