// Helpers that several of the files in this folder use.

import readings { Amount, Bounds, Instrument, Number, Scale }

pub fn number(text: Str) -> Number { Number.parse(text) }

pub fn signed(text: Str) -> Amount { readings.parse(text, Instrument { scale: :signed }) }

pub table Kind | prefix: Str {
  measured     | ""
  less_than    | "<"
  at_most      | "<="
  more_than    | ">"
  at_least     | ">="
}

// Writes a reading of this kind, and reads it.
pub fn Kind.amount(self, limit: Number, scale: Scale) -> Amount {
  readings.parse("{@prefix}{limit}", Instrument { scale })
}

pub type Small = Int where -3 <= it <= 3

// 5 over "<0.5", which has no stand-in with too low as 0.
pub fn more_than_ten() -> Amount {
  readings.parse("5").divided_by(readings.parse("<0.5")) else panic("the divisor isn't 0")
}

// Writes bounds as in "[0, 0.5)" or "(2,000, ..)".
pub fn interval(bounds: Bounds) -> Text {
  low = bounds.low.map(edge => "{if edge.is_closed { "[" } else { "(" }}{edge.at}") else "(.."
  high = bounds.high.map(edge => "{edge.at}{if edge.is_closed { "]" } else { ")" }}") else "..)"
  "{low}, {high}"
}

// Writes a result's bounds, and then its measured portion.
pub fn summary(result: Amount?) -> Text {
  found = result else panic("there's no result")
  "{interval(found.bounds)} with {found.measured}"
}

// Reads readings that are separated by spaces.
pub fn amounts(text: Str) -> List<Amount> { text.words().map(word => readings.parse(word)) }

// Returns what follows a label in a report, or none unless exactly one line has that label.
pub fn report_line(report: Str, label: Str) -> Text? {
  [line] = report.lines().filter(line => line.starts_with(label)) else return none
  copy line.trim_prefix(label).trim()
}

// Measured readings from 1 to 1,000 in no order, such as "927.1".
pub fn sample(index: Int) -> Amount { readings.parse("{1 + 7_919 * index % 999}.{index % 100}") }
