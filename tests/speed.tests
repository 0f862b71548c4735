// Calculations whose exact fractions grow to many thousands of digits. Each test takes seconds, and
// runs into the limit on a test's work if a calculation does far more than it needs to.

import readings { Amount, Number, parse, total }
import ./helpers { number }

// Every divisor is different, and one dividend in five is a non-detect.
fn ratios(count: Size) -> List<Amount> {
  List.filled_by(count, index => {
    dividend = parse(if index % 5 == 0 { "<0.5" } else { "1" })
    dividend.divided_by(parse("{1_000_000 + index}")) else panic("the divisor isn't 0")
  })
}

test "a total of 50,000 ratios" {
  expect total(ratios(50_000)).bounds.describe(3) == "more than 0.039 and less than 0.044"
}
