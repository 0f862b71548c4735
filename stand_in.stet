// The conventional numbers that are put in place of readings beyond a limit.

import ./number { Digits, Number, default_digits }
import ./root { Root }

// What's put in place of a reading that's too low. One that's too high is always given its limit.
// The square root of 2 isn't a fraction, so that share is rounded to eight digits.
pub table Convention  | share: Str   | words: Str {
  zero                | "0"          | "0"
  half_limit          | "0.5"        | "half the limit"
  limit_over_root_two | "0.70710678" | "the limit over √2"
  limit               | "1"          | "the limit"
}

// What a result comes to under each convention. An exact result is its own stand-in, so it keeps
// none.
internal type StandIns<Value: Owned> { values: List<Value?> }
  claim @values.size == 0 or @values.size == Convention.all.size

pub StandIns is Equal

internal fn StandIns.for_exact() -> StandIns<Value> { StandIns { values: [] } }

internal fn StandIns.new(is_exact: Bool, substitute: fn(Convention) -> Value?) -> StandIns<Value> {
  claim result.are_kept() == not is_exact

  var values = List<Value?>()
  if not is_exact {
    for convention in Convention.all { values.push(substitute(convention)) }
  }

  StandIns { values }
}

internal fn StandIns.are_kept(self) -> Bool { not @values.is_empty() }

// `exact` gives the value of a result that keeps no stand-ins.
internal fn StandIns.get<Value: Owned + Copy>(
  self,
  convention: Convention,
  exact: fn() -> Value?,
) -> Value? {
  if @are_kept() { @values[Int(convention)] } else { exact() }
}

// Puts each convention's stand-in in words, and marks it as one. An exact result gets no words,
// since it has no unknown portion to stand in for.
internal fn StandIns.describe(
  self,
  conventions: [Convention],
  describe_value: fn(Value) -> Text,
) -> List<Text> {
  if not @are_kept() { return [] }
  conventions.map(convention => {
    value = @values[Int(convention)] else return "no stand-in with too low as {convention.words}"
    convention.mark(describe_value(value))
  })
}

// What a result would be if a convention's numbers had been measured. It isn't an amount, so it has
// no verdict and can't be mixed with readings.
pub data Substitute { value: Number, convention: Convention }

pub fn Substitute.describe(self, digits: Digits = default_digits) -> Text {
  @convention.mark(@value.describe(digits))
}

pub Substitute is Shown {
  fn text(self) -> Text { @describe() }
}

// The same for a geometric mean.
pub data RootSubstitute { value: Root, convention: Convention }

pub fn RootSubstitute.describe(self, digits: Digits = default_digits) -> Text {
  @convention.mark(@value.describe(digits))
}

pub RootSubstitute is Shown {
  fn text(self) -> Text { @describe() }
}

fn Convention.mark(self, value: Str) -> Text {
  "stand-in {value} (too low as {@words}, too high as the limit)"
}

const shares: List<Number> =
  Convention.all.map(each => Number.parse(each.share) catch _ { panic("a share is a number") })

// Returns none if the convention's number would be above the limit, as half of -20 is.
internal fn Convention.below(self, limit: Number) -> Number? {
  value = limit.times(shares[Int(self)])
  if value.compare(limit) <= 0 { value } else { none }
}
