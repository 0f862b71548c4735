// Chains calculations on decimal readings, and checks what no claim covers: the stand-ins, what a
// report prints, and that a long chain returns.

import readings { Amount, Bounds, Convention, Edge, Number, ReportOptions, Weighted, report }
import ./helpers { Kind, number, report_line, signed }

type Calculation =
  | total
  | mean
  | weighted_total
  | weighted_mean
  | median
  | ratio
  | nearest_60th
  | interpolated_90th
  | percentage_over_one
  | removal

type Places = Int where 0 <= it <= 8
type Arity = Int where 1 <= it <= 7

data Decimal { units: i16, places: Places }
data Input { kind: Kind, limit: Decimal }

// Takes the latest few results, and puts one in their place.
data Step { calculation: Calculation, arity: Arity }

type Inputs = List<Input> where 1 <= it.size <= 12
type Steps = List<Step> where it.size <= 4

fn Decimal.number(self) -> Number { number("{@units}e-{@places}") }

fn Input.amount(self) -> Amount {
  @kind.amount(@limit.number(), if @limit.units > 0 { :non_negative } else { :signed })
}

fn Input.stand_in(self, convention: Convention) -> Number? {
  if @kind is not :less_than | :at_most or convention is :limit { return @limit.number() }
  if @limit.units < 0 { return none }
  share = match convention {
    :zero => "0"
    :half_limit => "0.5"
    :limit_over_root_two => "0.70710678"
    :limit => "1"
  }

  @limit.number().times(number(share))
}

// A result, and the same calculation on plain numbers that stand in for the readings.
data Tracked { amount: Amount, plain: Number? }

// The weights are 1, 2, 3 and so on, and a weighted total subtracts its second term.
fn weight(calculation: Calculation, index: Int) -> Number {
  match calculation {
    :weighted_total => Number.of(if index == 1 { -2 } else { index + 1 })
    :weighted_mean => Number.of(index + 1)
    else => Number.of(1)
  }
}

fn calculate(calculation: Calculation, amounts: [Amount]) -> Amount? {
  terms = List.filled_by(amounts.size, index => {
    Weighted { amount: amounts[index], weight: weight(calculation, index) }
  })

  match calculation {
    :total => readings.total(amounts)
    :mean => readings.mean(amounts)
    :weighted_total => readings.weighted_total(terms)
    :weighted_mean => readings.weighted_mean(terms)
    :median => readings.median(amounts)
    :nearest_60th => readings.percentile(amounts, Number.of(60), :nearest_rank)
    :interpolated_90th => readings.percentile(amounts, Number.of(90), :interpolated)
    :percentage_over_one => readings.percentage_over(amounts, Number.of(1))
    :ratio => amounts[0].divided_by(amounts[amounts.size - 1])
    :removal => readings.percent_removal(amounts[0], amounts[amounts.size - 1])
  }
}

fn calculate_plainly(calculation: Calculation, operands: [Tracked]) -> Number? {
  if calculation is :ratio {
    return (try operands[0].plain).divided_by(try operands[operands.size - 1].plain)
  }

  if calculation is :removal {
    came_in = try operands[0].plain
    if came_in.sign() <= 0 { return none }
    remaining = try (try operands[operands.size - 1].plain).divided_by(came_in)
    return Number.of(100).plus(remaining.times(Number.of(-100)))
  }

  if calculation is :percentage_over_one { return plain_percentage(operands, Number.of(1)) }

  var values = List<Number>(), sum = Number.of(0), weights = Number.of(0)
  for index, operand in operands {
    value = try operand.plain
    sum = sum.plus(value.times(weight(calculation, index)))
    weights = weights.plus(weight(calculation, index))
    values.insert(values.count(each => each.compare(value) < 0), value)
  }

  match calculation {
    :mean | :weighted_mean => sum.divided_by(weights)
    :median => values[(values.size - 1) / 2].plus(values[values.size / 2]).divided_by(Number.of(2))
    :nearest_60th => values[(values.size * 60).ceil_div(100) - 1]
    :interpolated_90th => {
      tenths = (values.size - 1) * 9
      from = values[tenths / 10]
      step = values[tenths.ceil_div(10)].plus(from.negated())
      from.plus(step.times(number("0.{tenths % 10}")))
    }
    else => sum
  }
}

fn plain_percentage(operands: [Tracked], limit: Number) -> Number? {
  var over = 0
  for operand in operands {
    verdict = operand.amount.verdict(limit)
    if verdict is :over or (verdict.may_be_over and (try operand.plain).compare(limit) > 0) {
      over += 1
    }
  }

  Number.fraction(100 * over, operands.size)
}

// Returns every input and every result.
fn run(inputs: Inputs, steps: Steps, convention: Convention) -> List<Tracked> {
  var all =
    inputs.map(input => Tracked { amount: input.amount(), plain: input.stand_in(convention) })
  var stack = copy all
  for step in steps {
    operands = stack.split_off(max(stack.size - step.arity, 0))
    amount = calculate(step.calculation, operands.map(each => each.amount)) else break

    // An exact result is its own stand-in, even if its operands have none.
    plain = calculate_plainly(step.calculation, operands) else amount.bounds.exact()
    stack.insert(0, Tracked { amount, plain })
    all.push(Tracked { amount, plain })
  }

  all
}

test "a stand-in is the same calculation on plain numbers" (
  inputs: Inputs,
  steps: Steps,
  convention: Convention,
) {
  for result in run(inputs, steps, convention) {
    expect result.amount.stand_in(convention)?.value == result.plain
  }
}

test "all of an exact result was measured" (inputs: Inputs, steps: Steps) {
  for result in run(inputs, steps, :zero) {
    value = result.amount.bounds.exact() else continue
    expect result.amount.measured == value and result.amount.unknown().exact() == Number.of(0)
  }
}

test "the median, the minimum and the maximum are percentiles in every respect" (
  inputs: Inputs,
  steps: Steps,
) {
  all = run(inputs, steps, :zero).map(each => each.amount)
  expect readings.median(all) == readings.percentile(all, Number.of(50), :interpolated)
  for method in readings.PercentileMethod.all {
    expect readings.minimum(all) == readings.percentile(all, Number.of(0), method)
    expect readings.maximum(all) == readings.percentile(all, Number.of(100), method)
  }
}

type FewDigits = u16 where 1 <= it <= 7

test "a report is true of the amount, at any number of digits" (
  inputs: Inputs,
  steps: Steps,
  digits: FewDigits,
) {
  subject = (run(inputs, steps, :zero).last() else panic("there's an input")).amount
  plain = report(subject, ReportOptions { digits })
  check_words(report_line(plain, "Result:"), subject.bounds)
  check_words(report_line(plain, "Unknown:"), subject.unknown())

  for limit in telling_limits(subject) {
    with_verdict = "{plain}\nVerdict:  {expected_verdict(subject, limit)} the limit of {limit}"
    full = report(subject, ReportOptions { limit, digits, stand_ins: copy Convention.all })

    // Stand-ins change no other line, and each is marked.
    added = full.strip_prefix(with_verdict) else panic("{full}\ndoesn't begin with\n{with_verdict}")
    lines = added.lines().filter(line => not line.is_empty())
    expect lines.size == if subject.bounds.exact() is none { Convention.all.size } else { 0 }
    expect lines.all(line => {
      line.starts_with("Assumed:  stand-in ") or line.starts_with("Assumed:  no stand-in ")
    })
  }
}

test "a geometric mean of copies of a result is reported as that result is" (
  inputs: Inputs,
  steps: Steps,
  copies: Arity,
  digits: FewDigits,
) {
  for result in run(inputs, steps, :zero) {
    if result.amount.verdict(Number.of(0)).may_be_under {
      expect readings.geometric_mean([result.amount]) fails :could_be_negative(0)
      continue
    }

    found =
      readings.geometric_mean(List.filled(copies, result.amount)) else panic("there are inputs")
    expect found.bounds(digits) == result.amount.bounds.rounded(digits)
    for limit in telling_limits(result.amount) {
      options = ReportOptions { limit, digits, stand_ins: copy Convention.all }
      expect shared_lines(report(found, options)) == shared_lines(report(result.amount, options))
    }
  }
}

// A geometric mean has its own rule for the measured portion, and counts each copy.
fn shared_lines(text: Str) -> Text {
  text.lines()
    .filter(line => ["Result:", "Verdict:", "Assumed:"].any(label => line.starts_with(label)))
    .join("\n")
}

// Each end, and numbers too close to it for the digits to tell apart.
fn telling_limits(subject: Amount) -> List<Number> {
  ends = [subject.bounds.low, subject.bounds.high].map(end => end?.at else subject.measured)
  ends.flat_map(at => [at.plus(number("-1e-30")), at, at.plus(number("1e-30"))])
}

fn expected_verdict(subject: Amount, limit: Number) -> Str {
  match subject.verdict(limit) {
    :under => "under"
    :at_or_under => "at or under"
    :at => "at"
    :at_or_over => "at or over"
    :over => "over"
    :undecided => "undecided, as it could be under or over"
  }
}

// Reads the words as a person would, and checks that they leave out no possible value.
fn check_words(line: Text?, actual: Bounds) {
  words = line else panic("the line is missing")
  if actual.exact() is some(value) {
    expect (number(words.trim_prefix("about ")) == value) != words.starts_with("about ")
    return
  }

  check_end(read_end(words, "at least ", "more than "), actual.low, -1)
  check_end(read_end(words, "at most ", "less than "), actual.high, 1)
}

fn read_end(words: Str, closed: Str, open: Str) -> Edge? {
  for phrase in words.split_text(" and ") {
    if phrase.strip_prefix(closed) is some(at) { return Edge { at: number(at), is_closed: true } }
    if phrase.strip_prefix(open) is some(at) { return Edge { at: number(at), is_closed: false } }
  }

  none
}

fn check_end(printed: Edge?, actual: Edge?, outward: Int) {
  expect (printed is none) == (actual is none)
  if printed is some(shown) and actual is some(end) {
    expect shown == end or (shown.at.compare(end.at) == outward and not shown.is_closed)
  }
}

type Calculations = List<Calculation> where 1 <= it.size <= 6

// The claims on counts only cover calls that return. This goes past the largest machine integer.
test "counts stay exact, however often a result is used again" (
  kind: Kind,
  calculations: Calculations,
) {
  var amount = Input { kind, limit: Decimal { units: 1, places: 0 } }.amount()
  var uses = Number.of(1)
  for round in 0..130 {
    // A result can be refused as a divisor or an influent, so that round adds.
    calculation = calculations[round % calculations.size]
    amount = calculate(calculation, [amount, amount]) else refused_plus_itself(calculation, amount)
    uses = uses.plus(uses)
  }

  counts = [amount.counts.measured, amount.counts.too_low, amount.counts.too_high]
  own = match kind {
    :measured => 0
    :less_than | :at_most => 1
    :more_than | :at_least => 2
  }

  for index, count in counts {
    expect number("{count}") == if index == own { uses } else { Number.of(0) }
  }
}

fn refused_plus_itself(calculation: Calculation, amount: Amount) -> Amount {
  if calculation is :removal {
    expect amount.bounds.high is some(high) and high.at.sign() <= 0
  } else {
    expect amount.bounds.exact() == Number.of(0)
  }

  amount.plus(amount)
}
