// Checks verdicts against a model that knows nothing of bounds. It tries possible true values for
// each reading, does the plain calculation on them, and sees whether the answers agree. The proofs
// say the same of every input, and this would catch a slip in the definitions that they use.

import readings { Amount, Counts, Number, Verdict, Weighted }
import ./helpers { Kind, Small }

data Input { kind: Kind, limit: Small, is_signed: Bool, weight: Small }
type Inputs = List<Input> where 1 <= it.size <= 4

// A true value is a count of millionths, so one step is too small to cross any limit that's tried.
const unit = 1_000_000
const huge = 1_000_000 * unit

data Quotient { top: i128, bottom: i128 }

fn Input.needs_sign(self) -> Bool {
  @is_signed or @limit < 0 or (@limit == 0 and @kind is :less_than)
}

fn Input.amount(self) -> Amount {
  @kind.amount(Number.of(@limit), if @needs_sign() { :signed } else { :non_negative })
}

fn Input.true_values(self) -> List<Int> {
  limit = @limit * unit
  [-huge, -1, 0, 1, limit - 1, limit, limit + 1, huge].filter(value => {
    (value >= 0 or @needs_sign()) and match @kind {
      :measured => value == limit
      :less_than => value < limit
      :at_most => value <= limit
      :more_than => value > limit
      :at_least => value >= limit
    }
  })
}

// Returns every combination of true values.
fn worlds(inputs: [Input]) -> List<List<Int>> {
  var all: List<List<Int>> = [[]]
  for input in inputs {
    all = all.flat_map(world => input.true_values().map(value => world + [value]))
  }

  all
}

fn agreed_verdict(answers: [Quotient], twelfths: Int) -> Verdict {
  verdict_from(
    is_under: answers.any(answer => answer.top * 12 < answer.bottom * twelfths),
    is_at: answers.any(answer => answer.top * 12 == answer.bottom * twelfths),
    is_over: answers.any(answer => answer.top * 12 > answer.bottom * twelfths),
  )
}

fn verdict_from(is_under: Bool, is_at: Bool, is_over: Bool) -> Verdict {
  if is_under and is_over { return :undecided }
  if is_under {
    return if is_at { :at_or_under } else { :under }
  }

  if is_over {
    return if is_at { :at_or_over } else { :over }
  }

  :at
}

fn check(result: Amount?, inputs: [Input], answers: [Quotient]) {
  expect (result is none) == answers.is_empty()
  amount = result else return
  for twelfths in -120..=120 {
    limit = Number.fraction(twelfths, 12) else panic("12 isn't 0")
    expect amount.verdict(limit) == agreed_verdict(answers, twelfths)
  }

  // A stand-in may sit on an open end, but is never beyond one.
  for convention in readings.Convention.all {
    substitute = amount.stand_in(convention) else continue
    if amount.bounds.low is some(low) { expect substitute.value.compare(low.at) >= 0 }
    if amount.bounds.high is some(high) { expect substitute.value.compare(high.at) <= 0 }
  }

  expect amount.counts == counts(inputs)
}

fn counts(inputs: [Input]) -> Counts {
  Counts(
    measured: inputs.count(input => input.kind is :measured),
    too_low: inputs.count(input => input.kind is :less_than | :at_most),
    too_high: inputs.count(input => input.kind is :more_than | :at_least),
  )
}

fn amounts_of(inputs: [Input]) -> List<Amount> { inputs.map(input => input.amount()) }

fn terms(inputs: [Input]) -> List<Weighted> {
  inputs.map(input => Weighted { amount: input.amount(), weight: Number.of(input.weight) })
}

fn weighted_sum(world: [Int], inputs: [Input]) -> Int {
  var sum = 0
  for index, value in world { sum += value * inputs[index].weight }
  sum
}

test "totals" (inputs: Inputs) {
  answers = worlds(inputs).map(world => Quotient { top: world.sum(), bottom: unit })
  check(readings.total(amounts_of(inputs)), inputs, answers)
}

test "means" (inputs: Inputs) {
  answers = worlds(inputs).map(world => Quotient { top: world.sum(), bottom: unit * world.size })
  check(readings.mean(amounts_of(inputs)), inputs, answers)
}

test "weighted totals" (inputs: Inputs) {
  answers = worlds(inputs).map(world => Quotient { top: weighted_sum(world, inputs), bottom: unit })
  sum = readings.weighted_total(terms(inputs))
  check(sum, inputs, answers)

  measured =
    inputs.sum(input => if input.kind is :measured { input.limit * input.weight } else { 0 })
  expect sum.measured == Number.of(measured)
  expect sum.unknown()
    == readings.weighted_total(terms(inputs.filter(input => input.kind is not :measured))).bounds
}

test "weighted means" (inputs: Inputs) {
  weight = inputs.sum(input => input.weight)
  if weight == 0 or inputs.any(input => input.weight < 0) {
    expect readings.weighted_mean(terms(inputs)) fails _
    return
  }

  answers = worlds(inputs)
    .map(world => Quotient { top: weighted_sum(world, inputs), bottom: unit * weight })
  check(readings.weighted_mean(terms(inputs)), inputs, answers)
}

test "medians" (inputs: Inputs) {
  answers = worlds(inputs).map(world => {
    sorted = world.sorted()
    Quotient { top: sorted[(sorted.size - 1) / 2] + sorted[sorted.size / 2], bottom: 2 * unit }
  })

  check(readings.median(amounts_of(inputs)), inputs, answers)
  expect readings.median(amounts_of(inputs)) == readings.median(amounts_of(inputs.reversed()))
}

type Percent = Int where 0 <= it <= 100

test "percentiles by nearest rank" (inputs: Inputs, p: Percent) {
  position = max((inputs.size * p).ceil_div(100), 1)
  answers =
    worlds(inputs).map(world => Quotient { top: world.sorted()[position - 1], bottom: unit })
  check(readings.percentile(amounts_of(inputs), Number.of(p), :nearest_rank), inputs, answers)
}

test "interpolated percentiles" (inputs: Inputs, p: Percent) {
  hundredths = 100 + (inputs.size - 1) * p
  (position, past) = (hundredths / 100, hundredths % 100)
  answers = worlds(inputs).map(world => {
    sorted = world.sorted()
    step = if past == 0 { 0 } else { sorted[position] - sorted[position - 1] }
    Quotient { top: 100 * sorted[position - 1] + past * step, bottom: 100 * unit }
  })

  check(readings.percentile(amounts_of(inputs), Number.of(p), :interpolated), inputs, answers)
}

test "percentages over a limit" (inputs: Inputs, limit: Small) {
  answers = worlds(inputs).map(world => {
    Quotient { top: 100 * world.count(value => value > limit * unit), bottom: world.size }
  })

  found = readings.percentage_over(amounts_of(inputs), Number.of(limit))

  // In tens of percent, all of its values are among the limits that are tried.
  tens = answers.map(answer => Quotient { ..answer, bottom: answer.bottom * 10 })
  tenth = Number.fraction(1, 10) else panic("10 isn't 0")
  check(found?.times(tenth), inputs, tens)
}

test "geometric means" (drawn: Inputs) {
  if drawn.find_where(input => input.true_values().any(value => value < 0)) is some(first) {
    expect readings.geometric_mean(amounts_of(drawn)) fails :could_be_negative(index)
      and index == first
  }

  inputs = drawn.map(input => input.unsigned())
  found = readings.geometric_mean(amounts_of(inputs)) else panic("there are inputs")
  expect found.counts == counts(inputs)

  products = worlds(inputs).map(world => product(world, unit))
  expect (found.exact() is not none) == products.all(each => each == products[0])
  for twelfths in 0..=48 {
    power = product(List.filled(inputs.size, twelfths), 12)
    comparisons = products.map(each => each.compare(power))
    expect found.verdict(Number.fraction(twelfths, 12) else panic("12 isn't 0"))
      == verdict_from(comparisons.has(-1), comparisons.has(0), comparisons.has(1))
  }

  expect found.verdict(Number.of(-1)) == :over
}

// A reading like this one that can't be negative.
fn Input.unsigned(self) -> Input {
  limit = if @kind is :less_than and @limit == 0 { 1 } else { @limit.abs() }
  Input { ..self, limit, is_signed: false }
}

fn product(tops: [Int], bottom: Int) -> Number {
  var all = Number.of(1)
  for top in tops {
    all = all.times(Number.fraction(top, bottom) else panic("it isn't 0"))
  }

  all
}

fn small_inputs() -> List<Input> {
  var all = List<Input>()
  for kind in Kind.all {
    for limit in -2..=2 {
      for is_signed in [false, true] { all.push(Input { kind, limit, is_signed, weight: 1 }) }
    }
  }

  all
}

test "ratios of any two readings" {
  for dividend in small_inputs() {
    for divisor in small_inputs() { check_ratio([dividend], [divisor]) }
  }
}

// A sum of two can have both of its ends away from 0, or one on each side.
test "ratios of weighted totals" (a: Input, b: Input, c: Input, d: Input) {
  check_ratio([a, b], [c, d])
}

fn check_ratio(dividend: [Input], divisor: [Input]) {
  var answers = List<Quotient>()
  for top in sums(dividend) {
    for bottom in sums(divisor) {
      if bottom != 0 {
        answers.push(Quotient { top: top * bottom.sign(), bottom: bottom.abs() })
      }
    }
  }

  ratio =
    readings.weighted_total(terms(dividend)).divided_by(readings.weighted_total(terms(divisor)))
  check(ratio, copy dividend + copy divisor, answers)
}

test "removals between any two readings" {
  for influent in small_inputs() {
    for effluent in small_inputs() { check_removal([influent], [effluent]) }
  }
}

test "removals between weighted totals" (a: Input, b: Input, c: Input, d: Input) {
  check_removal([a, b], [c, d])
}

fn check_removal(influent: [Input], effluent: [Input]) {
  could_come_in = sums(influent).any(came_in => came_in > 0)
  var shares = List<Quotient>()
  for came_in in sums(influent) {
    for went_out in sums(effluent) {
      if could_come_in and came_in != 0 {
        shares.push(Quotient { top: (came_in - went_out) * came_in.sign(), bottom: came_in.abs() })
      }
    }
  }

  found = readings.percent_removal(
    readings.weighted_total(terms(influent)),
    readings.weighted_total(terms(effluent)),
  )

  // As a share of 1, it's among the limits that are tried.
  hundredth = Number.fraction(1, 100) else panic("100 isn't 0")
  check(found?.times(hundredth), copy influent + copy effluent, shares)

  removal = found else return
  first = shares[0]
  has_one_value = shares.all(each => each.top * first.bottom == first.top * each.bottom)
  expect removal.measured
    == if has_one_value {
      Number.fraction(100 * Int(first.top), Int(first.bottom))
    } else {
      Number.of(0)
    }
}

// A sum that can be on both sides of 0 can be just beside it too, where a divisor matters most.
fn sums(inputs: [Input]) -> List<Int> {
  all = worlds(inputs).map(world => weighted_sum(world, inputs))
  if all.any(sum => sum < 0) and all.any(sum => sum > 0) { all + [-1, 1] } else { all }
}
