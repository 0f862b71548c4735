// Makes random chains of calculations on decimal readings, and follows each with the same
// calculations on plain numbers. It has no tests of its own. Each subject's file uses it to check
// what no claim covers, such as the stand-ins and what a report prints.

import readings { Amount, Convention, Number, Weighted }
import ./helpers { Kind, number }

pub type Calculation =
  | total
  | mean
  | weighted_total
  | weighted_mean
  | median
  | ratio
  | nearest_60th
  | interpolated_90th
  | percentage_over_one
  | removal

pub type Places = Int where 0 <= it <= 8
pub type Arity = Int where 1 <= it <= 7

pub data Decimal { units: i16, places: Places }
pub data Input { kind: Kind, limit: Decimal }

// Takes the latest few results, and puts one in their place.
pub data Step { calculation: Calculation, arity: Arity }

pub type Inputs = List<Input> where 1 <= it.size <= 12
pub type Steps = List<Step> where it.size <= 4

fn Decimal.number(self) -> Number { number("{@units}e-{@places}") }

fn Input.amount(self) -> Amount {
  @kind.amount(@limit.number(), if @limit.units > 0 { :non_negative } else { :signed })
}

fn Input.stand_in(self, convention: Convention) -> Number? {
  if @kind is not :less_than | :at_most or convention is :limit { return @limit.number() }
  if @limit.units < 0 { return none }
  share = match convention {
    :zero => "0"
    :half_limit => "0.5"
    :limit_over_root_two => "0.70710678"
    :limit => "1"
  }

  @limit.number().times(number(share))
}

// A result, and the same calculation on plain numbers that stand in for the readings.
pub data Tracked { amount: Amount, plain: Number? }

// The weights are 1, 2, 3 and so on, and a weighted total subtracts its second term.
fn weight(calculation: Calculation, index: Int) -> Number {
  match calculation {
    :weighted_total => Number.of(if index == 1 { -2 } else { index + 1 })
    :weighted_mean => Number.of(index + 1)
    else => Number.of(1)
  }
}

pub fn calculate(calculation: Calculation, amounts: [Amount]) -> Amount? {
  terms = List.filled_by(amounts.size, index => {
    Weighted { amount: amounts[index], weight: weight(calculation, index) }
  })

  match calculation {
    :total => readings.total(amounts)
    :mean => readings.mean(amounts)
    :weighted_total => readings.weighted_total(terms)
    :weighted_mean => readings.weighted_mean(terms)
    :median => readings.median(amounts)
    :nearest_60th => readings.percentile(amounts, Number.of(60), :nearest_rank)
    :interpolated_90th => readings.percentile(amounts, Number.of(90), :interpolated)
    :percentage_over_one => readings.percentage_over(amounts, Number.of(1))
    :ratio => amounts[0].divided_by(amounts[amounts.size - 1])
    :removal => readings.percent_removal(amounts[0], amounts[amounts.size - 1])
  }
}

fn calculate_plainly(calculation: Calculation, operands: [Tracked]) -> Number? {
  if calculation is :ratio {
    return (try operands[0].plain).divided_by(try operands[operands.size - 1].plain)
  }

  if calculation is :removal {
    came_in = try operands[0].plain
    if came_in.sign() <= 0 { return none }
    remaining = try (try operands[operands.size - 1].plain).divided_by(came_in)
    return Number.of(100).plus(remaining.times(Number.of(-100)))
  }

  if calculation is :percentage_over_one { return plain_percentage(operands, Number.of(1)) }

  var values = List<Number>(), sum = Number.of(0), weights = Number.of(0)
  for index, operand in operands {
    value = try operand.plain
    sum = sum.plus(value.times(weight(calculation, index)))
    weights = weights.plus(weight(calculation, index))
    values.insert(values.count(each => each.compare(value) < 0), value)
  }

  match calculation {
    :mean | :weighted_mean => sum.divided_by(weights)
    :median => values[(values.size - 1) / 2].plus(values[values.size / 2]).divided_by(Number.of(2))
    :nearest_60th => values[(values.size * 60).ceil_div(100) - 1]
    :interpolated_90th => {
      tenths = (values.size - 1) * 9
      from = values[tenths / 10]
      step = values[tenths.ceil_div(10)].plus(from.negated())
      from.plus(step.times(number("0.{tenths % 10}")))
    }
    else => sum
  }
}

fn plain_percentage(operands: [Tracked], limit: Number) -> Number? {
  var over = 0
  for operand in operands {
    verdict = operand.amount.verdict(limit)
    if verdict is :over or (verdict.may_be_over and (try operand.plain).compare(limit) > 0) {
      over += 1
    }
  }

  Number.fraction(100 * over, operands.size)
}

// Returns every input and every result.
pub fn run(inputs: Inputs, steps: Steps, convention: Convention) -> List<Tracked> {
  var all =
    inputs.map(input => Tracked { amount: input.amount(), plain: input.stand_in(convention) })
  var stack = copy all
  for step in steps {
    operands = stack.split_off(max(stack.size - step.arity, 0))
    amount = calculate(step.calculation, operands.map(each => each.amount)) else break

    // An exact result is its own stand-in, even if its operands have none.
    plain = calculate_plainly(step.calculation, operands) else amount.bounds.exact()
    stack.insert(0, Tracked { amount, plain })
    all.push(Tracked { amount, plain })
  }

  all
}

pub type FewDigits = u16 where 1 <= it <= 7

// Each end, and numbers too close to it for the digits to tell apart.
pub fn telling_limits(subject: Amount) -> List<Number> {
  ends = [subject.bounds.low, subject.bounds.high].map(end => end?.at else subject.measured)
  ends.flat_map(at => [at.plus(number("-1e-30")), at, at.plus(number("1e-30"))])
}
