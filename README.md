# readings

An instrument gives a result such as "<0.5" or ">2,000" when a value is beyond what it can detect or
measure. This Stet package lets your program read such results alongside ordinary ones, combine them,
and judge the answer against a limit. It keeps track of every value that the answer could have, in
exact arithmetic, and only calls it over or under the limit if all of those values agree.

## Read, combine and judge
Make a project and add the package to it:
```sh
stet new wells tool empty
cd wells
stet add PATH/TO/THIS/FOLDER lab/readings
```
Put this program in src/main.stet. It reads three results, one of them from a sample that was diluted
1 in 10, adds them up, and judges their total against limits of 10 and 8.

```stet
import lab/readings { Number, ReportOptions }

fn main() {
  diluted = readings.parse("<0.5").times(Number.of(10))
  sum = readings.total([readings.parse("1.2"), diluted, readings.parse("3.5")])

  if sum.verdict(Number.of(10)) is :under { Console.print("Certainly under 10.") }

  options = ReportOptions { limit: Number.of(8), stand_ins: [:half_limit] }
  Console.print(readings.report(sum, options))
}
```
Then `stet run` prints this:
```text
Certainly under 10.
Result:   at least 4.7 and less than 9.7
Measured: 4.7
Unknown:  at least 0 and less than 5
Inputs:   2 measured, 1 too low, 0 too high
Verdict:  undecided, as it could be under or over the limit of 8
Assumed:  stand-in 7.2 (too low as half the limit, too high as the limit)
```
The diluted sample could hold anything from 0 up to 5, so the total is certainly under 10, but it could
be on either side of 8. The last line gives a *stand-in*, which is what the total would be if a
conventional number were put in place of "<0.5". A stand-in never decides a verdict.

**Not being `:over` doesn't mean passing,** since a verdict can be `:undecided`. To check that a limit
isn't exceeded, write `not sum.verdict(limit).may_be_over`.

demo/main.stet is a longer example, which `stet run demo/main.stet` runs from this folder.

## What you can rely on
These things are proved for every calculation, starting from the numbers that were read:
- The true result is always within the result's bounds.
- A verdict says "over" or "under" only if that's true whatever the inputs' true values are. A divisor
  or an influent is taken not to be 0.
- Every input is counted once, as measured, too low or too high.

Which number a text stands for, everything that's printed, the values of stand-ins and the speed are
only tested. [What's proved](#whats-proved) and [What's only tested](#whats-only-tested) have the full
lists, and say where the proofs stop.

## Four things to watch for
- **"1,250" is read as thousands,** even from a laboratory that means 1.25. If yours writes decimal
  commas, change them to points first.
- **A printed result isn't a saved one,** and reading it back can change a verdict. A removal that prints
  as "less than 70" could be negative, but that text is read as starting at 0. So store the original
  readings, and work the result out again.
- **A percentile's `p` runs to 100,** so a spreadsheet's 0.9 has to be written as 90. If you pass 0.9,
  you get the 0.9th percentile and no error.
- **Making a very long running average slows down as it goes,** since its exact value gains a digit or
  so at each step. The first 10,000 steps take under a second, but 100,000 take about a minute.

## Readings
`parse(text, instrument)` returns an `Amount`, or fails with a `ReadingError`. If you already have
the number, use `Amount.of(:less_than(limit), :non_negative)`. To read in two steps, write
`Amount.of(Reading.parse(text, instrument), instrument.scale)`. A `Reading` doesn't keep its scale, so
`Amount.of` always has to be told it.

| Text, in any case | Meaning |
|-|-|
| `1.25`, `2,000`, `1.2e-3` | Measured. A comma has to separate thousands, so `0,5` is refused. |
| `<0.5`, `less than 0.5`, `below 0.5` | Too low: from 0 up to 0.5, without 0.5 |
| `<=0.5`, `≤0.5`, `at most 0.5` | The same, with 0.5 |
| `>2,000`, `more than 2,000`, `greater than 2,000`, `above 2,000` | Too high: anything above 2,000 |
| `>=2,000`, `≥2,000`, `at least 2,000` | The same, with 2,000 |
| `ND`, `N.D.`, `not detected`, `BDL`, `<DL`, `<LOD` | Less than the `Instrument`'s `detection_limit` |
| `TNTC`, `over range` | More than its `upper_limit` |

Values are taken to be 0 or more, and negative readings are refused. For temperatures or logarithms,
pass `Instrument { scale: :signed }`, and "<0.5" then has no lower bound. A number may have up to
`max_digits` digits, which is 5,000 unless you change it.

**A plain number is refused if the instrument couldn't have measured it,** since nobody can tell what
it meant. Some laboratories write "0" for a non-detect. It fails with `:below_detection_limit` if it's
below the `detection_limit`, and with `:above_upper_limit` if it's above the `upper_limit`. A number
that equals a limit is measured, and a limit that you don't give refuses nothing. Text such as "<0.1"
or ">5,000" gives its own limit, and is read as it's written.
- **Estimates below the limit.** To count one as measured, read it with an instrument that has no
  detection limit, as in `parse("0.3", Instrument { ..instrument, detection_limit: none })`. Do that
  only for text that you know is an estimate, since it lets "0" through too.
- **Results that are already corrected for dilution.** Multiply the limits by the dilution, and don't
  scale the result again. At 1 in 10, limits of 0.5 and 2,000 become 5 and 20,000. Then "9,000" is
  measured, and "ND" is less than 5.

## Calculations
Each of these gives another `Amount`, so they can be combined. Factors, weights and limits are exact
`Number`s, from `Number.of(10)`, `Number.parse("0.5")` or `Number.fraction(1, 3)`.

| Call | What it gives |
|-|-|
| `a.times(factor)` | A dilution, a weight or a change of units |
| `a.plus(b)`, `total(amounts)` | A sum. A running total starts from `Amount.zero()`. |
| `weighted_total(terms)` | A sum of `Weighted { amount, weight }`. A weight of -1 subtracts a blank. |
| `mean(amounts)`, `median(amounts)` | An average, or none for an empty list |
| `weighted_mean(terms)` | An average. It fails if a weight is negative, or none is above 0. |
| `a.divided_by(b)` | A ratio, or none if `b` is exactly 0. 5 over "<0.5" is more than 10. |
| `percentile(amounts, p, method)` | The `p`th percentile, by `:nearest_rank` or `:interpolated` as in spreadsheets. It fails unless `p` is from 0 to 100. |
| `minimum(amounts)`, `maximum(amounts)` | The 0th and 100th percentiles |
| `percentage_over(amounts, limit)` | From the percentage that's certainly over the limit to the percentage that may be. Equal to the limit isn't over. |

The last three rows give none for an empty list. To check that no more than 10% of samples are over
410, take `percentage_over(samples, Number.of(410))`, and ask for its verdict against 10.

Each use of an amount is treated as a separate reading. If you use one twice, as in a part divided by
a total that includes it, it's counted twice, and the bounds are true but may be wider than needed.
In a loop they get wider with every step, so write a running average as
`average.times(keep).plus(reading.times(gain))`, which uses each amount once.

## Results
| Read | What it is |
|-|-|
| `a.bounds` | Every value it could have: `low` and `high` ends, each open, closed or missing. `exact()` gives the value if there's only one. |
| `a.measured`, `a.unknown()` | The measured portion, and the bounds of the rest |
| `a.counts` | How many inputs were `measured`, `too_low` and `too_high`. Each is a `big.Nat`, with `is_zero()` and `to_u64()`. Compare all three with `Counts(measured: 2, too_low: 1)`. |
| `a.verdict(limit)` | `:under`, `:at_or_under`, `:at`, `:at_or_over`, `:over` or `:undecided` |
| `a.stand_in(convention)` | The result with low readings replaced by `:zero`, `:half_limit`, `:limit_over_root_two` or `:limit`, and high ones by their limit |
| `report(a, options)` | All of that as text, to six significant `digits` by default. Bounds are rounded outward. |

## Geometric means
`geometric_mean(amounts)` gives the nth root of the product, or none for an empty list. It fails with
`:could_be_negative(index)` at the first entry that could be below 0.

**One "<1" keeps a geometric mean from ever being over a positive limit,** however high the other
readings are. That reading could be 0, and then so could the mean. A stand-in doesn't change that.

```stet
import lab/readings { Number, ReportOptions }

fn main() {
  samples = ["<10", "100", "1,000"].map(text => readings.parse(text))
  if readings.geometric_mean(samples) is some(mean) {
    Console.print(readings.report(mean, ReportOptions { limit: Number.of(126) }))
  }
}
```
```text
Result:   at least 0 and less than 100
Measured: 0
Unknown:  at least 0 and less than 100
Inputs:   2 measured, 1 too low, 0 too high
Verdict:  under the limit of 126
```

A root is seldom a fraction, so the result is a `GeometricMean`, which can't be used in further
calculations.

| Read | What it is |
|-|-|
| `g.verdict(limit)`, `g.counts`, `report(g, options)` | As for an `Amount`. The verdict is exact, however close the limit is. |
| `g.bounds(digits)`, `g.unknown(digits)` | Bounds that are rounded outward, so take verdicts from `g` and not from these |
| `g.exact()`, `g.measured()` | Its value if only one is possible. Otherwise there's none, and 0 was measured. |
| `g.stand_in(convention)` | The geometric mean of the entries' stand-ins |

The values in the last two rows are `Root`s, which have `describe(digits)`, `bounds(digits)` and an
exact `compare(number)`.

## Percent removal
`percent_removal(influent, effluent)` gives (influent − effluent) ÷ influent × 100 as an ordinary
`Amount`, or none if the influent can't be above 0. Each is a reading or an earlier result, such as a
monthly mean.

**A permit's removal is a minimum, so ask whether it may be under.** Not being `:under` doesn't mean
passing, since it could be `:undecided`. Asking for `:over` would fail a removal of exactly 85.

```stet
import lab/readings { Number }

fn main() {
  influent = readings.parse("200")
  effluent = readings.parse("<2")
  if readings.percent_removal(influent, effluent) is some(removal)
      and not removal.verdict(Number.of(85)).may_be_under {
    Console.print("Certainly at least 85%: it's {removal}.")
  }
}
```
```text
Certainly at least 85%: it's more than 99 and at most 100.
```

- If it has only one possible value, it's all measured. Otherwise its measured portion is 0, and its
  stand-in is the same formula on the two stand-ins, if the influent's is above 0.
- It isn't cut off, so 40 in and 50 out is -25.
- A negative effluent goes through the same formula, so 200 in and -2 out is 101.
- Subtracting a blank can leave an influent on either side of 0. Its removal is then "any value",
  unless the effluent is exactly 0.

## Speed
A million readings take about a second for a total or a percentage, five to seven for a median or a
percentile, and 1 GB to hold. Totals of many ratios are slower, since their exact denominators grow:
with six-digit divisors, 100,000 take three seconds and a million take a minute. `total` is much
faster on those than `plus` in a loop.

The maximum, median or mean of a year of hourly running averages (8,760) takes about half a second, and
twice as many take four times as long. Adding them with `plus` in a loop takes 40 seconds, and so does
their geometric mean.

A report on the geometric mean of 10,000 readings takes under a second, with every stand-in, and one
on a million takes 40. The time grows with the digits too: on 10,000 readings, a report to 1,000
digits takes 13 seconds. A long limit, such as a computed mean, is only slow if it's very close to the
result. One that matches it to 2,000 digits takes a few seconds, or up to a minute if it's far longer.

## What's proved
Bounds and verdicts, for a reading and for every calculation above:
- A reading's bounds hold exactly the values that it could stand for. One that `parse` finds too low on
  a signed scale has no lower bound.
- The true result is always within the result's bounds, and rounding them never leaves a value out.
- Before rounding, neither end is further out than the result could reach. A scaled value, sum, total
  or mean could also be any value between its ends.
- A verdict says "over", "at or under" and so on exactly when that's true whatever the inputs' true
  values are. So no stand-in can sway it. proved.stet states this rule.
- `bounds.exact()` gives a value exactly when the bounds hold only one.

Removals:
- The removal between two measured readings is exact, and is "at" a limit exactly when it equals it.
- If a removal is certainly at least 85, and the true influent is above 0, then no more than 15% of it
  went out. The same goes for any other minimum.
- If more certainly went out than came in, a removal never passes a minimum above 0.

Refusals:
- Text never counts as a measured number that's beyond its instrument's limits, in one step or two.
  Which text is accepted, and the reason for a refusal, are only tested.
- A removal is none exactly when its influent can't be above 0.
- A percentile fails exactly when `p` is out of range.
- A geometric mean fails exactly when an entry could be negative, and gives the first one's index.
- Otherwise a percentile, a geometric mean or a percentage is none only for an empty list.

Counts, measured portions and numbers:
- Comparing two `Number`s, or a `Root` with a `Number`, is exact however close they are.
- Every calculation counts each input once, as measured, too low or too high.
- A reading beyond a limit has a measured portion of 0.
- The measured portion of a scaled value, total or mean is the same calculation on its inputs' portions.
- A ratio's is the dividend's portion over the divisor, if the divisor is exact, and otherwise 0.
- A percentage's is its low end. A removal's is its value if only one is possible, and otherwise 0.
- An `Amount`'s `unknown()` is exactly its bounds less its measured portion.
- A `Number` is always in lowest terms, and two are `==` exactly when their values are equal.

Where those proofs stop:
- They start from numbers, and end at the values that calls return. Which number a text stands for,
  and how one is printed, are only tested.
- They say that an answer is right, but not that a call never panics, or how long it takes. They rely
  on the claims of the `big` library.
- They leave out the case where a divisor or an influent is really 0. So 5 over "<0.5" is over 10,
  though it may have no value.
- They cover one calculation at a time, and take each input to be any value within its bounds. In a
  chain of calculations a verdict is still true, but it may be undecided needlessly in two cases:
  - You use an amount twice.
  - A divisor or an influent has bounds that cover values it couldn't have. That can happen if it's a
    percentage over a limit, or if it came from dividing by something on either side of 0.
- The sort behind a median or a percentile isn't proved. The ranks that it finds for the bounds are
  checked on every call, and a wrong one would panic.

## What's only tested
- The reading of text, for limits and factors as well as readings, is tested against examples and a
  grammar.
- A script checks that the compiler refuses a program which doesn't tell `Amount.of` the scale.
- All that's printed, in a report or elsewhere, is only tested. That covers the numbers, the words for
  bounds and verdicts, "about", how close the rounding is, and how stand-ins are marked.
- The values of stand-ins are tested against the same calculations on plain numbers.
- A median's or a percentile's measured portion is only tested, and so is the rule that the interpolated
  50th percentile is the median in every respect.
- A geometric mean's `exact()`, `measured()` and `unknown()` are only tested, and so is the rule that its
  bounds are rounded no further than the digits need.
- It's only tested that all of an exact result counts as measured, except for a removal, where that's
  proved.
- Speed is tested on some long lists and chains of calculations. Others can take minutes, such as the
  mean of 100,000 removals whose influents have 16 digits.

## Working on the package
`stet prove` proves the claims, and `stet test --scripts` runs all of the tests. NOTES.md has the rules
that must always hold.

| Where | What's there |
|-|-|
| The .stet files at the top | The code, with its claims. readings.stet is what users import. |
| proofs/ | The lemmas that those claims need |
| The .tests files at the top | Tests of one module each, which can see its private names |
| tests/ | Tests that see only what a user does, with a file for each subject. They share helpers.tests and chains.tests. |
| test/ | Scripts, for what needs a built program or the compiler. They're apart from tests/ because `stet test --scripts` only looks for them in a folder with this name. |
