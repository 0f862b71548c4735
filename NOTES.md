# Notes

## Open questions about the spec
None.

## Rules that must always hold
1. The true value is never outside the bounds that I'm shown, for any calculation, however they're
   rounded.
2. I'm told that a result is over or under a limit only if every value it could be agrees, and I am
   told whenever they do. The second part stops only where an amount is used twice, or a divisor's
   bounds cover values that it couldn't have.
3. Every bound and verdict is exact, however close the limit is, and no rounding, stand-in or shortcut
   for speed ever sways one. So a removal of exactly 85% between two measured readings is at a limit
   of 85, and never under it.
4. A stand-in is never shown without being marked as one.
5. Every input is counted exactly once, as measured, too low or too high, however large the counts get,
   and whether or not it affected the answer. So a weight of 0 or a negative factor changes no count,
   and a ratio counts the readings on both of its sides.
6. A detection limit never leaks into the measured portion of a total or an average.
7. What a text means is never guessed at, whether it's read in one step or two. Text that isn't clearly
   a reading is refused, its instrument's scale is never silently lost, and no plain number beyond that
   instrument's limits counts as measured.
8. A removal never passes a minimum above 0 when more certainly went out than came in.

## Other rules that a user would notice
These are the ones that neither SPEC.md nor README.md gives.

### Readings
- "<LOQ", units after the number, and ranges such as "1-2" are refused. So is "1,234e3", whose comma is
  likely to be a decimal one.
- On a scale that isn't signed, "<0" is refused as negative, since no value fits it, and so is "ND" with
  a detection limit of 0. "≤0" is exactly 0, and counts as too low.
- In two steps, it's the second that refuses a negative reading. But the first refuses a plain number
  that's beyond a limit, and gives "negative" as its reason if the scale rules it out too.
- A number that's beyond both limits, because they're the wrong way around, is refused as below.
- The index in a refusal counts from 0.

### Verdicts and reports
- A result that equals the limit is neither over nor under it. It's "at" the limit, and "≤0.5" is
  "at or under" 0.5.
- Rounding keeps every digit before the point. A rounded end is shown as open, any other rounded number
  is marked "about", and the limit of a verdict is never rounded. A root that fits the digits is shown
  unrounded.

### Stand-ins
- An exact result is its own stand-in, and its report has no stand-in lines.
- There's no stand-in if it would divide by 0, or if a share of a negative limit would be above that
  limit. A report says so.
- An inexact median, percentile, geometric mean or removal has no stand-in if any of its inputs has none.
- In a percentage over a limit, a stand-in settles only the entries that could go either way. There's
  none if one of those has none.
- The limit over √2 is the limit times 0.70710678.

### Ratios and removals
- A divisor that could be on either side of 0 gives a ratio with no bounds. Exactly 0 divided by anything
  but exactly 0 is 0.
- The influent is one true value, though the formula names it twice. So it's counted once, and the
  exception in rule 2 for an amount that's used twice doesn't apply to it.
- An influent stands for all of its values but 0, as a divisor does. So "<5" in and 2 out is less than
  60, and "<5" in and 0 out is exactly 100.

### Medians and percentiles
- Positions count from 1, lowest true value first. By nearest rank, a percentile is the value at
  n × p / 100, rounded up, and at least 1. Interpolated, it's at 1 + (n − 1) × p / 100, and blends the
  values on either side in proportion. At a whole position, the next plays no part.
- The value at a position counts as measured if it's known exactly. If it has just the bounds of some
  inputs that share a measured portion, it keeps that portion. Otherwise all of it is unknown. Two
  positions' portions are blended as their values are. So the median of "<5" and 2 has a measured portion
  of 0, and that of 3 + "<2", "<4" and ">4" has 3.

### Percentages over a limit
- Both ends of the bounds are included.
- Each entry is one share of the list, however many readings went into it.

### Geometric means
- An entry that's exactly 0 makes the mean exactly 0, though another that could be negative is still
  refused.
