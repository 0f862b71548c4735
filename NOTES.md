# Notes

## Open questions about the spec
None.

## Rules that must always hold
1. The true value is never outside the bounds that I'm shown, however they're rounded. That goes for
   every calculation, including a percentile, a percentage, a geometric mean and a percent removal.
2. I'm told that a result is over or under a limit only if every value it could be agrees, and I am
   told whenever they do. The second part stops only where an amount is used twice, or a divisor's
   bounds cover values that it couldn't have.
3. Neither rounding nor a stand-in ever sways a verdict, however close the limit is. A stand-in is
   never shown without being marked as one.
4. Every input is counted exactly once, as measured, too low or too high, whether or not it affected
   the answer, and however large the counts get.
5. A detection limit never leaks into the measured portion of a total or an average.
6. Text that isn't clearly a reading is refused, and never guessed at.
7. The removal between two measured readings is exact, so exactly 85% is at a limit of 85, and never
   under it.
8. A removal never passes a minimum above 0 when more certainly went out than came in.
9. Whether text is read in one step or two, its instrument's scale is never silently lost, and no plain
   number beyond that instrument's limits counts as measured.
10. Nothing is made faster at the cost of exactness: every bound and verdict is exact, however close
    the limit is.

## Other rules that a user would notice
- "<0.5" runs from 0 up to 0.5, and a negative reading is refused, unless the caller says that the
  scale is signed. Then "<0.5" has no lower bound.
- A negative number on a scale that isn't signed is refused as negative, even if it's also beyond a
  limit. A number that's beyond both limits, because they're the wrong way around, is refused as below.
- A ratio stands for the quotients that exist, so 5 divided by "<0.5" is more than 10. Only a divisor
  that is exactly 0 is refused.
- Bounds have no gaps, so they can cover values that a result couldn't have. 1 over a signed "<1" is
  "any value", though it's below 0 or above 1, and a percentage's bounds cover what lies between its
  steps. Their own verdicts are right, but dividing by one may be undecided needlessly: 1 over that
  ratio is undecided against 1.
- An amount that's used twice is two readings, in the bounds and in the counts. So ">2,000" over the
  total of itself and 5 is just "more than 0", from two readings that are too high.
- A result that equals the limit is neither over nor under it. It's "at" the limit, and "≤0.5" is
  "at or under" 0.5.
- A median's middle value counts as measured if it's known exactly. If it has just the bounds of some
  inputs that share a measured portion, it keeps that portion. Otherwise all of it is unknown. So the
  median of "<5" and 2 has a measured portion of 0, and that of 3 + "<2", "<4" and ">4" has 3.
- Counts describe the inputs, so a weight of 0 or a negative factor doesn't change them. A ratio
  counts the readings on both of its sides.
- A ratio whose divisor isn't known exactly has a measured portion of 0.
- A divisor that could be on either side of 0 gives a ratio with no bounds. Exactly 0 divided by
  anything but exactly 0 is 0.
- "<0" is refused on a scale that isn't signed, since no value fits it. "≤0" is exactly 0, and counts
  as too low.
- "<LOQ", units after the number, and ranges such as "1-2" are refused. So is "1,234e3", whose
  comma is likely to be a decimal one.
- There's no stand-in if it would divide by 0, or if a share of a negative limit would be above that
  limit. A report says so. The limit over √2 is the limit times 0.70710678.
- A report of an exact result has no stand-in lines.
- Rounding keeps every digit before the point. A rounded end is shown as open, any other rounded
  number is marked "about", and the limit of a verdict is never rounded.

### Percentiles
- p is any exact number from 0 to 100. Any other is refused, even with an empty list.
- Positions count from 1, lowest true value first. By nearest rank, it's the value at n × p / 100,
  rounded up, and at least 1. Interpolated, it's at 1 + (n − 1) × p / 100, and blends the values on
  either side in proportion. At a whole position, the next plays no part.
- The minimum and maximum are the 0th and 100th. The interpolated 50th is the median in every respect.
- Each position's measured portion is found as for a median's middle value, and blended likewise.
- As with a median, an inexact percentile has no stand-in if any entry has none.

### Percentages over a limit
- The bounds run from the percentage that's certainly over to the percentage that may be, both
  included. Equal to the limit isn't over. The certain percentage is the measured portion.
- Each entry is one share of the list, however many readings went into it.
- A stand-in settles only the entries that could go either way. There's none if one of those has none.

### Geometric means
- A list with an entry that could be negative is refused, even if another is exactly 0. The refusal
  gives the first one's index, counting from 0.
- An entry that's exactly 0 makes it exactly 0. One that could be 0 makes it start at 0.
- Its bounds are read rounded outward, to the digits that the caller chooses. A report rounds it as
  it does any other result, so a root that fits the digits is shown unrounded.
- If it has only one possible value, it's all measured and has no stand-in lines. Otherwise its
  measured portion is 0, and a stand-in is the geometric mean of the entries' stand-ins, if all have one.

### Percent removal
- It's (influent − effluent) ÷ influent × 100, and isn't cut off at 0 or at 100.
- The influent is one true value, though the formula names it twice. So it's counted once, and the
  exception in rule 2 for an amount that's used twice doesn't apply to it.
- An influent that can't be above 0 gives nothing. Any other stands for all of its values but 0, as a
  divisor does, including negative ones. So "<5" in and 2 out is less than 60, and "<5" in and 0 out is
  exactly 100. "<5" less a blank of 3 in, and 50 out, is "any value".
- If it has only one possible value, it's all measured, and that value is its stand-in. Otherwise its
  measured portion is 0, and a stand-in is the formula on the two stand-ins. There's none if either
  has none, or if the influent's isn't above 0.
