# Notes

## Open questions about the spec
- **Can "<0.5" be negative?** The spec doesn't say. By default it can't, as suits a concentration or
  a count, so it means from 0 up to 0.5. A negative reading shows that this is wrong for the data, so
  it's refused until the caller says that the scale is signed, and then "<0.5" has no lower bound.
- **What is 5 divided by "<0.5", which might be 0?** It's taken to be more than 10: a ratio stands for
  the quotients that exist. Only a divisor that is exactly 0 is refused.
- **Does rule 2 have to hold through a ratio of a ratio?** 1 over a signed "<1" is below 0 or above 1,
  but bounds can't have a gap, so it's "any value". Its own verdicts are right. But 1 over that is
  undecided against a limit of 1, though every true value is under it. Deciding it would need bounds
  that are several ranges.
- **Should an amount that's used twice be one reading?** It's taken as two, in the bounds and in the
  counts. So ">2,000" over the total of itself and 5 is just "more than 0", from two readings that are
  too high, though it must be between 0.997 and 1. Doing better would need each reading to have an
  identity, or a call of its own for a share of a total.
- **Is a result that equals the limit over or under it?** Neither. It's "at" the limit, and "≤0.5" is
  "at or under" 0.5, so that the caller can apply whichever rule their regulation has.
- **What is the measured portion of a median?** A middle value counts as measured if it's known
  exactly. If it has just the bounds of some inputs that share a measured portion, it keeps that
  portion. Otherwise all of it is unknown. So the median of "<5" and 2 has a measured portion of 0,
  though their mean has 1. And that of 3 + "<2", "<4" and ">4" has 3, though "<4" may be the middle.
  The alternative is to give a measured portion only to a median that's exact.

## Rules that must always hold
1. The true value is never outside the bounds, however readings are scaled, totaled, averaged,
   divided or ranked, and however a report rounds them.
2. I'm told that a result is over or under a limit only if every value it could be agrees, and I am
   told whenever they do, except for a ratio of a ratio or an amount that's used twice (see above).
3. A stand-in never decides a verdict, and is never shown without being marked as one.
4. Every input is counted exactly once, as measured, too low or too high, however large the counts get.
5. A detection limit never leaks into the measured portion of a total or an average.
6. Text that isn't clearly a reading is refused, and never guessed at.

## Other rules that a user would notice
- Counts describe the inputs, so a weight of 0 or a negative factor doesn't change them. A ratio
  counts the readings on both of its sides.
- A ratio whose divisor isn't known exactly has a measured portion of 0.
- A divisor that could be on either side of 0 gives a ratio with no bounds. Exactly 0 divided by
  anything but exactly 0 is 0.
- "<0" is refused on a scale that isn't signed, since no value fits it. "≤0" is exactly 0, and counts
  as too low.
- "<LOQ", units after the number, and ranges such as "1-2" are refused. So is "1,234e3", whose
  comma is likely to be a decimal one.
- There's no stand-in if it would divide by 0, or if a share of a negative limit would be above that
  limit. A report says so. The limit over √2 is the limit times 0.70710678.
- A report of an exact result has no stand-in lines.
- Rounding keeps every digit before the point. A rounded end is shown as open, any other rounded
  number is marked "about", and the limit of a verdict is never rounded.
