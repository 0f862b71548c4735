# Notes

## Open questions about the spec
- **Can "<0.5" be negative?** The spec doesn't say. By default it can't, as suits a concentration or
  a count, so it means from 0 up to 0.5. A negative reading shows that this is wrong for the data, so
  it's refused until the caller says that the scale is signed, and then "<0.5" has no lower bound.
- **What is 5 divided by "<0.5", which might be 0?** It's taken to be more than 10: a ratio stands for
  the quotients that exist. Only a divisor that is exactly 0 is refused.
- **Is a result that equals the limit over or under it?** Neither. It's "at" the limit, and "≤0.5" is
  "at or under" 0.5, so that the caller can apply whichever rule their regulation has.
- **What is the measured portion of a median?** A middle value counts as measured if it's known
  exactly. If it has just the bounds of some inputs that share a measured portion, it keeps that
  portion. Otherwise all of it is unknown.

## Rules that must always hold
1. The true value is never outside the bounds, however readings are scaled, totaled, averaged,
   divided or ranked, and however a report rounds them.
2. I'm told that a result is over or under a limit only if every value it could be agrees, and I am
   told whenever they do.
3. A stand-in never decides a verdict, and is never shown without being marked as one.
4. Every input is counted exactly once, as measured, too low or too high.
5. A detection limit never leaks into the measured portion of a total or an average.
6. Text that isn't clearly a reading is refused, and never guessed at.
