# Reviews

## 2027-01-07, of f58c0f2
One bug, which is about speed. I found no wrong answer and no panic.

### What I tried
All of it went through a separate program that added the package with `stet add`.
- 16,000 random chains of every calculation, against a model in exact fractions. They had ties, zeros,
  open and closed ends, both scales, and values from 1e-12 to 3e20. I compared counts, stand-ins and the
  whole text of reports, at 1 to 15 digits and with geometric means, and checked that possible true
  values lay within the bounds. Nothing differed.
- About 75 odd texts: exponents past 64 bits, misplaced commas, look-alike characters, a byte-order
  mark, 5,000 and 5,001 digits, and texts of 3 MB. Each was read rightly or refused.
- Long lists: medians of a million tied or sorted readings (under 4 s), geometric means of 100,000
  (under 2 s), a removal between means of 100,000 ratios (2 s), and the mean of a million removals (45 s).
- The gaps that README.md and NOTES.md name. Those that could hurt a user are listed below.

### Bug: totaling 10,000 ratios that were each divided by their mean takes six minutes
A user could do this to express creatinine-corrected results as multiples of the group's mean.

**Input,** with `n = 10_000`. The readings are like "128.2", and one in five is "<0.5".
```stet
ratios = List.filled_by(n, i => {
  top = if i % 5 == 0 { "<0.5" } else { "{1 + i * 7919 % 999}.{i % 100}" }
  bottom = "{100_000 + i * 7919 % 900_000}"
  readings.parse(top).divided_by(readings.parse(bottom)) else panic("it isn't 0")
})
mean = readings.mean(ratios) else panic("it isn't empty")
multiples = ratios.map(ratio => ratio.divided_by(mean) else panic("it isn't 0"))
sum = readings.total(multiples)
```
**The right answer** is "more than 9,997.49 and less than 10,002.6", within seconds. The same report,
apart from its counts, comes from `total(ratios).divided_by(mean)` in 0.3 s, and making `multiples` takes
only 2 s. README.md warns that totals of ratios are slower, but its figure is three seconds for 100,000.

**What it did:** it gave that answer after 361 s, in an optimized build. With 1,000 ratios it took
1.3 s, and with 3,650 it took 30 s.

### For the owner to decide
These follow the ticket or NOTES.md, so I don't count them as bugs.
1. **A negative influent passes a minimum removal, and the report gives no warning.** An influent of
   "<2" less a blank of 3, with an effluent of 50, is "more than 1,766.66 and less than 5,100", and
   over 85. The check that README.md gives to copy passes it, though a later bullet there warns of
   this. It's the open question in NOTES.md. Should such a removal be refused?
2. **A divisor that may be 0 can give a certain verdict on a result that may have no value.** "<5" in and
   0 out is reported as a removal of exactly 100, all measured and over 85, though nothing was detected
   coming in. Likewise, 5 over "<0.5" is over 10. Should a report say that the divisor may be 0?
3. **A part's share of its own total can be left undecided needlessly.** ">2,000" over the total of itself
   and 5 is just "more than 0", and undecided against 2, though it's between 0.997 and 1. It also counts
   two readings as too high, where there was one. Should a share be one calculation, as a removal is?
4. **A decimal comma before three digits is read as thousands.** "1,250" from a laboratory that means 1.25
   is 1,250, though its "0,5" is refused. Should an `Instrument` be able to refuse every comma?
5. **The running average that README.md recommends slows down as it goes.** With `keep` at 0.9, 10,000
   readings take 0.5 s, and 100,000 take 57 s. Its exact value gains a digit at each step, and the
   section on speed doesn't say so.
