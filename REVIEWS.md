# Reviews

## 2027-01-07, of f58c0f2
One bug, which is about speed. I found no wrong answer and no panic.

### What I tried
All of it went through a separate program that added the package with `stet add`.
- 16,000 random chains of every calculation, against a model in exact fractions. They had ties, zeros,
  open and closed ends, both scales, and values from 1e-12 to 3e20. I compared counts, stand-ins and the
  whole text of reports, at 1 to 15 digits and with geometric means, and checked that possible true
  values lay within the bounds. Nothing differed.
- About 75 odd texts: exponents past 64 bits, misplaced commas, look-alike characters, a byte-order
  mark, 5,000 and 5,001 digits, and texts of 3 MB. Each was read rightly or refused.
- Long lists: medians of a million tied or sorted readings (under 4 s), geometric means of 100,000
  (under 2 s), a removal between means of 100,000 ratios (2 s), and the mean of a million removals (45 s).
- The gaps that README.md and NOTES.md name. Those that could hurt a user are listed below.

### Bug: totaling 10,000 ratios that were each divided by their mean takes six minutes
A user could do this to express creatinine-corrected results as multiples of the group's mean.

**Input,** with `n = 10_000`. The readings are like "128.2", and one in five is "<0.5".
```stet
ratios = List.filled_by(n, i => {
  top = if i % 5 == 0 { "<0.5" } else { "{1 + i * 7919 % 999}.{i % 100}" }
  bottom = "{100_000 + i * 7919 % 900_000}"
  readings.parse(top).divided_by(readings.parse(bottom)) else panic("it isn't 0")
})
mean = readings.mean(ratios) else panic("it isn't empty")
multiples = ratios.map(ratio => ratio.divided_by(mean) else panic("it isn't 0"))
sum = readings.total(multiples)
```
**The right answer** is "more than 9,997.49 and less than 10,002.6", within seconds. The same report,
apart from its counts, comes from `total(ratios).divided_by(mean)` in 0.3 s, and making `multiples` takes
only 2 s. README.md warns that totals of ratios are slower, but its figure is three seconds for 100,000.

**What it did:** it gave that answer after 361 s, in an optimized build. With 1,000 ratios it took
1.3 s, and with 3,650 it took 30 s.

### For the owner to decide
These follow the ticket or NOTES.md, so I don't count them as bugs.
1. **A negative influent passes a minimum removal, and the report gives no warning.** An influent of
   "<2" less a blank of 3, with an effluent of 50, is "more than 1,766.66 and less than 5,100", and
   over 85. The check that README.md gives to copy passes it, though a later bullet there warns of
   this. It's the open question in NOTES.md. Should such a removal be refused?
2. **A divisor that may be 0 can give a certain verdict on a result that may have no value.** "<5" in and
   0 out is reported as a removal of exactly 100, all measured and over 85, though nothing was detected
   coming in. Likewise, 5 over "<0.5" is over 10. Should a report say that the divisor may be 0?
3. **A part's share of its own total can be left undecided needlessly.** ">2,000" over the total of itself
   and 5 is just "more than 0", and undecided against 2, though it's between 0.997 and 1. It also counts
   two readings as too high, where there was one. Should a share be one calculation, as a removal is?
4. **A decimal comma before three digits is read as thousands.** "1,250" from a laboratory that means 1.25
   is 1,250, though its "0,5" is refused. Should an `Instrument` be able to refuse every comma?
5. **The running average that README.md recommends slows down as it goes.** With `keep` at 0.9, 10,000
   readings take 0.5 s, and 100,000 take 57 s. Its exact value gains a digit at each step, and the
   section on speed doesn't say so.

## 2027-01-07, second review, of 7d30a51
Two more bugs, both about speed. I found no wrong answer and no panic. The code hasn't changed since
the review above, so what that found still stands.

### What I tried
I looked where that review didn't, again from a separate program, in an optimized build.
- 36,000 cases against Python's exact fractions, and nothing differed. They covered:
  - Arithmetic on numbers of up to about 1,200 digits, with values around 2^63 and 2^64, and
    neighboring Fibonacci numbers.
  - All seven ways of rounding, at ties and to as many as 300 digits.
  - `to_float`, at ties and at the smallest and largest floats.
  - Geometric means built from a known root, and then nudged 200 digits past the last one shown.
- Calculations on long lists of earlier results: running averages, removals and ratios.
- An `Instrument` that disagrees with its readings, and printed results read back as readings.
- 32 tasks calculating at once, which gave the same reports as they did one at a time.

### Bug 1: the maximum or the mean of two years of hourly running averages takes four to five minutes
A user could ask for the highest value that the running average reached, to check it against a limit.
The average is written as README.md recommends.

**Input**
```stet
samples = List.filled_by(17_520, i => {
  readings.parse(if i % 5 == 0 { "<0.5" } else { "{1 + i * 7919 % 999}.{i % 100}" })
})
(keep, gain) = (Number.parse("0.9"), Number.parse("0.1"))
var average = samples[1], averages = List<readings.Amount>()
for sample in samples {
  average = average.times(keep).plus(sample.times(gain))
  averages.push(average)
}
highest = readings.maximum(averages)
overall = readings.mean(averages)
```
**The right answers** are "more than 844.714 and less than 844.756" and "more than 400.813 and less than
400.914", within seconds. Making `averages` takes 4 s. A caller's own loop with `Number.compare` finds
the maximum's ends in 0.1 s, and Python finds the mean's ends in exact integers in 0.4 s.

**What it did:** it gave those answers, after 251 s for `maximum` and 294 s for `mean`. One year (8,760)
took 43 s and 50 s, or 65 s and 76 s with `keep` at 0.95. Item 5 above is only about making the averages.

### Bug 2: a geometric mean's verdict against a computed mean takes four minutes, though they're far apart
A user could take the limit from a baseline's mean. For brevity, this uses one list for both.

**Input**
```stet
ratios = List.filled_by(20_000, i => {
  top = readings.parse("{1 + i * 7919 % 999}.{i % 100}")
  top.divided_by(readings.parse("{100_000 + i * 7919 % 900_000}")) else panic("it isn't 0")
})
typical = readings.geometric_mean(ratios) else panic("it isn't empty")
limit = readings.mean(ratios)?.bounds.exact() else panic("it's exact")
verdict = typical.verdict(limit)
```
**The right answer** is `:under`, within seconds. Working out both means and printing them, as "about
0.000780092" and "about 0.00128082", takes 0.25 s. README.md says that long limits are slower, but its
figure is six seconds, and nobody typed a long number here.

**What it did:** it gave `:under` after 242 s, and used 1.3 GB. With 10,000 ratios it took 42 s and 0.5 GB.

### For the owner to decide
These break no rule as it's written, so I don't count them as bugs. The numbers go on from those above.

6. **A plain number outside the instrument's range counts as measured.** With a `detection_limit` of 0.5
   and an `upper_limit` of 2,000, "0", "0.1" and "9999" are all exact. So if a laboratory writes 0 for a
   non-detect, the geometric mean of 0, 5,000 and 9,000 is exactly 0, and certainly under 126. With "ND"
   it would be undecided. Should such a reading be refused?
7. **A printed result can be read back with another meaning.** 200 in and ">60" out prints as "less than
   70", and could be negative. `parse` takes that text as 0 up to 70, and as too low, not too high. Its mean
   with three removals of 99 is then over 70, where the original's is undecided. The package has no way to
   save an `Amount`, so a caller may well store that text. Should it have one?
8. **Reading in two steps loses a signed scale.** `Amount.of(Reading.parse("<5", instrument))` starts at 0
   even if the instrument is `:signed`, so that temperature is "at or over" 0. `parse("<5", instrument)`
   rightly leaves it undecided. Should `Amount.of` have to be told the scale?
9. **A spreadsheet's 0.9 is taken as the 0.9th percentile.** README.md says that `p` is from 0 to 100, but
   also "as in spreadsheets", where it's from 0 to 1. For 100, 200, … 1,000, that slip gives 108.1, which is
   under 410, where the 90th is 910. Should README.md warn of it?
10. **Unrounded values from a spreadsheet make means of ratios far slower.** The mean of 100,000 removals
    whose influents have about 16 digits takes 90 s. README.md's three seconds is for six digits.
