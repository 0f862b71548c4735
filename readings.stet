// Computes with readings such as "<0.5" and ">2,000", which an instrument gives when a value is
// beyond what it can detect or measure.

pub module

part amount_totals
part blend
part ends
part geometric_mean
part median
part number_sums
part percentage
part percentile
part removal
part report
part proofs/amount_totals
part proofs/batch_total
part proofs/blend
part proofs/geometric_mean
part proofs/number_sums
part proofs/percentage
part proofs/removal
part proofs/weighted_total

import big { Integer }
import ./amount
import ./bounds
import ./fraction { order, whole }
import ./gcd { greatest_divisor }
import ./number { values_of, without_factor }
import ./ranks { Ranks }
import ./reading
import ./root
import ./stand_in { StandIns }

pub type Amount = amount.Amount
pub type Counts = amount.Counts
pub type Count = amount.Count

pub type Number = number.Number
pub type NumberError = number.NumberError
pub type Digits = number.Digits
pub type Root = root.Root

pub type Reading = reading.Reading
pub type Instrument = reading.Instrument
pub type Scale = reading.Scale
pub type ReadingError = reading.ReadingError

pub type Bounds = bounds.Bounds
pub type Edge = bounds.Edge
pub type Verdict = bounds.Verdict

pub type Convention = stand_in.Convention
pub type Substitute = stand_in.Substitute
pub type RootSubstitute = stand_in.RootSubstitute

// Only claims use this.
pub type Fraction = fraction.Fraction

// Reads a reading such as "1.25", "<0.5", "more than 2,000" or "ND".
pub fn parse(text: Str, instrument: Instrument = Instrument {}) -> Amount fails ReadingError {
  claim if succeeds and result.counts.measured.value() != 0 {
    instrument.could_measure(result.measured.value())
  }

  claim if succeeds and instrument.scale is :signed and result.counts.too_low.value() != 0 {
    result.bounds.low is none
  }

  Amount.of(Reading.parse(text, instrument), instrument.scale)
}

fn total_counts(amounts: [Amount]) -> Counts {
  claim counts_all(result, amounts)

  var counts = Counts()
  for each in amounts { counts = counts.plus(each.counts) }

  counts
}

// Returns none if any of the amounts has no stand-in.
fn substituted_each(amounts: [Amount], convention: Convention) -> List<Number>? {
  claim if result is some(values) { values.size == amounts.size }

  var values = List<Number>()
  for each in amounts { values.push(try each.substituted(convention)) }

  values
}

// Claims about any calculation on a list use these definitions, which are never compiled.

// Whether xs could be the true values of the amounts.
pub spec fn are_possible(xs: [Fraction], amounts: [Amount]) -> Bool {
  xs.size == amounts.size and every i in 0..xs.size { amounts[i].bounds.holds(xs[i]) }
}

pub spec fn counts_all(counts: Counts, amounts: [Amount]) -> Bool {
  counts.measured.value() == amounts.sum(amount => amount.counts.measured.value())
    and counts.too_low.value() == amounts.sum(amount => amount.counts.too_low.value())
    and counts.too_high.value() == amounts.sum(amount => amount.counts.too_high.value())
}
