// Computes with readings such as "<0.5" and ">2,000", which an instrument gives when a value is
// beyond what it can detect or measure.

pub module

import ./bounds
import ./fraction
import ./number
import ./reading

pub type Number = number.Number
pub type NumberError = number.NumberError
pub type Digits = number.Digits

pub type Reading = reading.Reading
pub type Instrument = reading.Instrument
pub type Scale = reading.Scale
pub type ReadingError = reading.ReadingError

pub type Bounds = bounds.Bounds
pub type Edge = bounds.Edge
pub type Verdict = bounds.Verdict

// Only claims use this.
pub type Fraction = fraction.Fraction
