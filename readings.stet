// Computes with readings such as "<0.5" and ">2,000", which an instrument gives when a value is
// beyond what it can detect or measure.

pub module

import ./number
import ./fraction

pub type Digits = number.Digits

pub type NumberError = number.NumberError

pub type Fraction = fraction.Fraction

pub type Number = number.Number
