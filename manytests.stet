// Decides which of many hypotheses to reject while controlling false discoveries.

pub module

import ./src/fraction

// An exact fraction of any size, which is never negative.
pub type Fraction = fraction.Fraction

// Why Fraction.parse or Fraction.from_float refused a number.
pub type BadNumber = fraction.BadNumber
