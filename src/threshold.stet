// The test of one hypothesis, which holds some share of the allowance. A procedure decides by
// `threshold` and `meets`, and adjusts by `lowest_allowance`.
import ./fraction { Fraction }

// Returns the largest p-value that this share rejects. With no share there's no threshold at all,
// since a threshold of 0 would let a p-value of 0 through a closed gate.
pub fn threshold(share: Fraction, allowance: Fraction) -> Fraction? {
  if share.is_zero() { none } else { share.mul(allowance) }
}

pub fn meets(p: Fraction, threshold: Fraction?) -> Bool {
  threshold is some(limit) and p.is_at_most(limit)
}

// Returns the lowest allowance at which p meets this share's threshold, or 1 if none below 1 does.
pub fn lowest_allowance(p: Fraction, share: Fraction) -> Fraction {
  if share.is_at_most(p) { Fraction(1) } else { p.div(share) }
}
