// The test of one hypothesis, which holds some share of the allowance. A procedure decides by
// `threshold` and `meets`, and adjusts by `lowest_allowance`.
part proofs/threshold

import ./definitions/ratio { Ratio }
import ./fraction { Fraction, as_ratio, compares_as, is_proper, within }

// Returns the largest p-value that this share rejects. With no share there's no threshold at all,
// since a threshold of 0 would let a p-value of 0 through a closed gate.
pub fn threshold(share: Fraction, allowance: Fraction) -> Fraction? {
  claim is_threshold(result, as_ratio(share), allowance)
  claim (result is none) == (share.top() == 0)
  claim if result is some(limit) {
    every p: Fraction { within(p, limit) == clears(p, as_ratio(share), allowance) }
  }

  if share.is_zero() { return none }
  limit = share.mul(allowance)
  prove every p: Fraction { within(p, limit) == clears(p, as_ratio(share), allowance) } by {
    compares_as(limit, share.top() * allowance.top(), share.bottom() * allowance.bottom(), p)
  }

  limit
}

pub fn meets(p: Fraction, threshold: Fraction?) -> Bool {
  threshold is some(limit) and p.is_at_most(limit)
}

// Returns the lowest allowance at which p meets this share's threshold, or 1 if none below 1 does.
pub fn lowest_allowance(p: Fraction, share: Fraction) -> Fraction {
  claim result.top() <= result.bottom()
  claim every allowance: Fraction {
    if is_proper(allowance) {
      within(result, allowance) == clears(p, as_ratio(share), allowance)
    }
  }

  if share.is_at_most(p) { Fraction(1) } else { needed_allowance(p, share) }
}

// Returns the allowance at which p just meets this share's threshold, even if that's above 1.
pub fn needed_allowance(p: Fraction, share: Fraction) -> Fraction {
  require not share.is_zero()
  claim every allowance: Fraction {
    within(result, allowance) == clears(p, as_ratio(share), allowance)
  }

  needed = p.div(share)
  prove every allowance: Fraction {
    within(needed, allowance) == clears(p, as_ratio(share), allowance)
  } by {
    compares_as(needed, p.top() * share.bottom(), p.bottom() * share.top(), allowance)
  }

  needed
}

// Whether p is at most top / bottom of the allowance.
pub spec fn is_within_share(p: Fraction, top: Int, bottom: Int, allowance: Fraction) -> Bool {
  opaque
  p.top() * (bottom * allowance.bottom()) <= (top * allowance.top()) * p.bottom()
}

// Whether there's a share, and p is at most that share of the allowance.
pub spec fn clears(p: Fraction, share: Ratio, allowance: Fraction) -> Bool {
  share.top > 0 and is_within_share(p, share.top, share.bottom, allowance)
}

// Whether the threshold is exactly this share of the allowance, and is none if there's no share.
pub spec fn is_threshold(threshold: Fraction?, share: Ratio, allowance: Fraction) -> Bool {
  opaque
  limit = threshold else return share.top == 0
  share.top > 0 and as_ratio(limit).equals(share.times(as_ratio(allowance)))
}

// Whether p meets its share at every allowance at which q meets the other.
pub spec fn needs_no_more(p: Fraction, share: Ratio, q: Fraction, other: Ratio) -> Bool {
  opaque
  every allowance: Fraction {
    if clears(q, other, allowance) { clears(p, share, allowance) }
  }
}
