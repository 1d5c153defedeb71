// The test of one hypothesis, which holds some share of the allowance. A procedure decides by
// `threshold` and `meets`, and adjusts by `lowest_allowance`.
import ./definitions/ratio { Ratio }
import ./fraction { Fraction, as_ratio, compares_as, is_proper, within }

// Returns the largest p-value that this share rejects. With no share there's no threshold at all,
// since a threshold of 0 would let a p-value of 0 through a closed gate.
pub fn threshold(share: Fraction, allowance: Fraction) -> Fraction? {
  claim is_threshold(result, as_ratio(share), allowance)
  claim (result is none) == (share.top() == 0)
  claim if result is some(limit) {
    every p: Fraction { within(p, limit) == passes(p, share, allowance) }
  }

  if share.is_zero() { return none }
  limit = share.mul(allowance)
  prove every p: Fraction { within(p, limit) == passes(p, share, allowance) } by {
    compares_as(limit, share.top() * allowance.top(), share.bottom() * allowance.bottom(), p)
  }

  limit
}

pub fn meets(p: Fraction, threshold: Fraction?) -> Bool {
  threshold is some(limit) and p.is_at_most(limit)
}

// Returns the lowest allowance at which p meets this share's threshold, or 1 if none below 1 does.
pub fn lowest_allowance(p: Fraction, share: Fraction) -> Fraction {
  claim result.top() <= result.bottom()
  claim every allowance: Fraction {
    if is_proper(allowance) { within(result, allowance) == passes(p, share, allowance) }
  }

  if share.is_at_most(p) { Fraction(1) } else { needed_allowance(p, share) }
}

// Returns the allowance at which p just meets this share's threshold, even if that's above 1.
pub fn needed_allowance(p: Fraction, share: Fraction) -> Fraction {
  require not share.is_zero()
  claim every allowance: Fraction { within(result, allowance) == passes(p, share, allowance) }

  needed = p.div(share)
  prove every allowance: Fraction { within(needed, allowance) == passes(p, share, allowance) } by {
    compares_as(needed, p.top() * share.bottom(), p.bottom() * share.top(), allowance)
  }

  needed
}

// Whether p is at most top / bottom of the allowance.
pub spec fn is_within_share(p: Fraction, top: Int, bottom: Int, allowance: Fraction) -> Bool {
  opaque
  p.top() * (bottom * allowance.bottom()) <= (top * allowance.top()) * p.bottom()
}

// Whether there's a share, and p is at most that share of the allowance.
pub spec fn passes(p: Fraction, share: Fraction, allowance: Fraction) -> Bool {
  share.top() > 0 and is_within_share(p, share.top(), share.bottom(), allowance)
}

// It makes no difference whether a share is in lowest terms.
pub proof fn passes_as(p: Fraction, share: Fraction, top: Int, bottom: Int, allowance: Fraction) {
  require top > 0, bottom > 0, share.top() * bottom == top * share.bottom()

  claim passes(p, share, allowance) == is_within_share(p, top, bottom, allowance)
}

// Whether the threshold is exactly this share of the allowance, and is none if there's no share.
pub spec fn is_threshold(threshold: Fraction?, share: Ratio, allowance: Fraction) -> Bool {
  opaque
  limit = threshold else return share.top == 0
  share.top > 0 and as_ratio(limit).equals(share.times(as_ratio(allowance)))
}

// `passes`, for a share that a definition gives.
pub spec fn clears(p: Fraction, share: Ratio, allowance: Fraction) -> Bool {
  share.top > 0 and is_within_share(p, share.top, share.bottom, allowance)
}

pub proof fn equal_shares_face_alike(
  threshold: Fraction?,
  a: Ratio,
  b: Ratio,
  allowance: Fraction,
) {
  require a.equals(b)

  claim is_threshold(threshold, a, allowance) == is_threshold(threshold, b, allowance)
}

pub proof fn equal_shares_clear_alike(p: Fraction, a: Ratio, b: Ratio, allowance: Fraction) {
  require a.equals(b)

  claim clears(p, a, allowance) == clears(p, b, allowance)
}

// Whether p meets its share at every allowance at which q meets the other.
pub spec fn needs_no_more(p: Fraction, share: Ratio, q: Fraction, other: Ratio) -> Bool {
  opaque
  every allowance: Fraction {
    if clears(q, other, allowance) { clears(p, share, allowance) }
  }
}

// Comparing p with a threshold is the same as comparing it with that share of the allowance.
pub proof fn meets_by_share(p: Fraction, threshold: Fraction?, share: Ratio, allowance: Fraction) {
  require is_threshold(threshold, share, allowance)

  claim (threshold is some(limit) and within(p, limit)) == clears(p, share, allowance)

  if threshold is some(limit) {
    compares_as(limit, share.top * allowance.top(), share.bottom * allowance.bottom(), p)
  }
}

pub proof fn equal_shares_need_alike(
  p: Fraction,
  share: Ratio,
  q: Fraction,
  other: Ratio,
  a: Ratio,
  b: Ratio,
) {
  require share.equals(a), other.equals(b)

  claim needs_no_more(p, share, q, other) == needs_no_more(p, a, q, b)

  prove every allowance: Fraction {
    clears(p, share, allowance) == clears(p, a, allowance)
      and clears(q, other, allowance) == clears(q, b, allowance)
  } by {
    // The same reason holds on both sides.
    equal_shares_clear_alike(p, share, a, allowance)
    equal_shares_clear_alike(q, other, b, allowance)
  }
}
