// Why it makes no difference to a test whether its share is in lowest terms.
part of threshold

// It makes no difference whether a share is in lowest terms.
pub proof fn clears_as(p: Fraction, share: Fraction, top: Int, bottom: Int, allowance: Fraction) {
  require top > 0, bottom > 0, share.top() * bottom == top * share.bottom()

  claim clears(p, as_ratio(share), allowance) == is_within_share(p, top, bottom, allowance)
}

pub proof fn equal_shares_face_alike(
  threshold: Fraction?,
  a: Ratio,
  b: Ratio,
  allowance: Fraction,
) {
  require a.equals(b)

  claim is_threshold(threshold, a, allowance) == is_threshold(threshold, b, allowance)
}

pub proof fn equal_shares_clear_alike(p: Fraction, a: Ratio, b: Ratio, allowance: Fraction) {
  require a.equals(b)

  claim clears(p, a, allowance) == clears(p, b, allowance)
}

// Comparing p with a threshold is the same as comparing it with that share of the allowance.
pub proof fn meets_by_share(p: Fraction, threshold: Fraction?, share: Ratio, allowance: Fraction) {
  require is_threshold(threshold, share, allowance)

  claim (threshold is some(limit) and within(p, limit)) == clears(p, share, allowance)

  if threshold is some(limit) {
    compares_as(limit, share.top * allowance.top(), share.bottom * allowance.bottom(), p)
  }
}

pub proof fn equal_shares_need_alike(
  p: Fraction,
  share: Ratio,
  q: Fraction,
  other: Ratio,
  a: Ratio,
  b: Ratio,
) {
  require share.equals(a), other.equals(b)

  claim needs_no_more(p, share, q, other) == needs_no_more(p, a, q, b)

  prove every allowance: Fraction {
    clears(p, share, allowance) == clears(p, a, allowance)
      and clears(q, other, allowance) == clears(q, b, allowance)
  } by {
    // The same reason holds on both sides.
    equal_shares_clear_alike(p, share, a, allowance)
    equal_shares_clear_alike(q, other, b, allowance)
  }
}
