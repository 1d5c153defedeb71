// Why a balance has the rate of the definition, and passes on what that says.
part of stage

// It makes no difference whether t, W and L are in lowest terms.
pub proof fn balance_is_exact(balance: Balance, truncation: Ratio, total: Ratio, left: Ratio) {
  require balance.is_of(truncation, total, left)

  claim as_ratio(balance.rate).equals(part_per_weight(truncation, total, left))
  claim as_ratio(balance.passed).equals(part_passed(truncation, total, left))

  (t, w, l) = (as_ratio(balance.truncation), as_ratio(balance.total), as_ratio(balance.left))
  if left.top > 0 {
    one = ratio(1, 1)
    prove l.top > 0
    fixed = one.minus(truncation).over(total)
    equal_difference(one.minus(t), one, t, one, truncation)
    equal_quotient(one.minus(t).over(w), one.minus(t), w, one.minus(truncation), total)
    equal_quotient(t.over(l), t, l, truncation, left)
    equal_difference(w.minus(l), w, l, total, left)
    equal_sum(as_ratio(balance.rate), t.over(l), one.minus(t).over(w), truncation.over(left), fixed)
    equal_product(
      as_ratio(balance.passed),
      one.minus(t).over(w),
      w.minus(l),
      fixed,
      total.minus(left),
    )
  }
}

// Either t or 1 - t is above 0, so whatever is left holds something.
proof fn something_is_held(rate: Ratio, t: Ratio, w: Ratio, l: Ratio) {
  require w.top > 0, l.top > 0, rate.equals(t.over(l).plus(ratio(1, 1).minus(t).over(w)))

  claim rate.top > 0
}
