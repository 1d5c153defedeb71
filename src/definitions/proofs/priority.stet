// Why the order of priorities is consistent, and puts first whichever needs the least allowance.
part of priority

pub proof fn precedes_is_transitive(a: SpecPriority, b: SpecPriority, c: SpecPriority) {
  about a.precedes(b), b.precedes(c)
  claim if a.precedes(b) and b.precedes(c) { a.precedes(c) }
}

pub proof fn equal_priorities_go_alike(
  a: SpecPriority,
  b: SpecPriority,
  same_a: SpecPriority,
  same_b: SpecPriority,
) {
  require a.equals(same_a), b.equals(same_b)

  claim a.precedes(b) == same_a.precedes(same_b)
}

pub proof fn one_rate_keeps_order(a: SpecPriority, b: SpecPriority, rate: Ratio) {
  require rate.top > 0, a.precedes(b)

  claim a.over(rate).precedes(b.over(rate))

  prove a.amount.over(rate).is_at_most(b.amount.over(rate)) == a.amount.is_at_most(b.amount)
}

pub proof fn first_needs_no_more(a: Hypothesis, share: Ratio, b: Hypothesis, other: Ratio) {
  require goes_first(a, share, b, other)

  claim needs_no_more(a.p, share, b.p, other)

  prove every level: Fraction {
    if clears(b.p, other, level) { clears(a.p, share, level) }
  } by {
    need_is_lowest_level(a.p, share, level)
    need_is_lowest_level(b.p, other, level)
    prove as_ratio(a.p).over(share).is_at_most(as_ratio(b.p).over(other))
  }
}

proof fn need_is_lowest_level(p: Fraction, share: Ratio, level: Fraction) {
  require share.top > 0

  claim clears(p, share, level) == as_ratio(p).over(share).is_at_most(as_ratio(level))
}
