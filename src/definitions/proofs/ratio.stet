// The laws of arithmetic on ratios that the other proofs use.
part of ratio

pub proof fn equals_is_transitive(a: Ratio, b: Ratio, c: Ratio) {
  claim if a.equals(b) and b.equals(c) { a.equals(c) }
}

// Ratios that are all parts of one whole add up as those parts do.
pub proof fn sum_of_parts(ratios: [Ratio], parts: [Int], whole: Int) {
  require whole > 0, ratios.size == parts.size
  require every at, each in ratios { each.top * whole == parts[at] * each.bottom }

  claim sum_of(ratios).top * whole == parts.sum() * sum_of(ratios).bottom
  claim fit_in_one(ratios) == (parts.sum() <= whole)

  if ratios.size > 0 {
    sum_of_parts(ratios[..ratios.size - 1], parts[..parts.size - 1], whole)
  }
}

// If those parts add up to more than the whole, what's over is the ratios' excess.
pub proof fn excess_of_parts(ratios: [Ratio], used: Int, whole: Int, excess: Ratio) {
  require used > whole > 0, sum_of(ratios).top * whole == used * sum_of(ratios).bottom
  require excess.top * whole == (used - whole) * excess.bottom

  claim exceed_one_by(ratios, excess)
}

// The order of the terms doesn't change a sum.
pub proof fn order_keeps_fit(a: [Ratio], b: [Ratio]) {
  require is_permutation(a, b)

  claim fit_in_one(a) == fit_in_one(b)

  // Over one denominator, these are sums of whole numbers, which can be put in any order.
  whole = sum_of(a).bottom
  bottoms_divide(a)
  sum_over(a, whole)
  sum_over(b, whole)
}

pub proof fn order_keeps_sum(a: [Ratio], b: [Ratio]) {
  require is_permutation(a, b)

  claim sum_of(a).equals(sum_of(b))

  whole = sum_of(a).bottom
  bottoms_divide(a)
  sum_of_parts(a, a.map(each => each.top * (whole / each.bottom)), whole)
  sum_of_parts(b, b.map(each => each.top * (whole / each.bottom)), whole)
}

pub proof fn order_keeps_excess(a: [Ratio], b: [Ratio], excess: Ratio) {
  require is_permutation(a, b)

  claim if exceed_one_by(a, excess) { exceed_one_by(b, excess) }

  order_keeps_sum(b, a)
}

pub proof fn smaller_sum(a: [Ratio], b: [Ratio]) {
  require a.size == b.size, every at, each in a { each.is_at_most(b[at]) }

  claim sum_of(a).is_at_most(sum_of(b))

  last = a.size - 1
  if last >= 0 {
    smaller_sum(a[..last], b[..last])
    smaller_terms(sum_of(a[..last]), a[last], sum_of(b[..last]), b[last])
  }
}

pub proof fn smaller_terms(a: Ratio, b: Ratio, larger_a: Ratio, larger_b: Ratio) {
  require a.is_at_most(larger_a), b.is_at_most(larger_b)

  claim a.plus(b).is_at_most(larger_a.plus(larger_b))
}

// If each term gains a multiple of another, the sum gains that multiple of their sum.
pub proof fn sum_of_gains(after: [Ratio], before: [Ratio], gains: [Ratio], factor: Ratio) {
  require after.size == before.size, gains.size == before.size
  require every at, each in after { each.equals(before[at].plus(factor.times(gains[at]))) }

  claim sum_of(after).equals(sum_of(before).plus(factor.times(sum_of(gains))))

  last = after.size - 1
  if last >= 0 {
    sum_of_gains(after[..last], before[..last], gains[..last], factor)
    (a, b) = (sum_of(before[..last]), sum_of(gains[..last]))
    equal_sum(
      sum_of(after),
      sum_of(after[..last]),
      after[last],
      a.plus(factor.times(b)),
      before[last].plus(factor.times(gains[last])),
    )
    gains_add_up(sum_of(after), a, b, before[last], gains[last], factor)
  }
}

proof fn gains_add_up(sum: Ratio, a: Ratio, b: Ratio, c: Ratio, d: Ratio, factor: Ratio) {
  require sum.equals(a.plus(factor.times(b)).plus(c.plus(factor.times(d))))

  claim sum.equals(a.plus(c).plus(factor.times(b.plus(d))))
}

// Two lists differ only in that one has 0 at a position.
pub proof fn sum_without(all: [Ratio], rest: [Ratio], gone: Int) {
  require all.size == rest.size, 0 <= gone < all.size
  require every at, each in rest {
    each == if at == gone { ratio(0, 1) } else { all[at] }
  }

  claim sum_of(all).equals(sum_of(rest).plus(all[gone]))

  last = all.size - 1
  if gone < last {
    sum_without(all[..last], rest[..last], gone)
    terms_swap(sum_of(all[..last]), sum_of(rest[..last]), all[gone], all[last])
  }
}

proof fn terms_swap(sum: Ratio, a: Ratio, b: Ratio, c: Ratio) {
  require sum.equals(a.plus(b))

  claim sum.plus(c).equals(a.plus(c).plus(b))
}

pub proof fn zero_sum(ratios: [Ratio]) {
  claim (sum_of(ratios).top == 0) == every each in ratios { each.top == 0 }

  if ratios.size > 0 { zero_sum(ratios[..ratios.size - 1]) }
}

// Taking away what was added gives back the rest.
pub proof fn minus_undoes_plus(after: Ratio, before: Ratio, rest: Ratio, part: Ratio) {
  require before.equals(rest.plus(part)), after.equals(before.minus(part))

  claim after.equals(rest)
}

pub proof fn plus_undoes_minus(whole: Ratio, part: Ratio) {
  require part.is_at_most(whole)

  claim part.plus(whole.minus(part)).equals(whole)
}

pub proof fn times_undoes_over(a: Ratio, divisor: Ratio) {
  require divisor.top > 0

  claim a.over(divisor).times(divisor).equals(a)
}

pub proof fn difference_is_smaller(difference: Ratio, a: Ratio, b: Ratio) {
  require difference.equals(a.minus(b))

  claim difference.is_at_most(a)
}

pub proof fn plus_associates(a: Ratio, b: Ratio, c: Ratio) {
  claim a.plus(b).plus(c) == a.plus(b.plus(c))
}

pub proof fn times_distributes(factor: Ratio, a: Ratio, b: Ratio) {
  claim factor.times(a.plus(b)).equals(factor.times(a).plus(factor.times(b)))
}

pub proof fn part_of_sum(sum: Ratio, rest: Ratio, part: Ratio) {
  require sum.equals(rest.plus(part))

  claim part.is_at_most(sum) and rest.is_at_most(sum)
}

proof fn sum_over(ratios: [Ratio], whole: Int) {
  require whole > 0, every each in ratios { whole % each.bottom == 0 }

  claim fit_in_one(ratios) == (ratios.sum(each => each.top * (whole / each.bottom)) <= whole)

  sum_of_parts(ratios, ratios.map(each => each.top * (whole / each.bottom)), whole)
}

proof fn bottoms_divide(ratios: [Ratio]) {
  claim every each in ratios { sum_of(ratios).bottom % each.bottom == 0 }

  if ratios.size > 0 { bottoms_divide(ratios[..ratios.size - 1]) }
}

// No term is negative, so if they all fit in 1, then so does each, and so do the last few.
pub proof fn each_fits(ratios: [Ratio]) {
  require fit_in_one(ratios)

  claim every each in ratios { each.top <= each.bottom }

  if ratios.size > 0 { each_fits(ratios[..ratios.size - 1]) }
}

pub proof fn rest_fit(ratios: [Ratio], from: Int) {
  require fit_in_one(ratios), 0 <= from <= ratios.size

  claim fit_in_one(ratios[from..])

  whole = sum_of(ratios).bottom
  bottoms_divide(ratios)
  sum_over(ratios, whole)
  sum_over(ratios[from..], whole)
  sum_join(ratios[..from], ratios[from..], each => each.top * (whole / each.bottom))
}

// Multiplying each term by a factor multiplies the sum by it.
pub proof fn scaled_sum(scaled: [Ratio], ratios: [Ratio], factor: Ratio) {
  require scaled.size == ratios.size
  require every at, each in scaled { each.equals(ratios[at].times(factor)) }

  claim sum_of(scaled).equals(sum_of(ratios).times(factor))

  if ratios.size > 0 {
    scaled_sum(scaled[..scaled.size - 1], ratios[..ratios.size - 1], factor)
  }
}

pub proof fn part_of(part: Ratio, share: Ratio, whole: Ratio) {
  require part.equals(share.times(whole)), share.top <= share.bottom

  claim part.is_at_most(whole)
}

// These say that it makes no difference whether a ratio is in lowest terms.

pub proof fn equal_terms_fit(a: [Ratio], b: [Ratio]) {
  require a.size == b.size, every at, each in a { each.equals(b[at]) }

  claim fit_in_one(a) == fit_in_one(b)

  scaled_sum(a, b, ratio(1, 1))
}

pub proof fn equal_gains(
  own: Ratio,
  passed: Ratio,
  onward: Ratio,
  same_own: Ratio,
  same_passed: Ratio,
  same_onward: Ratio,
) {
  require own.equals(same_own), passed.equals(same_passed), onward.equals(same_onward)

  claim own.plus(passed.times(onward)).equals(same_own.plus(same_passed.times(same_onward)))
}

pub proof fn equals_compare_alike(a: Ratio, b: Ratio, same_a: Ratio, same_b: Ratio) {
  require a.equals(same_a), b.equals(same_b)

  claim a.is_at_most(b) == same_a.is_at_most(same_b)
}

pub proof fn equal_sum(sum: Ratio, a: Ratio, b: Ratio, same_a: Ratio, same_b: Ratio) {
  require sum.equals(a.plus(b)), a.equals(same_a), b.equals(same_b)

  claim sum.equals(same_a.plus(same_b))
}

pub proof fn equal_difference(difference: Ratio, a: Ratio, b: Ratio, same_a: Ratio, same_b: Ratio) {
  require difference.equals(a.minus(b)), a.equals(same_a), b.equals(same_b)

  claim difference.equals(same_a.minus(same_b))
}

pub proof fn equal_product(product: Ratio, a: Ratio, b: Ratio, same_a: Ratio, same_b: Ratio) {
  require product.equals(a.times(b)), a.equals(same_a), b.equals(same_b)

  claim product.equals(same_a.times(same_b))
}

pub proof fn equal_quotient(quotient: Ratio, a: Ratio, b: Ratio, same_a: Ratio, same_b: Ratio) {
  require quotient.equals(a.over(b)), a.equals(same_a), b.equals(same_b)

  claim quotient.equals(same_a.over(same_b))
}

pub proof fn equal_over_rest(spread: Ratio, a: Ratio, b: Ratio, same_a: Ratio, same_b: Ratio) {
  require spread.equals(a.over_rest(b)), a.equals(same_a), b.equals(same_b)

  claim spread.equals(same_a.over_rest(same_b))
}

// Dividing by 1 - 0 changes nothing.
pub proof fn nothing_is_lost(a: Ratio, b: Ratio) {
  claim a.over_rest(b.times(ratio(0, 1))).equals(a)
}
