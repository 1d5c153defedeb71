// Plain arithmetic on fractions, for claims. It's never compiled, and shares nothing with the code
// that it judges.

// Unlike a Fraction, a ratio needn't be in lowest terms, so compare two with `equals`.
pub spec data Ratio { top: Int, bottom: Int } where top >= 0 and bottom > 0

// A spec function needs a value for every input, so this is 0 where the numbers make no ratio.
pub spec fn ratio(top: Int, bottom: Int) -> Ratio {
  if top >= 0 and bottom > 0 { Ratio { top, bottom } } else { Ratio { top: 0, bottom: 1 } }
}

pub spec fn Ratio.equals(self, other: Ratio) -> Bool {
  opaque
  @top * other.bottom == other.top * @bottom
}

pub spec fn Ratio.is_at_most(self, other: Ratio) -> Bool {
  opaque
  @top * other.bottom <= other.top * @bottom
}

pub spec fn Ratio.plus(self, other: Ratio) -> Ratio {
  opaque
  Ratio { top: @top * other.bottom + other.top * @bottom, bottom: @bottom * other.bottom }
}

pub spec fn Ratio.times(self, other: Ratio) -> Ratio {
  opaque
  Ratio { top: @top * other.top, bottom: @bottom * other.bottom }
}

// Returns self / (1 - lost), or 0 if all is lost.
pub spec fn Ratio.over_rest(self, lost: Ratio) -> Ratio {
  opaque
  ratio(@top * lost.bottom, @bottom * (lost.bottom - lost.top))
}

pub spec fn sum_of(ratios: [Ratio]) -> Ratio {
  last = ratios.last() else return ratio(0, 1)
  sum_of(ratios[..ratios.size - 1]).plus(last)
}

pub spec fn fit_in_one(ratios: [Ratio]) -> Bool {
  opaque
  sum_of(ratios).top <= sum_of(ratios).bottom
}

pub proof fn equals_is_transitive(a: Ratio, b: Ratio, c: Ratio) {
  claim if a.equals(b) and b.equals(c) { a.equals(c) }
}

// Ratios that are all parts of one whole add up as those parts do.
pub proof fn sum_of_parts(ratios: [Ratio], parts: [Int], whole: Int) {
  require whole > 0, ratios.size == parts.size
  require every at, each in ratios { each.top * whole == parts[at] * each.bottom }

  claim sum_of(ratios).top * whole == parts.sum() * sum_of(ratios).bottom
  claim fit_in_one(ratios) == (parts.sum() <= whole)

  if ratios.size > 0 {
    sum_of_parts(ratios[..ratios.size - 1], parts[..parts.size - 1], whole)
  }
}

// The order of the terms doesn't change a sum.
pub proof fn order_keeps_fit(a: [Ratio], b: [Ratio]) {
  require is_permutation(a, b)

  claim fit_in_one(a) == fit_in_one(b)

  whole = sum_of(a).bottom
  bottoms_divide(a)
  sum_over(a, whole)
  sum_over(b, whole)

  // Over one denominator, these are sums of whole numbers, which can be put in any order.
  permutation_sum(a, b, each => each.top * (whole / each.bottom))
}

proof fn sum_over(ratios: [Ratio], whole: Int) {
  require whole > 0, every each in ratios { whole % each.bottom == 0 }

  claim fit_in_one(ratios) == (ratios.sum(each => each.top * (whole / each.bottom)) <= whole)

  sum_of_parts(ratios, ratios.map(each => each.top * (whole / each.bottom)), whole)
}

proof fn bottoms_divide(ratios: [Ratio]) {
  claim every each in ratios { sum_of(ratios).bottom % each.bottom == 0 }

  if ratios.size > 0 { bottoms_divide(ratios[..ratios.size - 1]) }
}

// No term is negative, so if they all fit in 1, then so does each, and so do the last few.
pub proof fn each_fits(ratios: [Ratio]) {
  require fit_in_one(ratios)

  claim every each in ratios { each.top <= each.bottom }

  if ratios.size > 0 { each_fits(ratios[..ratios.size - 1]) }
}

pub proof fn rest_fit(ratios: [Ratio], from: Int) {
  require fit_in_one(ratios), 0 <= from <= ratios.size

  claim fit_in_one(ratios[from..])

  whole = sum_of(ratios).bottom
  bottoms_divide(ratios)
  sum_over(ratios, whole)
  sum_over(ratios[from..], whole)
  sum_join(ratios[..from], ratios[from..], each => each.top * (whole / each.bottom))
}

// Multiplying each term by a factor multiplies the sum by it.
pub proof fn scaled_sum(scaled: [Ratio], ratios: [Ratio], factor: Ratio) {
  require scaled.size == ratios.size
  require every at, each in scaled { each.equals(ratios[at].times(factor)) }

  claim sum_of(scaled).equals(sum_of(ratios).times(factor))

  if ratios.size > 0 {
    scaled_sum(scaled[..scaled.size - 1], ratios[..ratios.size - 1], factor)
  }
}

pub proof fn part_of(part: Ratio, share: Ratio, whole: Ratio) {
  require part.equals(share.times(whole)), share.top <= share.bottom

  claim part.is_at_most(whole)
}

// These say that it makes no difference whether a ratio is in lowest terms.

pub proof fn equal_terms_fit(a: [Ratio], b: [Ratio]) {
  require a.size == b.size, every at, each in a { each.equals(b[at]) }

  claim fit_in_one(a) == fit_in_one(b)

  scaled_sum(a, b, ratio(1, 1))
}

pub proof fn equal_gains(
  own: Ratio,
  passed: Ratio,
  onward: Ratio,
  same_own: Ratio,
  same_passed: Ratio,
  same_onward: Ratio,
) {
  require own.equals(same_own), passed.equals(same_passed), onward.equals(same_onward)

  claim own.plus(passed.times(onward)).equals(same_own.plus(same_passed.times(same_onward)))
}

pub proof fn equal_products(a: Ratio, b: Ratio, same_a: Ratio, same_b: Ratio) {
  claim if a.equals(same_a) and b.equals(same_b) { a.times(b).equals(same_a.times(same_b)) }
}

pub proof fn equal_quotients(a: Ratio, b: Ratio, same_a: Ratio, same_b: Ratio) {
  claim if a.equals(same_a) and b.equals(same_b) { a.over_rest(b).equals(same_a.over_rest(same_b)) }
}

// Dividing by 1 - 0 changes nothing.
pub proof fn nothing_is_lost(a: Ratio, b: Ratio) {
  claim a.over_rest(b.times(ratio(0, 1))).equals(a)
}
