// Plain arithmetic on fractions, for claims. It's never compiled, and shares nothing with the code
// that it judges.
part proofs/ratio

// Unlike a Fraction, a ratio needn't be in lowest terms, so compare two with `equals`.
pub spec data Ratio { top: Int, bottom: Int } where top >= 0 and bottom > 0

// A spec function needs a value for every input, so this is 0 where the numbers make no ratio.
pub spec fn ratio(top: Int, bottom: Int) -> Ratio {
  if top >= 0 and bottom > 0 { Ratio { top, bottom } } else { Ratio { top: 0, bottom: 1 } }
}

pub spec fn Ratio.equals(self, other: Ratio) -> Bool {
  opaque
  @top * other.bottom == other.top * @bottom
}

pub spec fn Ratio.is_at_most(self, other: Ratio) -> Bool {
  opaque
  @top * other.bottom <= other.top * @bottom
}

pub spec fn Ratio.plus(self, other: Ratio) -> Ratio {
  opaque
  Ratio { top: @top * other.bottom + other.top * @bottom, bottom: @bottom * other.bottom }
}

// This is 0 if the other is larger.
pub spec fn Ratio.minus(self, other: Ratio) -> Ratio {
  opaque
  ratio(@top * other.bottom - other.top * @bottom, @bottom * other.bottom)
}

// This is 0 if the divisor is.
pub spec fn Ratio.over(self, divisor: Ratio) -> Ratio {
  opaque
  ratio(@top * divisor.bottom, @bottom * divisor.top)
}

pub spec fn Ratio.times(self, other: Ratio) -> Ratio {
  opaque
  Ratio { top: @top * other.top, bottom: @bottom * other.bottom }
}

// Returns self / (1 - lost), or 0 if all is lost.
pub spec fn Ratio.over_rest(self, lost: Ratio) -> Ratio {
  opaque
  ratio(@top * lost.bottom, @bottom * (lost.bottom - lost.top))
}

pub spec fn sum_of(ratios: [Ratio]) -> Ratio {
  last = ratios.last() else return ratio(0, 1)
  sum_of(ratios[..ratios.size - 1]).plus(last)
}

pub spec fn fit_in_one(ratios: [Ratio]) -> Bool {
  opaque
  sum_of(ratios).top <= sum_of(ratios).bottom
}

// Whether the ratios add up to more than 1, by exactly this excess.
pub spec fn exceed_one_by(ratios: [Ratio], excess: Ratio) -> Bool {
  opaque
  excess.top > 0 and sum_of(ratios).equals(ratio(1, 1).plus(excess))
}
