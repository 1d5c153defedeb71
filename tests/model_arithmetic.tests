// The slow models' own arithmetic, on small numbers. Keep it apart from Fraction, which the models
// check, and from the claims' Ratio, so that one slip can't change both sides.
import manytests { Fraction }

pub data Ratio { top: Int, bottom: Int }

pub fn ratio(top: Int, bottom: Int) -> Ratio {
  common = top.gcd(bottom)
  Ratio { top: top / common, bottom: bottom / common }
}

pub fn Ratio.plus(self, b: Ratio) -> Ratio {
  ratio(@top * b.bottom + b.top * @bottom, @bottom * b.bottom)
}

pub fn Ratio.times(self, b: Ratio) -> Ratio { ratio(@top * b.top, @bottom * b.bottom) }
pub fn Ratio.over(self, b: Ratio) -> Ratio { ratio(@top * b.bottom, @bottom * b.top) }
pub fn Ratio.is_below(self, b: Ratio) -> Bool { @top * b.bottom < b.top * @bottom }
pub fn Ratio.fraction(self) -> Fraction { Fraction(@top, @bottom) }
