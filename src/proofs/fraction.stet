// How fractions compare.
part of fraction

pub proof fn within_is_transitive(a: Fraction, b: Fraction, c: Fraction) {
  about within(a, b), within(b, c)
  claim if within(a, b) and within(b, c) { within(a, c) }
}

// A fraction that equals top / bottom compares with any other as that ratio does.
pub proof fn compares_as(value: Fraction, top: Int, bottom: Int, other: Fraction) {
  require bottom > 0, value.top() * bottom == top * value.bottom()

  claim within(value, other) == (top * other.bottom() <= other.top() * bottom)
  claim within(other, value) == (other.top() * bottom <= top * other.bottom())
}
