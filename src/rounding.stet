// Rounds adjusted values for a paper, without making any of them contradict its verdict.
import big { Nat }
import ./fraction { Fraction }
import ./report { Step }

pub type Places = Int where 1 <= it <= 15

pub fn round_adjusted(edit trace: List<Step>, places: Places, allowance: Fraction) {
  for edit step in trace { step.adjusted = round(step.adjusted, places, allowance) }
}

// Returns the nearest number with this many decimal places, and a half goes up. But if that's
// across the allowance from the value, it rounds the other way.
fn round(value: Fraction, places: Places, allowance: Fraction) -> Fraction {
  scale = Nat.from_u64(u64(10.pow(places)))
  units = value.numerator.mul(scale).div_rem(value.denominator) else panic("a denominator is zero")
  down = units.quotient
  up = down.add(Nat.from_u64(1))
  goes_up = units.remainder.add(units.remainder).compare(value.denominator) >= 0

  nearest = Fraction.of(if goes_up { up } else { down }, scale)
  if nearest.is_at_most(allowance) == value.is_at_most(allowance) { return nearest }
  Fraction.of(if goes_up { down } else { up }, scale)
}
