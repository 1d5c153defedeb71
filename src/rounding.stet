// Rounds adjusted values for a paper, without making any of them contradict its verdict.
part proofs/rounding

import big { Nat }
import ./fraction { Fraction, is_proper, within }
import ./report { Report, Step, goes_by_thresholds, rejected_labels, rises_to_one, traced }

pub type Places = Int where 1 <= it <= 15

// Returns the labels of the values that were rounded the other way.
pub fn round_adjusted(edit trace: List<Step>, places: Places, allowance: Fraction) -> List<Text> {
  claim is_rounded(old trace, trace, places, allowance)
  claim result == not_nearest(old trace, trace, places)

  var other_way = List<Text>()
  for edit step in trace {
    rounded = round(step.adjusted, places, allowance)
    if not rounded.is_nearest { other_way.push(step.label) }
    step.adjusted = rounded.value
  }

  other_way
}

data Rounded { value: Fraction, is_nearest: Bool }

// Returns the nearest number with this many decimal places, and a half goes up. But if that's
// across the allowance from the value, it rounds the other way.
fn round(value: Fraction, places: Places, allowance: Fraction) -> Rounded {
  claim rounds_to(value, result.value, places, allowance)
  claim result.is_nearest == is_nearest(value, result.value, places)

  scale = Nat.from_u64(u64(10.pow(places)))
  units = value.numerator.mul(scale).div_rem(value.denominator) else panic("a denominator is zero")
  down = units.quotient
  up = down.add(Nat.from_u64(1))
  goes_up = units.remainder.add(units.remainder).compare(value.denominator) >= 0
  proof {
    prove scale.value() == 10.power(places)
    units_by_division(value, scale.value(), down.value(), units.remainder.value())
    units_keep_order(value, allowance, scale.value())
    units_keep_order(allowance, value, scale.value())
  }

  nearest = Fraction.of(if goes_up { up } else { down }, scale)
  proof units_are_within(nearest, nearest_units(value, scale.value()), scale.value(), allowance)
  if nearest.is_at_most(allowance) == value.is_at_most(allowance) {
    return Rounded { value: nearest, is_nearest: true }
  }

  Rounded { value: Fraction.of(if goes_up { down } else { up }, scale), is_nearest: false }
}

// Whether the report has the exact trace, but rounded to any places, and lists the values that
// aren't the nearest.
pub spec fn is_rounded_as_asked(
  report: Report,
  exact: [Step],
  places: Int?,
  allowance: Fraction,
) -> Bool {
  count = places else return report.trace == exact and report.rounded_other_way.is_empty()
  is_rounded(exact, report.trace, count, allowance)
    and report.rounded_other_way == not_nearest(exact, report.trace, count)
}

// Whether each adjusted value is rounded, and nothing else has changed.
pub spec fn is_rounded(exact: [Step], rounded: [Step], places: Int, allowance: Fraction) -> Bool {
  rounded.size == exact.size and every at, step in rounded {
    step == Step { ..exact[at], adjusted: step.adjusted }
      and rounds_to(exact[at].adjusted, step.adjusted, places, allowance)
  }
}

pub spec fn rounds_to(
  exact: Fraction,
  rounded: Fraction,
  places: Int,
  allowance: Fraction,
) -> Bool {
  opaque
  scale = 10.power(places)
  is_units(rounded, rounded_units(exact, scale, allowance), scale)
}

// The labels whose rounded value isn't the nearest number, in the order of the trace.
pub spec fn not_nearest(exact: [Step], rounded: [Step], places: Int) -> [Text] {
  last = min(exact.size, rounded.size) - 1
  if last < 0 { return [] }

  before = not_nearest(exact[..last], rounded[..last], places)
  if is_nearest(exact[last].adjusted, rounded[last].adjusted, places) { return before }
  before + [rounded[last].label]
}

// Whether this is the nearest number with so many places, where a half goes up.
pub spec fn is_nearest(exact: Fraction, rounded: Fraction, places: Int) -> Bool {
  opaque
  scale = 10.power(places)
  is_units(rounded, nearest_units(exact, scale), scale)
}

// These count in units of 1/scale.

// The nearest whole number of units that's on the value's side of the allowance.
spec fn rounded_units(value: Fraction, scale: Int, allowance: Fraction) -> Int {
  nearest = nearest_units(value, scale)
  last_within = whole_units(allowance, scale)
  if within(value, allowance) { min(nearest, last_within) } else { max(nearest, last_within + 1) }
}

// Adds half a unit, and rounds down.
spec fn nearest_units(value: Fraction, scale: Int) -> Int {
  opaque
  (2 * value.top() * scale + value.bottom()) / (2 * value.bottom())
}

spec fn whole_units(value: Fraction, scale: Int) -> Int {
  opaque
  value.top() * scale / value.bottom()
}

spec fn is_units(value: Fraction, units: Int, scale: Int) -> Bool {
  opaque
  value.top() * scale == units * value.bottom()
}
