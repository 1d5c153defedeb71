// Why rounding keeps the rules of a trace.
part of rounding

pub proof fn keeps_the_rules(exact: [Step], rounded: [Step], places: Int, allowance: Fraction) {
  require is_rounded(exact, rounded, places, allowance), is_proper(allowance)
  require goes_by_thresholds(exact), rises_to_one(exact)

  claim traced(rounded) == traced(exact)
  claim goes_by_thresholds(rounded) and rises_to_one(rounded)

  // No value crosses the allowance, so each still agrees with its verdict.
  claim every at, step in rounded {
    within(step.adjusted, allowance) == within(exact[at].adjusted, allowance)
  }

  prove every at, step in rounded { step.adjusted.top() <= step.adjusted.bottom() } by {
    stops_at_one(exact[at].adjusted, step.adjusted, places, allowance)
  }

  prove every at in 1..rounded.size { within(rounded[at - 1].adjusted, rounded[at].adjusted) } by {
    keeps_order(
      exact[at - 1].adjusted,
      exact[at].adjusted,
      rounded[at - 1].adjusted,
      rounded[at].adjusted,
      places,
      allowance,
    )
  }
}

pub proof fn keeps_the_discoveries(
  exact: [Step],
  rounded: [Step],
  places: Int,
  allowance: Fraction,
) {
  require is_rounded(exact, rounded, places, allowance)

  claim rejected_labels(rounded) == rejected_labels(exact)

  last = exact.size - 1
  if last >= 0 {
    keeps_the_discoveries(exact[..last], rounded[..last], places, allowance)
  }
}

pub proof fn each_is_listed_once(exact: [Step], rounded: [Step], places: Int) {
  require exact.size == rounded.size, rounded.all_distinct(step => step.label)

  spec listed = not_nearest(exact, rounded, places)
  claim listed.all_distinct(label => label)
  claim every label in listed {
    any step in rounded { step.label == label }
  }

  claim every at, step in rounded {
    listed.has(step.label) == not is_nearest(exact[at].adjusted, step.adjusted, places)
  }

  last = exact.size - 1
  if last >= 0 { each_is_listed_once(exact[..last], rounded[..last], places) }
}

proof fn stops_at_one(exact: Fraction, rounded: Fraction, places: Int, allowance: Fraction) {
  require rounds_to(exact, rounded, places, allowance)
  require exact.top() <= exact.bottom(), is_proper(allowance)

  claim rounded.top() <= rounded.bottom()

  scale = 10.power(places)
  prove nearest_units(exact, scale) <= scale
  prove whole_units(allowance, scale) < scale
}

pub proof fn keeps_order(
  a: Fraction,
  b: Fraction,
  rounded_a: Fraction,
  rounded_b: Fraction,
  places: Int,
  allowance: Fraction,
) {
  require rounds_to(a, rounded_a, places, allowance), rounds_to(b, rounded_b, places, allowance)
  require within(a, b)

  claim within(rounded_a, rounded_b)

  scale = 10.power(places)
  units_keep_order(a, b, scale)
  units_by_division(rounded_b, scale, rounded_units(b, scale, allowance), 0)
  units_are_within(rounded_a, rounded_units(a, scale, allowance), scale, rounded_b)
}

proof fn units_by_division(value: Fraction, scale: Int, quotient: Int, remainder: Int) {
  require scale > 0, 0 <= remainder < value.bottom()
  require value.top() * scale == quotient * value.bottom() + remainder

  claim whole_units(value, scale) == quotient
  claim nearest_units(value, scale)
    == if 2 * remainder >= value.bottom() { quotient + 1 } else { quotient }
}

proof fn units_keep_order(a: Fraction, b: Fraction, scale: Int) {
  require scale > 0

  claim if within(a, b) { whole_units(a, scale) <= whole_units(b, scale) }
  claim if within(a, b) { nearest_units(a, scale) <= nearest_units(b, scale) }

  if within(a, b) {
    quotients_keep_order(a.top() * scale, a.bottom(), b.top() * scale, b.bottom())
    quotients_keep_order(
      2 * a.top() * scale + a.bottom(),
      2 * a.bottom(),
      2 * b.top() * scale + b.bottom(),
      2 * b.bottom(),
    )
  }
}

proof fn quotients_keep_order(a: Int, b: Int, c: Int, d: Int) {
  require a >= 0, b > 0, c >= 0, d > 0, a * d <= c * b

  claim a / b <= c / d
}

proof fn units_are_within(value: Fraction, units: Int, scale: Int, limit: Fraction) {
  require scale > 0, is_units(value, units, scale)

  claim within(value, limit) == (units <= whole_units(limit, scale))
}
