// Why later stages of parallel gates can't affect earlier ones. This rests on the definition alone.
part of earlier_stages

// Whether two orders are of the same early hypotheses.
spec fn are_pair(a: [Hypothesis], b: [Hypothesis], stages: [Stage], count: Int) -> Bool {
  is_order(a, stages) and is_order(b, stages) and differ_only_later(a, b, stages, count)
}

// Whether the same early labels are in both lists.
spec fn agree(a: [Text], b: [Text], stages: [Stage], count: Int) -> Bool {
  opaque
  every label in a + b {
    if is_early(stages, count, label) { a.has(label) and b.has(label) }
  }
}

// Whether order[at] clears the share that it holds at its own turn.
spec fn clears_its_turn(order: [Hypothesis], at: Int, stages: [Stage], level: Fraction) -> Bool {
  0 <= at < order.size and clears(order[at].p, share_in(stages, order, at, at), level)
}

proof fn reach_alike(a: [Text], b: [Text], stages: [Stage], count: Int, number: Int) {
  require agree(a, b, stages, count), 0 <= number < count, number < stages.size
  decreases number

  claim reached(stages, a, number) == reached(stages, b, number)
  claim definition.left(stages[number], a) == definition.left(stages[number], b)

  prove every entry in stages[number].weights { is_early(stages, count, entry.0) }

  if number > 0 { reach_alike(a, b, stages, count, number - 1) }
}

// An early label's share depends only on which early ones are rejected.
proof fn share_alike(a: [Text], b: [Text], stages: [Stage], count: Int, label: Text) {
  require agree(a, b, stages, count), is_early(stages, count, label)

  claim share(stages, a, label) == share(stages, b, label)

  if stages.find_where(stage => names(stage, label)) is some(number) {
    reach_alike(a, b, stages, count, number)
  }
}

// Once the same early ones are rejected, what's next in one order still waits in the other.
proof fn next_goes_first(
  a: [Hypothesis],
  b: [Hypothesis],
  i: Int,
  j: Int,
  stages: [Stage],
  count: Int,
) {
  require are_pair(a, b, stages, count), 0 <= i < a.size, 0 <= j < b.size
  require agree(labels(a)[..i], labels(b)[..j], stages, count), is_early(stages, count, b[j].label)

  claim goes_first(a[i], share_in(stages, a, i, i), b[j], share_in(stages, b, j, j))

  label = b[j].label
  share_alike(labels(a)[..i], labels(b)[..j], stages, count, label)
  early_is_present(a, stages, count, label)
  prove not labels(b)[..j].has(label)
  if a.find_where(each => each.label == label) is some(at) {
    prove goes_first(a[i], share_in(stages, a, i, i), a[at], share_in(stages, a, i, at))
  }
}

proof fn early_is_present(order: [Hypothesis], stages: [Stage], count: Int, label: Text) {
  require definition.cover(stages, order), is_early(stages, count, label)

  claim has_label(order, label)
}

proof fn keep_agreeing(a: [Text], b: [Text], i: Int, j: Int, stages: [Stage], count: Int) {
  require 0 <= i < a.size, 0 <= j < b.size, agree(a[..i], b[..j], stages, count)

  claim is_early(stages, count, a[i]) or agree(a[..i + 1], b[..j], stages, count)
  claim is_early(stages, count, b[j]) or agree(a[..i], b[..j + 1], stages, count)
  claim a[i] != b[j] or agree(a[..i + 1], b[..j + 1], stages, count)
}

// Both orders take the early hypotheses in the same sequence. This walks along them from i and j.
proof fn stay_in_step(
  a: [Hypothesis],
  b: [Hypothesis],
  i: Int,
  j: Int,
  at: Int,
  same: Int,
  stages: [Stage],
  count: Int,
) {
  require are_pair(a, b, stages, count), 0 <= i <= at < a.size, 0 <= j <= same < b.size
  require a[at].label == b[same].label, is_early(stages, count, a[at].label)
  require agree(labels(a)[..i], labels(b)[..j], stages, count)
  decreases at - i + same - j

  claim agree(labels(a)[..at], labels(b)[..same], stages, count)

  keep_agreeing(labels(a), labels(b), i, j, stages, count)
  if not is_early(stages, count, a[i].label) {
    stay_in_step(a, b, i + 1, j, at, same, stages, count)
  } else if not is_early(stages, count, b[j].label) {
    stay_in_step(a, b, i, j + 1, at, same, stages, count)
  } else {
    next_goes_first(a, b, i, j, stages, count)
    next_goes_first(b, a, j, i, stages, count)

    // Each goes before the other, so they're the same hypothesis.
    if i < at { stay_in_step(a, b, i + 1, j + 1, at, same, stages, count) }
  }
}

proof fn turns_alike(
  a: [Hypothesis],
  b: [Hypothesis],
  at: Int,
  same: Int,
  stages: [Stage],
  count: Int,
) {
  require are_pair(a, b, stages, count), 0 <= at < a.size, 0 <= same < b.size
  require a[at].label == b[same].label, is_early(stages, count, a[at].label)

  claim agree(labels(a)[..at], labels(b)[..same], stages, count)
  claim a[at].p == b[same].p and share_in(stages, a, at, at) == share_in(stages, b, same, same)

  stay_in_step(a, b, 0, 0, at, same, stages, count)
  share_alike(labels(a)[..at], labels(b)[..same], stages, count, a[at].label)
}

// A later hypothesis only goes ahead of an early one if it needs no more. So it clears its
// share if that does.
proof fn later_ones_clear(
  order: [Hypothesis],
  now: Int,
  next: Int,
  stages: [Stage],
  count: Int,
  level: Fraction,
) {
  require is_in_order(stages, order),
    0 <= now <= next < order.size,
    is_early(stages, count, order[next].label)
  require every k in 0..=next {
    if is_early(stages, count, order[k].label) { clears_its_turn(order, k, stages, level) }
  }

  require every k in now..next { not is_early(stages, count, order[k].label) }

  claim clears_its_turn(order, now, stages, level)

  all = labels(order)
  share_alike(all[..now], all[..next], stages, count, order[next].label)
  first_needs_no_more(
    order[now],
    share_in(stages, order, now, now),
    order[next],
    share_in(stages, order, now, next),
  )
}

proof fn clear_alike(
  a: [Hypothesis],
  b: [Hypothesis],
  at: Int,
  same: Int,
  stages: [Stage],
  count: Int,
  level: Fraction,
) {
  require are_pair(a, b, stages, count), 0 <= at < a.size, 0 <= same < b.size
  require a[at].label == b[same].label, is_early(stages, count, a[at].label)
  require every k in 0..=at { clears_its_turn(a, k, stages, level) }

  claim every k in 0..=same { clears_its_turn(b, k, stages, level) }

  turns_alike(a, b, at, same, stages, count)
  prove every k in 0..=same {
    if is_early(stages, count, b[k].label) { clears_its_turn(b, k, stages, level) }
  } by {
    if k < same {
      prove labels(b)[..same][k] == b[k].label
      if labels(a)[..at].find_where(label => label == b[k].label) is some(twin) {
        turns_alike(a, b, twin, k, stages, count)
      }
    }
  }

  prove every k in 0..=same { clears_its_turn(b, k, stages, level) } by {
    if b[k..=same].find_where(each => is_early(stages, count, each.label)) is some(gap) {
      later_ones_clear(b, k, k + gap, stages, count, level)
    }
  }
}

proof fn adjust_alike(
  a: [Step],
  b: [Step],
  at: Int,
  same: Int,
  stages: [Stage],
  count: Int,
  allowance: Fraction,
  level: Fraction,
) {
  require is_run(a, stages, allowance), is_run(b, stages, allowance), is_proper(level)
  require differ_only_later(traced(a), traced(b), stages, count),
    0 <= at < a.size,
    0 <= same < b.size
  require a[at].label == b[same].label, is_early(stages, count, a[at].label)

  claim within(a[at].adjusted, level) == within(b[same].adjusted, level)

  (first, second) = (traced(a), traced(b))
  if within(a[at].adjusted, level) { clear_alike(first, second, at, same, stages, count, level) }
  if within(b[same].adjusted, level) { clear_alike(second, first, same, at, stages, count, level) }
}

proof fn discovered_alike(
  a: [Step],
  b: [Step],
  stages: [Stage],
  count: Int,
  allowance: Fraction,
  label: Text,
) {
  require is_run(a, stages, allowance), is_run(b, stages, allowance), is_proper(allowance)
  require differ_only_later(traced(a), traced(b), stages, count), is_early(stages, count, label)
  require labels(traced(a))[..rejections(a)].has(label)

  claim labels(traced(b))[..rejections(b)].has(label)

  early_is_present(traced(b), stages, count, label)
  if labels(traced(a))[..rejections(a)].find_where(each => each == label) is some(at)
      and traced(b).find_where(each => each.label == label) is some(same) {
    adjust_alike(a, b, at, same, stages, count, allowance, allowance)
  }
}

proof fn face_alike(a: Fraction?, b: Fraction?, held: Ratio, allowance: Fraction) {
  require is_threshold(a, held, allowance), is_threshold(b, held, allowance)

  claim if a is some(own) {
    b is some(other) and as_ratio(own).equals(as_ratio(other))
  } else {
    b is none
  }
}

pub proof fn early_ones_fare_alike(
  a: [Step],
  b: [Step],
  at: Int,
  same: Int,
  stages: [Stage],
  count: Int,
  allowance: Fraction,
) {
  require is_run(a, stages, allowance), is_run(b, stages, allowance), is_proper(allowance)
  require differ_only_later(traced(a), traced(b), stages, count),
    0 <= at < a.size,
    0 <= same < b.size
  require a[at].label == b[same].label, is_early(stages, count, a[at].label)

  claim fare_alike(a[at], b[same])

  // The two adjusted values are within the same levels, and each is a level unless it's 1.
  (own, other) = (a[at].adjusted, b[same].adjusted)
  if is_proper(own) { adjust_alike(a, b, at, same, stages, count, allowance, own) }
  if is_proper(other) {
    adjust_alike(a, b, at, same, stages, count, allowance, other)
  }

  prove within(own, other) and within(other, own)

  // A discovery has the same turn in both. The rest face what the same discoveries left them.
  held = share_in(stages, traced(a), min(at, rejections(a)), at)
  prove held == share_in(stages, traced(b), min(same, rejections(b)), same) by {
    if a[at].is_rejected {
      turns_alike(traced(a), traced(b), at, same, stages, count)
    } else {
      (found, also) = (labels(traced(a))[..rejections(a)], labels(traced(b))[..rejections(b)])
      prove every label in found {
        if is_early(stages, count, label) { also.has(label) }
      } by {
        discovered_alike(a, b, stages, count, allowance, label)
      }

      prove every label in also {
        if is_early(stages, count, label) { found.has(label) }
      } by {
        discovered_alike(b, a, stages, count, allowance, label)
      }

      share_alike(found, also, stages, count, a[at].label)
    }
  }

  face_alike(a[at].threshold, b[same].threshold, held, allowance)
}
