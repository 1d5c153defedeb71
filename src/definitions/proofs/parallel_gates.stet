// What follows from the definition of parallel gates.
part of parallel_gates

// A label that comes just once is looked up where it's written.
pub proof fn label_is_found(stages: [Stage], rejected: [Text], number: Int, label: Text) {
  require have_no_repeats(stages), 0 <= number < stages.size, names(stages[number], label)

  claim share(stages, rejected, label)
    == rate(stages, rejected, number).times(weight(stages[number], label))
  claim every other, stage in stages { other == number or not names(stage, label) }
}

// A rejection takes its own weight out of L, and nothing out of any other stage.
pub proof fn one_less_is_left(stages: [Stage], number: Int, rejected: [Text], label: Text) {
  require have_no_repeats(stages), 0 <= number < stages.size, not rejected.has(label)

  spec stage = stages[number]
  claim left(stage, rejected).equals(left(stage, rejected + [label]).plus(weight(stage, label)))
  claim names(stage, label) or left(stage, rejected + [label]) == left(stage, rejected)

  if stage.weights.find_where(entry => entry.0 == label) is some(at) {
    sum_without(weights_left(stage, rejected), weights_left(stage, rejected + [label]), at)
  } else {
    prove weights_left(stage, rejected) == weights_left(stage, rejected + [label])
  }
}

pub proof fn less_is_left(stage: Stage, few: [Text], more: [Text]) {
  require every entry in stage.weights {
    if few.has(entry.0) { more.has(entry.0) }
  }

  claim left(stage, more).is_at_most(left(stage, few))

  smaller_sum(weights_left(stage, more), weights_left(stage, few))
}

pub proof fn same_is_left(stage: Stage, a: [Text], b: [Text]) {
  require every entry in stage.weights { a.has(entry.0) == b.has(entry.0) }

  claim left(stage, a) == left(stage, b)

  prove weights_left(stage, a) == weights_left(stage, b)
}

// What a stage's hypotheses hold and what it passes on add up to exactly what it gets.
proof fn nothing_is_made_up(t: Ratio, w: Ratio, l: Ratio) {
  require t.top <= t.bottom, l.is_at_most(w)

  claim part_per_weight(t, w, l).times(l).plus(part_passed(t, w, l)).equals(ratio(1, 1))

  if l.top > 0 {
    free = ratio(1, 1).minus(t)
    (moving, fixed, spent) = (t.over(l), free.over(w), w.minus(l))
    times_undoes_over(free, w)
    plus_undoes_minus(ratio(1, 1), t)
    parts_regroup(moving, fixed, l, spent)

    // That's t/L times L, and (1 - t)/W times W.
    total = moving.plus(fixed).times(l).plus(fixed.times(spent))
    equal_product(fixed.times(l.plus(spent)), fixed, l.plus(spent), fixed, w)
    equals_is_transitive(fixed.times(l.plus(spent)), fixed.times(w), free)
    equal_sum(total, moving.times(l), fixed.times(l.plus(spent)), t, free)
  }
}

proof fn parts_regroup(a: Ratio, b: Ratio, c: Ratio, d: Ratio) {
  claim a.plus(b).times(c).plus(b.times(d)).equals(a.times(c).plus(b.times(c.plus(d))))

  total = a.plus(b).times(c).plus(b.times(d))
  equal_sum(total, a.plus(b).times(c), b.times(d), a.times(c).plus(b.times(c)), b.times(d))
  plus_associates(a.times(c), b.times(c), b.times(d))
  equal_sum(total, a.times(c), b.times(c).plus(b.times(d)), a.times(c), b.times(c.plus(d)))
}

proof fn factor_out(base: Ratio, factor: Ratio, a: Ratio, b: Ratio, c: Ratio) {
  claim base
    .plus(factor.times(a).times(b))
    .plus(factor.times(c))
    .equals(base.plus(factor.times(a.times(b).plus(c))))

  (first, second) = (factor.times(a.times(b)), factor.times(c))
  plus_associates(base, first, second)
  times_distributes(factor, a.times(b), c)
  equal_sum(
    base.plus(first).plus(second),
    base,
    first.plus(second),
    base,
    factor.times(a.times(b).plus(c)),
  )
}

spec fn weights_in(stage: Stage, given: [Text]) -> [Ratio] {
  given.map(label => weight(stage, label))
}

// L loses just the weights of those that are rejected.
proof fn weights_add_up(stages: [Stage], number: Int, order: [Text], now: Int, end: Int) {
  require have_no_repeats(stages), order.all_distinct(label => label)
  require 0 <= number < stages.size, 0 <= now <= end <= order.size
  decreases end

  spec stage = stages[number]
  claim left(stage, order[..now])
    .equals(left(stage, order[..end]).plus(sum_of(weights_in(stage, order[now..end]))))

  last = end - 1
  if last >= now {
    weights_add_up(stages, number, order, now, last)
    prove order[..end] == order[..last] + [order[last]]
    one_less_is_left(stages, number, order[..last], order[last])
    so_far = sum_of(weights_in(stage, order[now..last]))
    prove weights_in(stage, order[now..end])[..last - now] == weights_in(stage, order[now..last])
    prove sum_of(weights_in(stage, order[now..end])) == so_far.plus(weight(stage, order[last]))
    terms_regroup(
      left(stage, order[..now]),
      left(stage, order[..last]),
      so_far,
      left(stage, order[..end]),
      weight(stage, order[last]),
    )
  }
}

proof fn terms_regroup(sum: Ratio, a: Ratio, b: Ratio, c: Ratio, d: Ratio) {
  require sum.equals(a.plus(b)), a.equals(c.plus(d))

  claim sum.equals(c.plus(b.plus(d)))

  equal_sum(sum, a, b, c.plus(d), b)
}

// A label's share, if it's in one of the first `count` stages, and otherwise 0.
spec fn early_share(stages: [Stage], rejected: [Text], count: Int, label: Text) -> Ratio {
  opaque
  if is_early(stages, count, label) { share(stages, rejected, label) } else { ratio(0, 1) }
}

proof fn one_more_stage(stages: [Stage], rejected: [Text], last: Int, label: Text) {
  require have_no_repeats(stages), 0 <= last < stages.size

  spec gain = rate(stages, rejected, last).times(weight(stages[last], label))
  claim early_share(stages, rejected, last + 1, label)
    .equals(early_share(stages, rejected, last, label).plus(gain))
}

// What the first `count` stages hold and what gets past them add up to exactly the allowance.
proof fn stages_add_up(stages: [Stage], rejected: [Text], rest: [Text], count: Int) {
  require are_valid(stages), 0 <= count <= stages.size
  require every stage in stages {
    sum_of(weights_in(stage, rest)).equals(left(stage, rejected))
  }

  decreases count

  spec shares = rest.map(label => early_share(stages, rejected, count, label))
  claim sum_of(shares).plus(reached(stages, rejected, count)).equals(ratio(1, 1))

  last = count - 1
  if last < 0 {
    zero_sum(shares)
    prove sum_of(shares).top == 0
  } else {
    stages_add_up(stages, rejected, rest, last)
    earlier = rest.map(label => early_share(stages, rejected, last, label))
    weights = weights_in(stages[last], rest)
    factor = rate(stages, rejected, last)
    prove every at, each in shares { each.equals(earlier[at].plus(factor.times(weights[at]))) } by {
      one_more_stage(stages, rejected, last, rest[at])
    }

    sum_of_gains(shares, earlier, weights, factor)
    (t, w, l) = (truncation(stages, last), left(stages[last], []), left(stages[last], rejected))
    less_is_left(stages[last], [], rejected)
    nothing_is_made_up(t, w, l)
    equal_product(factor.times(sum_of(weights)), factor, sum_of(weights), factor, l)
    equal_sum(
      sum_of(shares),
      sum_of(earlier),
      factor.times(sum_of(weights)),
      sum_of(earlier),
      factor.times(l),
    )
    total_is_kept(
      sum_of(shares),
      sum_of(earlier),
      reached(stages, rejected, last),
      part_per_weight(t, w, l),
      l,
      part_passed(t, w, l),
    )
  }
}

proof fn total_is_kept(
  after: Ratio,
  before: Ratio,
  got: Ratio,
  part: Ratio,
  l: Ratio,
  passed: Ratio,
) {
  require before.plus(got).equals(ratio(1, 1)), part.times(l).plus(passed).equals(ratio(1, 1))
  require after.equals(before.plus(got.times(part).times(l)))

  claim after.plus(got.times(passed)).equals(ratio(1, 1))

  (total, whole) = (after.plus(got.times(passed)), part.times(l).plus(passed))
  equal_sum(
    total,
    after,
    got.times(passed),
    before.plus(got.times(part).times(l)),
    got.times(passed),
  )
  factor_out(before, got, part, l, passed)
  equals_is_transitive(
    total,
    before.plus(got.times(part).times(l)).plus(got.times(passed)),
    before.plus(got.times(whole)),
  )
  equal_sum(total, before, got.times(whole), before, got)
}

// However many are rejected, the shares of the rest add up to at most 1.
pub proof fn the_rest_fit_in_one(stages: [Stage], order: [Hypothesis], now: Int) {
  require fit(stages, order), order.all_distinct(each => each.label), 0 <= now <= order.size

  claim fit_in_one(range_list(now, order.size).map(at => share_in(stages, order, now, at)))

  all = labels(order)
  (rejected, rest) = (all[..now], all[now..])
  prove all.all_distinct(label => label) and all[..all.size] == all and all[now..all.size] == rest
  prove every number, stage in stages {
    sum_of(weights_in(stage, rest)).equals(left(stage, rejected))
  } by {
    weights_add_up(stages, number, all, now, all.size)
    prove every entry in stage.weights { all.has(entry.0) }
    zero_sum(weights_left(stage, all))
    prove left(stage, all).top == 0
    prove left(stage, all)
      .plus(sum_of(weights_in(stage, rest)))
      .equals(sum_of(weights_in(stage, rest)))
    equals_is_transitive(
      left(stage, rejected),
      left(stage, all).plus(sum_of(weights_in(stage, rest))),
      sum_of(weights_in(stage, rest)),
    )
  }

  stages_add_up(stages, rejected, rest, stages.size)
  shares = rest.map(label => early_share(stages, rejected, stages.size, label))
  prove every at in now..order.size { shares[at - now] == share_in(stages, order, now, at) }
  prove shares == range_list(now, order.size).map(at => share_in(stages, order, now, at))
  part_of_sum(ratio(1, 1), sum_of(shares), reached(stages, rejected, stages.size))
}

pub proof fn fit_in_any_order(stages: [Stage], a: [Hypothesis], b: [Hypothesis]) {
  require is_permutation(a, b)

  claim fit(stages, a) == fit(stages, b)
}

// Nothing gets past a stage that has hypotheses, until one of them is rejected.
pub proof fn untouched_stage_shuts(stages: [Stage], rejected: [Text], earlier: Int, later: Int) {
  require are_valid(stages),
    0 <= earlier < later <= stages.size,
    not stages[earlier].weights.is_empty()
  require every entry in stages[earlier].weights { not rejected.has(entry.0) }
  decreases later

  claim reached(stages, rejected, later).top == 0

  if later > earlier + 1 {
    untouched_stage_shuts(stages, rejected, earlier, later - 1)
  } else {
    total = left(stages[earlier], [])
    same_is_left(stages[earlier], rejected, [])
    zero_sum(weights_left(stages[earlier], []))
    prove weights_left(stages[earlier], [])[0].top > 0
    prove total.top > 0 and total.minus(total).top == 0
  }
}
