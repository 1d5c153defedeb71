// Why the queues that `turns` keeps give the shares of the definition.
part of parallel_gates

// These are about the queues alone.

spec fn are_unfinished(unfinished: [Size], queues: [Queue]) -> Bool {
  opaque
  (every at, number in unfinished {
    number < queues.size
      and not queues[number].members.is_empty()
      and every before in 0..at { number < unfinished[before] }
  })
    and every number, each in queues {
      each.members.is_empty() or any listed in unfinished { listed == number }
    }
}

spec fn are_open(rates: Map<Size, Fraction>, queues: [Queue]) -> Bool {
  every number, rate in rates {
    number < queues.size and not queues[number].members.is_empty() and rate.top() > 0
  }
}

// The share of the allowance that the first `count` queues pass on.
spec fn arriving(queues: [Queue], count: Int) -> Ratio {
  decreases count

  if not 0 < count <= queues.size { return ratio(1, 1) }
  arriving(queues, count - 1).times(as_ratio(queues[count - 1].balance.passed))
}

// Whether the rates of the first `count` queues are right.
spec fn are_rates(rates: Map<Size, Fraction>, queues: [Queue], count: Int) -> Bool {
  every number, each in queues {
    if number < count {
      listed_rate(rates, number).equals(arriving(queues, number).times(as_ratio(each.balance.rate)))
    }
  }
}

// The priority of an open stage's next hypothesis, among all the stages.
spec fn next_priority(number: Int, queues: [Queue], rates: Map<Size, Fraction>) -> SpecPriority {
  if 0 <= number < queues.size and queues[number].members.last() is some(next) {
    next.priority.as_spec().over(listed_rate(rates, number))
  } else {
    SpecPriority { amount: ratio(0, 1), label: "" }
  }
}

spec fn is_easiest(first: Int, queues: [Queue], rates: Map<Size, Fraction>) -> Bool {
  every number, _ in rates {
    next_priority(first, queues, rates).precedes(next_priority(number, queues, rates))
  }
}

// Whether the turn is that of the easiest open queue's next member, and only that has been removed.
spec fn is_taken(turn: Turn, before: [Queue], after: [Queue]) -> Bool {
  opaque
  own = turn.weighting else return false
  :rates(rates) = turn.waiting else return false
  if not (own.stage < before.size and after.size == before.size) { return false }

  (was, is_now) = (before[own.stage], after[own.stage])
  are_rates(rates, before, before.size)
    and listed_rate(rates, own.stage).top > 0
    and is_easiest(own.stage, before, rates)
    and was.members.last() is some(member)
    and was.members == is_now.members + [member]
    and member.hypothesis == turn.hypothesis
    and member.weight == own.weight
    and as_ratio(turn.share).equals(listed_rate(rates, own.stage).times(as_ratio(own.weight)))
    and is_now.balance.truncation == was.balance.truncation
    and is_now.balance.total == was.balance.total
    and as_ratio(is_now.balance.left).equals(as_ratio(was.balance.left).minus(as_ratio(own.weight)))
    and every number, each in after { number == own.stage or identical(each, before[number]) }
}

proof fn finished_are_skipped(rates: Map<Size, Fraction>, queues: [Queue], from: Int, to: Int) {
  require 0 <= from <= to <= queues.size, are_rates(rates, queues, from)
  require every open, _ in rates { open < from }
  require every number in from..to { queues[number].members.is_empty() }
  decreases to

  claim arriving(queues, from).equals(arriving(queues, to)) and are_rates(rates, queues, to)

  if from < to {
    finished_are_skipped(rates, queues, from, to - 1)
    passes_all_once_empty(queues[to - 1])
    prove arriving(queues, to - 1).equals(arriving(queues, to))
  }
}

proof fn the_rest_are_shut(rates: Map<Size, Fraction>, queues: [Queue], from: Int) {
  require 0 <= from <= queues.size, are_rates(rates, queues, from), arriving(queues, from).top == 0
  require every open, _ in rates { open < from }
  decreases queues.size - from

  claim are_rates(rates, queues, queues.size)

  if from < queues.size { the_rest_are_shut(rates, queues, from + 1) }
}

// It makes no difference whether a p-value is divided by its weight or by its rate first.
proof fn priority_is_exact(member: Member, rate: Ratio, share: Ratio) {
  require has_its_priority(member), rate.times(as_ratio(member.weight)).equals(share)

  claim member.priority.as_spec().over(rate).equals(priority_of(member.hypothesis, share))
  claim (share.top == 0) == (rate.top == 0)

  (p, weight, amount) = (
    as_ratio(member.hypothesis.p),
    as_ratio(member.weight),
    as_ratio(member.priority.amount).over(rate),
  )
  equal_quotient(amount, as_ratio(member.priority.amount), rate, p.over(weight), rate)
  prove p.over(weight).over(rate) == p.over(rate.times(weight))
  equal_quotient(amount, p, rate.times(weight), p, share)
}

// A queue's members are in order, so none in any queue is easier than the easiest next one.
proof fn none_is_easier(
  first: Int,
  number: Int,
  at: Int,
  share: Ratio,
  other_share: Ratio,
  queues: [Queue],
  rates: Map<Size, Fraction>,
) {
  require 0 <= first < queues.size, not queues[first].members.is_empty()
  require listed_rate(rates, first).top > 0, is_easiest(first, queues, rates)
  require 0 <= number < queues.size, 0 <= at < queues[number].members.size

  spec next = queues[first].members[queues[first].members.size - 1]
  spec other = queues[number].members[at]

  require listed_rate(rates, first).times(as_ratio(next.weight)).equals(share)
  require listed_rate(rates, number).times(as_ratio(other.weight)).equals(other_share)

  claim goes_first(next.hypothesis, share, other.hypothesis, other_share)

  rate = listed_rate(rates, number)
  priority_is_exact(next, listed_rate(rates, first), share)
  priority_is_exact(other, rate, other_share)
  if rate.top > 0 {
    head = queues[number].members[queues[number].members.size - 1]
    one_rate_keeps_order(head.priority.as_spec(), other.priority.as_spec(), rate)
    precedes_is_transitive(
      next_priority(first, queues, rates),
      next_priority(number, queues, rates),
      other.priority.as_spec().over(rate),
    )
    equal_priorities_go_alike(
      next_priority(first, queues, rates),
      other.priority.as_spec().over(rate),
      priority_of(next.hypothesis, share),
      priority_of(other.hypothesis, other_share),
    )
  }
}

// These tie the queues to the stages that were given.

// Whether the queue holds just the stage's unrejected hypotheses, with its t, W and L.
spec fn is_queue(
  queue: Queue,
  number: Int,
  rejected: [Text],
  hypotheses: [Hypothesis],
  stages: [Stage],
) -> Bool {
  opaque
  0 <= number < stages.size
    and queue.balance.is_of(
      truncation(stages, number),
      left(stages[number], []),
      left(stages[number], rejected),
    )
    and queue.members.all_distinct(member => member.hypothesis.label)
    and (every member in queue.members {
      hypotheses.has(member.hypothesis)
        and not rejected.has(member.hypothesis.label)
        and names(stages[number], member.hypothesis.label)
        and definition.weight(stages[number], member.hypothesis.label) == as_ratio(member.weight)
    })
    and every entry in stages[number].weights {
      rejected.has(entry.0) or any member in queue.members { member.hypothesis.label == entry.0 }
    }
}

spec fn are_queues(
  queues: [Queue],
  rejected: [Text],
  hypotheses: [Hypothesis],
  stages: [Stage],
) -> Bool {
  queues.size == stages.size
    and every number, each in queues { is_queue(each, number, rejected, hypotheses, stages) }
}

// Whether the turn has the definition's shares, and goes before each unrejected hypothesis.
spec fn is_turn(turn: Turn, rejected: [Text], hypotheses: [Hypothesis], stages: [Stage]) -> Bool {
  opaque
  own = turn.weighting else return false
  :rates(rates) = turn.waiting else return false
  label = turn.hypothesis.label
  hypotheses.has(turn.hypothesis)
    and not rejected.has(label)
    and own.stage < stages.size
    and names(stages[own.stage], label)
    and definition.weight(stages[own.stage], label) == as_ratio(own.weight)
    and as_ratio(turn.share).equals(definition.share(stages, rejected, label))
    and (every number in 0..stages.size {
      listed_rate(rates, number).equals(definition.rate(stages, rejected, number))
    })
    and every other in hypotheses {
      rejected.has(other.label)
        or goes_first(
          turn.hypothesis,
          definition.share(stages, rejected, label),
          other,
          definition.share(stages, rejected, other.label),
        )
    }
}

spec fn are_turns_so_far(turns: [Turn], hypotheses: [Hypothesis], stages: [Stage]) -> Bool {
  opaque
  every now, turn in turns {
    is_turn(turn, labels(tested(turns))[..now], hypotheses, stages)
  }
}

// Gates and parallel gates ask the same of their labels.
proof fn fit_as_gates(named: [List<Text>], hypotheses: [Hypothesis], stages: [Stage]) {
  require named.size == stages.size
  require every number, stage in stages { named[number] == stage.weights.map(entry => entry.0) }

  claim gates_definition.fit(named, hypotheses)
    == (definition.have_no_repeats(stages) and definition.cover(stages, hypotheses))
}

proof fn queue_starts(queue: Queue, number: Int, hypotheses: [Hypothesis], stages: [Stage]) {
  require definition.have_no_repeats(stages), 0 <= number < stages.size
  require queue.balance.is_of(
    truncation(stages, number),
    left(stages[number], []),
    left(stages[number], []),
  )
  require is_permutation(
    queue.members.map(member => (member.hypothesis.label, member.weight)),
    stages[number].weights,
  )
  require every member in queue.members { hypotheses.has(member.hypothesis) }

  claim is_queue(queue, number, [], hypotheses, stages)

  entries = queue.members.map(member => (member.hypothesis.label, member.weight))
  permutation_distinct(entries, stages[number].weights, entry => entry.0)
}

proof fn arriving_is_exact(
  count: Int,
  queues: [Queue],
  rejected: [Text],
  hypotheses: [Hypothesis],
  stages: [Stage],
) {
  require are_queues(queues, rejected, hypotheses, stages), 0 <= count <= queues.size
  decreases count

  claim arriving(queues, count).equals(definition.reached(stages, rejected, count))

  last = count - 1
  if last >= 0 {
    arriving_is_exact(last, queues, rejected, hypotheses, stages)
    (t, w, l) = (truncation(stages, last), left(stages[last], []), left(stages[last], rejected))
    balance_is_exact(queues[last].balance, t, w, l)
    equal_product(
      arriving(queues, count),
      arriving(queues, last),
      as_ratio(queues[last].balance.passed),
      definition.reached(stages, rejected, last),
      definition.part_passed(t, w, l),
    )
  }
}

proof fn rate_is_exact(
  number: Int,
  rates: Map<Size, Fraction>,
  queues: [Queue],
  rejected: [Text],
  hypotheses: [Hypothesis],
  stages: [Stage],
) {
  require are_queues(queues, rejected, hypotheses, stages),
    are_rates(rates, queues, queues.size),
    0 <= number < queues.size

  claim listed_rate(rates, number).equals(definition.rate(stages, rejected, number))

  arriving_is_exact(number, queues, rejected, hypotheses, stages)
  (t, w, l) = (truncation(stages, number), left(stages[number], []), left(stages[number], rejected))
  balance_is_exact(queues[number].balance, t, w, l)
  equal_product(
    listed_rate(rates, number),
    arriving(queues, number),
    as_ratio(queues[number].balance.rate),
    definition.reached(stages, rejected, number),
    definition.part_per_weight(t, w, l),
  )
}

proof fn share_is_exact(rate: Ratio, number: Int, label: Text, rejected: [Text], stages: [Stage]) {
  require definition.have_no_repeats(stages),
    0 <= number < stages.size,
    names(stages[number], label)
  require rate.equals(definition.rate(stages, rejected, number))

  claim rate.times(definition.weight(stages[number], label))
    .equals(definition.share(stages, rejected, label))

  definition.label_is_found(stages, rejected, number, label)
}

// Each unrejected hypothesis waits in some queue.
proof fn is_waiting(
  other: Hypothesis,
  queues: [Queue],
  rejected: [Text],
  hypotheses: [Hypothesis],
  stages: [Stage],
) {
  require definition.cover(stages, hypotheses), hypotheses.all_distinct(each => each.label)
  require are_queues(queues, rejected, hypotheses, stages),
    hypotheses.has(other),
    not rejected.has(other.label)

  claim any each in queues {
    any member in each.members { member.hypothesis == other }
  }

  if stages.find_where(stage => names(stage, other.label)) is some(number) {
    prove is_queue(queues[number], number, rejected, hypotheses, stages)
  }
}

proof fn turn_is_exact(
  turn: Turn,
  before: [Queue],
  after: [Queue],
  rejected: [Text],
  hypotheses: [Hypothesis],
  stages: [Stage],
) {
  require fit(stages, hypotheses), hypotheses.all_distinct(each => each.label)
  require are_queues(before, rejected, hypotheses, stages), is_taken(turn, before, after)

  claim is_turn(turn, rejected, hypotheses, stages)

  if turn.weighting is some(own) and turn.waiting is :rates(rates) {
    label = turn.hypothesis.label
    share = definition.share(stages, rejected, label)
    listed = listed_rate(rates, own.stage).times(as_ratio(own.weight))
    prove own.stage < stages.size
      and is_queue(before[own.stage], own.stage, rejected, hypotheses, stages)
    prove hypotheses.has(turn.hypothesis)
      and not rejected.has(label)
      and names(stages[own.stage], label)
      and definition.weight(stages[own.stage], label) == as_ratio(own.weight)
    prove every number in 0..stages.size {
      listed_rate(rates, number).equals(definition.rate(stages, rejected, number))
    } by {
      rate_is_exact(number, rates, before, rejected, hypotheses, stages)
    }

    share_is_exact(listed_rate(rates, own.stage), own.stage, label, rejected, stages)
    equals_is_transitive(as_ratio(turn.share), listed, share)

    prove every number, each in before {
      every at, member in each.members {
        goes_first(
          turn.hypothesis,
          share,
          member.hypothesis,
          definition.share(stages, rejected, member.hypothesis.label),
        )
      }
    } by {
      prove is_queue(each, number, rejected, hypotheses, stages)
      share_is_exact(listed_rate(rates, number), number, member.hypothesis.label, rejected, stages)
      none_is_easier(
        own.stage,
        number,
        at,
        share,
        definition.share(stages, rejected, member.hypothesis.label),
        before,
        rates,
      )
    }

    prove every other in hypotheses {
      if not rejected.has(other.label) {
        goes_first(turn.hypothesis, share, other, definition.share(stages, rejected, other.label))
      }
    } by {
      is_waiting(other, before, rejected, hypotheses, stages)
    }
  }
}

proof fn queues_stay_exact(
  turn: Turn,
  before: [Queue],
  after: [Queue],
  rejected: [Text],
  hypotheses: [Hypothesis],
  stages: [Stage],
) {
  require definition.have_no_repeats(stages),
    are_queues(before, rejected, hypotheses, stages),
    is_taken(turn, before, after)

  claim are_queues(after, rejected + [turn.hypothesis.label], hypotheses, stages)

  if turn.weighting is some(own) {
    label = turn.hypothesis.label
    prove own.stage < stages.size
      and after.size == stages.size
      and is_queue(before[own.stage], own.stage, rejected, hypotheses, stages)
    prove not rejected.has(label)
      and names(stages[own.stage], label)
      and definition.weight(stages[own.stage], label) == as_ratio(own.weight)
    prove every number, each in after {
      is_queue(each, number, rejected + [label], hypotheses, stages)
    } by {
      if number == own.stage {
        own_queue_stays_exact(before[number], each, number, rejected, hypotheses, stages)
      } else {
        other_queue_stays_exact(before[number], label, number, rejected, hypotheses, stages)
      }
    }
  }
}

proof fn own_queue_stays_exact(
  before: Queue,
  after: Queue,
  number: Int,
  rejected: [Text],
  hypotheses: [Hypothesis],
  stages: [Stage],
) {
  require definition.have_no_repeats(stages), is_queue(before, number, rejected, hypotheses, stages)
  require before.members.size == after.members.size + 1

  spec member = before.members[after.members.size]

  require before.members == after.members + [member]
  require after.balance.truncation == before.balance.truncation,
    after.balance.total == before.balance.total
  require as_ratio(after.balance.left)
    .equals(as_ratio(before.balance.left).minus(as_ratio(member.weight)))

  claim is_queue(after, number, rejected + [member.hypothesis.label], hypotheses, stages)

  label = member.hypothesis.label
  prove 0 <= number < stages.size
    and not rejected.has(label)
    and definition.weight(stages[number], label) == as_ratio(member.weight)
  definition.one_less_is_left(stages, number, rejected, label)
  rest = left(stages[number], rejected + [label])
  equals_is_transitive(
    as_ratio(before.balance.left),
    left(stages[number], rejected),
    rest.plus(as_ratio(member.weight)),
  )
  minus_undoes_plus(
    as_ratio(after.balance.left),
    as_ratio(before.balance.left),
    rest,
    as_ratio(member.weight),
  )
  prove every at, each in after.members {
    each == before.members[at] and each.hypothesis.label != label
  }
}

proof fn other_queue_stays_exact(
  queue: Queue,
  label: Text,
  number: Int,
  rejected: [Text],
  hypotheses: [Hypothesis],
  stages: [Stage],
) {
  require definition.have_no_repeats(stages), is_queue(queue, number, rejected, hypotheses, stages)
  require 0 <= number < stages.size, not names(stages[number], label), not rejected.has(label)

  claim is_queue(queue, number, rejected + [label], hypotheses, stages)

  definition.one_less_is_left(stages, number, rejected, label)
}

proof fn one_more_turn(before: [Turn], turn: Turn, hypotheses: [Hypothesis], stages: [Stage]) {
  require are_turns_so_far(before, hypotheses, stages),
    is_turn(turn, labels(tested(before)), hypotheses, stages)

  claim are_turns_so_far(before + [turn], hypotheses, stages)
  claim labels(tested(before + [turn])) == labels(tested(before)) + [turn.hypothesis.label]

  prove labels(tested(before + [turn])) == labels(tested(before)) + [turn.hypothesis.label]
}

proof fn all_had_a_turn(turns: [Turn], queues: [Queue], hypotheses: [Hypothesis], stages: [Stage]) {
  require definition.cover(stages, hypotheses), hypotheses.all_distinct(each => each.label)
  require are_turns_so_far(turns, hypotheses, stages),
    are_queues(queues, labels(tested(turns)), hypotheses, stages)
  require every each in queues { each.members.is_empty() }

  claim is_permutation(tested(turns), hypotheses)

  order = tested(turns)
  prove every now, each in order {
    hypotheses.has(each) and not labels(order)[..now].has(each.label)
  }

  prove every other in hypotheses { order.has(other) }
}

proof fn turns_are_exact(turns: [Turn], hypotheses: [Hypothesis], stages: [Stage]) {
  require definition.have_no_repeats(stages), are_turns_so_far(turns, hypotheses, stages)

  claim definition.are_turns(turns, stages) and easiest_go_first(turns)
  claim definition.is_in_order(stages, tested(turns))

  order = tested(turns)
  prove every at in 0..turns.size {
    every now in 0..=at {
      held(turns, now, at).equals(definition.share_in(stages, order, now, at))
    }
  } by {
    prove is_turn(turns[now], labels(order)[..now], hypotheses, stages)
    prove is_turn(turns[at], labels(order)[..at], hypotheses, stages)
    if turns[now].waiting is :rates(rates) and turns[at].weighting is some(later) {
      share_is_exact(
        listed_rate(rates, later.stage),
        later.stage,
        order[at].label,
        labels(order)[..now],
        stages,
      )
    }
  }

  prove every at in 0..turns.size {
    every now in 0..=at {
      goes_first(
        order[now],
        definition.share_in(stages, order, now, now),
        order[at],
        definition.share_in(stages, order, now, at),
      )
    }
  } by {
    prove is_turn(turns[now], labels(order)[..now], hypotheses, stages)
    prove is_turn(turns[at], labels(order)[..at], hypotheses, stages)
    prove not labels(order)[..now].has(order[at].label)
  }

  prove every now, turn in turns {
    every at in now + 1..turns.size {
      needs_no_more(
        turn.hypothesis.p,
        as_ratio(turn.share),
        turns[at].hypothesis.p,
        held(turns, now, at),
      )
    }
  } by {
    first_needs_no_more(
      order[now],
      definition.share_in(stages, order, now, now),
      order[at],
      definition.share_in(stages, order, now, at),
    )
    equal_shares_need_alike(
      turn.hypothesis.p,
      held(turns, now, now),
      order[at].p,
      held(turns, now, at),
      definition.share_in(stages, order, now, now),
      definition.share_in(stages, order, now, at),
    )
  }
}

proof fn turns_fit(turns: [Turn], hypotheses: [Hypothesis], stages: [Stage]) {
  require fit(stages, hypotheses), hypotheses.all_distinct(each => each.label)
  require is_permutation(tested(turns), hypotheses), definition.are_turns(turns, stages)

  claim held_shares_fit(turns)

  order = tested(turns)
  definition.fit_in_any_order(stages, order, hypotheses)
  prove order.all_distinct(each => each.label)
  prove every now in 0..turns.size { fit_in_one(held_at(turns, now)) } by {
    definition.the_rest_fit_in_one(stages, order, now)
    equal_terms_fit(
      held_at(turns, now),
      range_list(now, order.size).map(at => definition.share_in(stages, order, now, at)),
    )
  }
}
