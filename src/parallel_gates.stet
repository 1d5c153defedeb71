// Parallel gatekeeping with weighted, truncated Holm. Each rejection passes some allowance to the
// next stage, so several stages can be open at once.
part proofs/parallel_gates

import ./definitions/budget { held_at, held_shares_fit }
import ./definitions/gates as gates_definition
import ./definitions/parallel_gates as definition {
  fit, is_in_range, labels, left, names, truncation,
}
import ./definitions/priority as priority_definition {
  SpecPriority, equal_priorities_go_alike, first_needs_no_more, goes_first, one_rate_keeps_order,
  precedes_is_transitive, priority_of,
}
import ./definitions/ratio {
  Ratio, equal_product, equal_quotient, equal_terms_fit, equals_is_transitive, fit_in_one,
  minus_undoes_plus, ratio,
}
import ./fraction { Fraction, as_ratio }
import ./gates
import ./hypothesis { Hypothesis }
import ./priority { Priority }
import ./problem { Problem }
import ./queue { Member, Queue, has_its_priority, passes_all_once_empty }
import ./report { Step, rejected_labels }
import ./stage { Balance, Stage, balance_is_exact }
import ./step_down { Turn, Weighting, easiest_go_first, held, listed_rate, tested }
import ./threshold { equal_shares_need_alike, needs_no_more }

pub fn turns(hypotheses: [Hypothesis], stages: [Stage]) -> List<Turn> fails Problem {
  proved require hypotheses.all_distinct(each => each.label)
  claim succeeds == fit(stages, hypotheses)
  claim if succeeds { is_permutation(tested(result), hypotheses) }
  claim if succeeds { easiest_go_first(result) and held_shares_fit(result) }
  claim if succeeds {
    definition.are_turns(result, stages) and definition.is_in_order(stages, tested(result))
  }

  check_stages(hypotheses, stages)
  var queues = starting_queues(hypotheses, stages)
  var unfinished = unfinished_stages(queues)
  var all = List<Turn>()
  while not unfinished.is_empty() {
    // The queues hold just those that haven't had a turn.
    invariant are_queues(queues, labels(tested(all)), hypotheses, stages)

    // Each turn had the definition's shares, and went to the one that needed the least allowance.
    invariant are_turns_so_far(all, hypotheses, stages)

    spec before = queues
    turn = take_turn(edit queues, edit unfinished)
    proof turn_is_exact(turn, before, queues, labels(tested(all)), hypotheses, stages)
    proof queues_stay_exact(turn, before, queues, labels(tested(all)), hypotheses, stages)
    proof one_more_turn(all, turn, hypotheses, stages)
    all.push(turn)
  }

  proof all_had_a_turn(all, queues, hypotheses, stages)
  proof turns_are_exact(all, hypotheses, stages)
  proof turns_fit(all, hypotheses, stages)
  all
}

// Returns the allowance that had reached each stage when the testing in this trace stopped.
pub fn allowances(stages: [Stage], trace: [Step], allowance: Fraction) -> List<Fraction> {
  proved require every stage in stages { is_in_range(stage) }
  claim definition.are_allowances(result, stages, rejected_labels(trace), allowance)

  discoveries = trace.filter(step => step.is_rejected).map(step => step.label)
  rejected = Set.of(discoveries)
  used = truncations(stages)
  var all = List<Fraction>(), reached = Fraction(1)
  for number, stage in stages {
    invariant as_ratio(reached).equals(definition.reached(stages, discoveries, number))
    invariant all.size == number and every done, amount in all {
      as_ratio(amount)
        .equals(definition.reached(stages, discoveries, done).times(as_ratio(allowance)))
    }

    spec before = as_ratio(reached)
    spec exact = definition.reached(stages, discoveries, number)
    amount = reached.mul(allowance)
    proof equal_product(as_ratio(amount), before, as_ratio(allowance), exact, as_ratio(allowance))
    all.push(amount)

    balance = Balance.of(stage, used[number], rejected)
    proof definition.same_is_left(stage, rejected.keys(), discoveries)
    proof balance_is_exact(
      balance,
      truncation(stages, number),
      left(stage, []),
      left(stage, discoveries),
    )
    reached = reached.mul(balance.passed)
    proof equal_product(
      as_ratio(reached),
      before,
      as_ratio(balance.passed),
      exact,
      definition.part_passed(truncation(stages, number), left(stage, []), left(stage, discoveries)),
    )
  }

  all
}

fn check_stages(hypotheses: [Hypothesis], stages: [Stage]) fails Problem {
  claim succeeds == fit(stages, hypotheses)

  named = stages.map(stage => stage.weights.map(entry => entry.0))
  proof fit_as_gates(named, hypotheses, stages)
  _ = gates.check_stages(hypotheses, named)
  for number, stage in stages {
    if stage.truncation.is_above_one() { fail :truncation_above_one(number + 1) }
    for (label, weight) in stage.weights {
      if weight.is_zero() { fail :zero_weight(label) }
    }
  }
}

fn starting_queues(hypotheses: [Hypothesis], stages: [Stage]) -> List<Queue> {
  proved require fit(stages, hypotheses), hypotheses.all_distinct(each => each.label)
  claim are_queues(result, [], hypotheses, stages)

  p_values = Map.of(hypotheses, hypothesis => (hypothesis.label, hypothesis.p))
  used = truncations(stages)
  var queues = List<Queue>()
  for number, stage in stages {
    invariant queues.size == number
    invariant every done, each in queues { is_queue(each, done, [], hypotheses, stages) }

    added = Queue(stage, used[number], p_values)
    proof queue_starts(added, number, hypotheses, stages)
    queues.push(added)
  }

  queues
}

// Returns the truncation that each stage uses. The last that has any hypotheses has nobody to pass
// allowance to, and so uses 1.
fn truncations(stages: [Stage]) -> List<Fraction> {
  claim result.size == stages.size
  claim every number, each in result {
    as_ratio(each).equals(truncation(stages, number))
      and if is_in_range(stages[number]) { each.top() <= each.bottom() }
  }

  var used = stages.map(stage => stage.truncation)
  if stages.find_last_where(stage => not stage.weights.is_empty()) is some(last) {
    used[last] = Fraction(1)
  }

  used
}

// Returns the positions of the stages that have any hypotheses left. They're listed backward, since
// the early ones tend to finish first, and so are cheap to remove.
fn unfinished_stages(queues: [Queue]) -> List<Size> {
  claim are_unfinished(result, queues)

  var unfinished = List<Size>()
  for number, each in reverse queues {
    invariant every at, listed in unfinished {
      number <= listed < queues.size
        and not queues[listed].members.is_empty()
        and every before in 0..at { listed < unfinished[before] }
    }

    invariant every done in number..queues.size {
      queues[done].members.is_empty() or any listed in unfinished { listed == done }
    }

    if not each.members.is_empty() { unfinished.push(number) }
  }

  unfinished
}

// Rejects the hypothesis that needs the least allowance, and returns its turn.
fn take_turn(edit queues: List<Queue>, edit unfinished: List<Size>) -> Turn {
  proved require are_unfinished(unfinished, queues), not unfinished.is_empty()
  claim are_unfinished(unfinished, queues)
  claim is_taken(result, old queues, queues)

  rates = open_rates(queues, unfinished)
  stage = first_to_meet(queues, rates)
  member = queues[stage].reject_next()
  if queues[stage].members.is_empty() {
    at = unfinished.find_last_where(number => number == stage) else panic("a stage finished twice")
    _ = unfinished.remove(at)
  }

  share = rates[stage].mul(member.weight)
  weighting = Box.of(Weighting { stage, weight: member.weight })
  Turn { hypothesis: member.hypothesis, share, weighting, waiting: :rates(rates) }
}

// Returns the share of the whole allowance that a unit of weight holds in each open stage. A
// finished stage passes on all that it gets, and nothing gets past a stage that passes nothing, so
// only the open ones cost any time. The turns go on past where testing stops, so those may include
// stages that the report shows as shut.
fn open_rates(queues: [Queue], unfinished: [Size]) -> Map<Size, Fraction> {
  proved require are_unfinished(unfinished, queues)
  claim are_open(result, queues) and (unfinished.is_empty() or not result.is_empty())
  claim are_rates(result, queues, queues.size)

  var rates = Map<Size, Fraction>(), reached = Fraction(1)
  spec var done = 0
  for at, number in reverse unfinished {
    invariant done == if at == unfinished.size { 0 } else { unfinished[at] + 1 }
    invariant are_open(rates, queues) and every open, _ in rates { open < done }
    invariant if at == unfinished.size { reached.top() > 0 } else { not rates.is_empty() }
    invariant as_ratio(reached).equals(arriving(queues, done)) and are_rates(rates, queues, done)

    if reached.is_zero() {
      proof the_rest_are_shut(rates, queues, done)
      return rates
    }

    spec before = as_ratio(reached)
    proof finished_are_skipped(rates, queues, done, number)
    proof equals_is_transitive(before, arriving(queues, done), arriving(queues, number))
    proof passes_all_once_empty(queues[number])
    balance = queues[number].balance
    rate = reached.mul(balance.rate)
    proof equal_product(
      as_ratio(rate),
      before,
      as_ratio(balance.rate),
      arriving(queues, number),
      as_ratio(balance.rate),
    )
    prove rate.top() > 0
    rates[number] = rate
    reached = reached.mul(balance.passed)
    proof equal_product(
      as_ratio(reached),
      before,
      as_ratio(balance.passed),
      arriving(queues, number),
      as_ratio(balance.passed),
    )
    spec done = number + 1
  }

  proof finished_are_skipped(rates, queues, done, queues.size)
  rates
}

// Returns the open stage whose next hypothesis needs the least allowance.
fn first_to_meet(queues: [Queue], rates: Map<Size, Fraction>) -> Size {
  proved require are_open(rates, queues)
  claim rates.has(result) and result < queues.size and not queues[result].members.is_empty()
  claim is_easiest(result, queues, rates)

  var first: Size = 0, least: Priority? = none
  for number, rate in rates {
    invariant if least is some(so_far) {
      rates.has(first) and so_far.as_spec().equals(next_priority(first, queues, rates))
    }

    invariant every done, _ in rates {
      _rest.has(done)
        or (least is not none
          and next_priority(first, queues, rates).precedes(next_priority(done, queues, rates)))
    }

    next = queues[number].members.last() else panic("an open stage is empty")
    own = next.priority.over(rate)
    spec exact = next_priority(number, queues, rates)
    prove exact.precedes(exact)
    proof if least is some(so_far) {
      best = next_priority(first, queues, rates)
      equal_priorities_go_alike(so_far.as_spec(), own.as_spec(), best, exact)
    }

    if least is some(so_far) and so_far.goes_before(own) { continue }
    first = number
    least = own
  }

  if least is none { panic("no stage is open") }
  first
}
