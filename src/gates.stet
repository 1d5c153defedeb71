// Ordered gates. Holm's procedure tests one stage at a time, and the whole allowance passes to the
// next stage once every hypothesis in this one is rejected.
import ./definitions/ratio { Ratio, ratio }
import ./fraction { Fraction }
import ./holm
import ./hypothesis { Hypothesis, check_named }
import ./problem { Problem }
import ./report { Step, traced }
import ./step_down { Turn, held, share_equally, tested }

pub fn turns(hypotheses: [Hypothesis], stages: [List<Text>]) -> List<Turn> fails Problem {
  claim succeeds == fit(stages, hypotheses)
  claim if succeeds { is_permutation(tested(result), hypotheses) }
  claim if succeeds { share_equally(result) }
  claim if succeeds { are_turns(result, stages) }
  claim if succeeds { keeps_stages(tested(result), stages) }

  stage_of = check_stages(hypotheses, stages)
  sorted = hypotheses.sorted_by(hypothesis => stage_of[hypothesis.label])
  var all = List<Turn>(), start: Size = 0
  while start < sorted.size {
    invariant all.size == start <= sorted.size and is_permutation(tested(all), sorted[..start])
    invariant every at, turn in all {
      stage_of.get(turn.hypothesis.label) == stage_of.get(sorted[at].label)
    }

    invariant every now, turn in all {
      turn.waiting is :equal(count) and every at in now..sorted.size {
        (stage_of.get(sorted[at].label) == stage_of.get(sorted[now].label)) == (at <= now + count)
      }
    }

    decreases sorted.size - start

    stage = stage_of[sorted[start].label]
    var end = start + 1
    while end < sorted.size and stage_of[sorted[end].label] == stage { end += 1 }

    added = holm.turns(sorted[start..end])
    prove every hypothesis in tested(added) { stage_of.get(hypothesis.label) == stage }
    all.append(added)
    start = end
  }

  prove every at in 0..all.size {
    every before in 0..at {
      stage_of[all[before].hypothesis.label] <= stage_of[all[at].hypothesis.label]
    }
  }

  prove every label, _ in stage_of {
    any hypothesis in tested(all) { hypothesis.label == label }
  }

  prove every a in 0..all.size {
    every b in 0..all.size {
      are_together(stages, all[a].hypothesis, all[b].hypothesis)
        == (stage_of.get(sorted[a].label) == stage_of.get(sorted[b].label))
    }
  }

  proof runs_are_stages(all, stages)
  all
}

// Returns the allowance that had reached each stage when the testing in this trace stopped. All of
// it gets as far as the stage of the first hypothesis that was kept, and none gets further.
pub fn allowances(stages: [List<Text>], trace: [Step], allowance: Fraction) -> List<Fraction> {
  claim are_allowances(result, stages, trace, allowance)

  kept = trace.find_where(step => not step.is_rejected)
  var reached = List<Fraction>()
  for stage in stages {
    reached.push(allowance)
    if kept is some(at) and stage.has(trace[at].label) { break }
  }

  reached.grow_to(stages.size, Fraction(0))
  reached
}

// Checks that the stages name each hypothesis once, and returns the position of each label's stage.
pub inline fn check_stages(hypotheses: [Hypothesis], stages: [List<Text>]) -> Map<Text, Size>
    fails Problem {
  claim succeeds == fit(stages, hypotheses)

  stage_of = number_stages(stages)
  check_named(hypotheses, stage_of.keys())
  stage_of
}

// Returns the position of each label's stage.
fn number_stages(stages: [List<Text>]) -> Map<Text, Size> fails Problem {
  claim succeeds == have_no_repeats(stages)
  claim if succeeds {
    every number, stage in stages {
      every label in stage { result.get(label) == number }
    }
  }

  claim if succeeds {
    every label, _ in result {
      any stage in stages { stage.has(label) }
    }
  }

  var stage_of = Map<Text, Size>()
  for number, stage in stages {
    for at, label in stage {
      invariant every seen, _ in stage_of {
        (any before in 0..at { stage[before] == seen })
          or any earlier in 0..number { stages[earlier].has(seen) }
      }

      if stage_of.has(label) { fail :repeated_in_gates(label) }
      stage_of[label] = number
    }
  }

  stage_of
}

// Whether the stages name each hypothesis once, and nothing else.
pub spec fn fit(stages: [List<Text>], hypotheses: [Hypothesis]) -> Bool {
  have_no_repeats(stages)
    and (every hypothesis in hypotheses {
      any stage in stages { stage.has(hypothesis.label) }
    })
    and every stage in stages {
      every label in stage {
        any hypothesis in hypotheses { hypothesis.label == label }
      }
    }
}

// Whether no label comes twice, either in one stage or in two.
pub spec fn have_no_repeats(stages: [List<Text>]) -> Bool {
  every number, stage in stages {
    stage.all_distinct(label => label) and every earlier in 0..number {
      every label in stage { not stages[earlier].has(label) }
    }
  }
}

// Whether each hypothesis in this order comes after all those that the earlier stages name.
pub spec fn keeps_stages(order: [Hypothesis], stages: [List<Text>]) -> Bool {
  every at, hypothesis in order {
    every number, stage in stages {
      if stage.has(hypothesis.label) {
        every earlier in 0..number {
          every label in stages[earlier] {
            any before in 0..at { order[before].label == label }
          }
        }
      }
    }
  }
}

pub spec fn are_together(stages: [List<Text>], a: Hypothesis, b: Hypothesis) -> Bool {
  opaque
  any stage in stages { stage.has(a.label) and stage.has(b.label) }
}

// The share that order[at] holds once the first `now` are rejected. The open stage is that of
// order[now], and those that are left in it share the whole allowance equally.
pub spec fn share(stages: [List<Text>], order: [Hypothesis], now: Int, at: Int) -> Ratio {
  if not (0 <= now <= at < order.size and are_together(stages, order[now], order[at])) {
    return ratio(0, 1)
  }

  next = order[now]
  ratio(1, order[now..].count(other => are_together(stages, next, other)))
}

// Whether the turns have the shares that the stages define.
pub spec fn are_turns(turns: [Turn], stages: [List<Text>]) -> Bool {
  opaque
  every at in 0..turns.size {
    every now in 0..=at {
      held(turns, now, at).equals(share(stages, tested(turns), now, at))
    }
  }
}

// Whether each stage has the allowance, unless the first that was kept is in an earlier one.
pub spec fn are_allowances(
  amounts: [Fraction],
  stages: [List<Text>],
  trace: [Step],
  allowance: Fraction,
) -> Bool {
  opaque
  amounts.size == stages.size and every number, amount in amounts {
    is_shut = trace.find_where(step => not step.is_rejected) is some(at)
      and any earlier in 0..number { stages[earlier].has(trace[at].label) }
    if is_shut { amount.top() == 0 } else { amount == allowance }
  }
}

// The stages go in order, so one is shut just when an earlier one has something that's kept.
pub proof fn kept_one_shuts(
  amounts: [Fraction],
  stages: [List<Text>],
  trace: [Step],
  discoveries: [Text],
  allowance: Fraction,
) {
  require are_allowances(amounts, stages, trace, allowance), keeps_stages(traced(trace), stages)
  require every step in trace { discoveries.has(step.label) == step.is_rejected }
  require every step in trace {
    any stage in stages { stage.has(step.label) }
  }

  require every stage in stages {
    every label in stage {
      any step in trace { step.label == label }
    }
  }

  claim amounts.size == stages.size and every number, amount in amounts {
    is_open = every earlier in 0..number {
      every label in stages[earlier] { discoveries.has(label) }
    }

    if is_open { amount == allowance } else { amount.top() == 0 }
  }

  if trace.find_where(step => not step.is_rejected) is some(at)
      and stages.find_where(stage => stage.has(trace[at].label)) is some(open) {
    prove every earlier in 0..open {
      every label in stages[earlier] {
        any before in 0..at { traced(trace)[before].label == label }
      }
    }
  }
}

proof fn runs_are_stages(turns: [Turn], stages: [List<Text>]) {
  require share_equally(turns)
  require every now, turn in turns {
    turn.waiting is :equal(count) and every at in now..turns.size {
      are_together(stages, turn.hypothesis, turns[at].hypothesis) == (at <= now + count)
    }
  }

  claim are_turns(turns, stages)

  order = tested(turns)
  prove every at in 0..turns.size {
    every now in 0..=at { held(turns, now, at).equals(share(stages, order, now, at)) }
  } by {
    if turns[now].waiting is :equal(count) {
      next = order[now]
      count_of_run(order[now..], count + 1, other => are_together(stages, next, other))
    }
  }
}

proof fn count_of_run(order: [Hypothesis], run: Int, is_in: fn(Hypothesis) -> Bool) {
  require 0 <= run <= order.size, every at, each in order { is_in(each) == (at < run) }

  claim order.count(is_in) == run
}
