// Ordered gates. Holm's procedure tests one stage at a time, and the whole allowance passes to the
// next stage once every hypothesis in this one is rejected.
part proofs/gates

import ./definitions/gates as definition { are_together, fit, have_no_repeats }
import ./fraction { Fraction }
import ./holm
import ./hypothesis { Hypothesis, check_named, has_label }
import ./problem { Problem }
import ./report { Step }
import ./step_down { Turn, held, share_equally, tested }

pub fn turns(hypotheses: [Hypothesis], stages: [List<Text>]) -> List<Turn> fails Problem {
  claim succeeds == fit(stages, hypotheses)
  claim if succeeds { is_permutation(tested(result), hypotheses) }
  claim if succeeds { share_equally(result) }
  claim if succeeds { definition.are_turns(result, stages) }
  claim if succeeds { definition.keeps_stages(tested(result), stages) }

  stage_of = check_stages(hypotheses, stages)
  sorted = hypotheses.sorted_by(hypothesis => stage_of[hypothesis.label])
  var all = List<Turn>(), start: Size = 0
  while start < sorted.size {
    invariant all.size == start <= sorted.size and is_permutation(tested(all), sorted[..start])
    invariant every at, turn in all {
      stage_of.get(turn.hypothesis.label) == stage_of.get(sorted[at].label)
    }

    invariant every now, turn in all {
      turn.waiting is :equal(count) and every at in now..sorted.size {
        (stage_of.get(sorted[at].label) == stage_of.get(sorted[now].label)) == (at <= now + count)
      }
    }

    decreases sorted.size - start

    stage = stage_of[sorted[start].label]
    var end = start + 1
    while end < sorted.size and stage_of[sorted[end].label] == stage { end += 1 }

    added = holm.turns(sorted[start..end])
    prove every hypothesis in tested(added) { stage_of.get(hypothesis.label) == stage }
    all.append(added)
    start = end
  }

  prove every at in 0..all.size {
    every before in 0..at {
      stage_of[all[before].hypothesis.label] <= stage_of[all[at].hypothesis.label]
    }
  }

  prove every label, _ in stage_of { has_label(tested(all), label) }

  prove every a in 0..all.size {
    every b in 0..all.size {
      are_together(stages, all[a].hypothesis, all[b].hypothesis)
        == (stage_of.get(sorted[a].label) == stage_of.get(sorted[b].label))
    }
  }

  proof runs_are_stages(all, stages)
  all
}

// Returns the allowance that had reached each stage when the testing in this trace stopped. All of
// it gets as far as the stage of the first hypothesis that was kept, and none gets further.
pub fn allowances(stages: [List<Text>], trace: [Step], allowance: Fraction) -> List<Fraction> {
  claim definition.are_allowances(result, stages, trace, allowance)

  kept = trace.find_where(step => not step.is_rejected)
  var reached = List<Fraction>()
  for stage in stages {
    reached.push(allowance)
    if kept is some(at) and stage.has(trace[at].label) { break }
  }

  reached.grow_to(stages.size, Fraction(0))
  reached
}

// Checks that the stages name each hypothesis once, and returns the position of each label's stage.
pub fn check_stages(hypotheses: [Hypothesis], stages: [List<Text>]) -> Map<Text, Size>
    fails Problem {
  claim succeeds == fit(stages, hypotheses)
  claim if succeeds { are_stage_numbers(result, stages) }

  stage_of = number_stages(stages)
  check_named(hypotheses, stage_of.keys())
  stage_of
}

// Returns the position of each label's stage.
fn number_stages(stages: [List<Text>]) -> Map<Text, Size> fails Problem {
  claim succeeds == have_no_repeats(stages)
  claim if succeeds { are_stage_numbers(result, stages) }

  var stage_of = Map<Text, Size>()
  for number, stage in stages {
    // This and the inner loop's first two spare the prover a long search.
    invariant every done in 0..number {
      stages[done].all_distinct(label => label)
        and every label in stages[done] { stage_of.get(label) == done }
    }

    for at, label in stage {
      invariant every before in 0..at { stage_of.get(stage[before]) == number }
      invariant stage[..at].all_distinct(each => each)
      invariant every seen, _ in stage_of {
        (any before in 0..at { stage[before] == seen })
          or any earlier in 0..number { stages[earlier].has(seen) }
      }

      if stage_of.has(label) { fail :repeated_in_gates(label) }
      stage_of[label] = number
    }
  }

  stage_of
}

// Whether the map gives the position of each label's stage, and has no other labels.
pub spec fn are_stage_numbers(stage_of: Map<Text, Size>, stages: [List<Text>]) -> Bool {
  (every number, stage in stages {
    every label in stage { stage_of.get(label) == number }
  })
    and every label, _ in stage_of {
      any stage in stages { stage.has(label) }
    }
}
