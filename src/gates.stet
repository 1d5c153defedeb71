// Ordered gates. Holm's procedure tests one stage at a time, and the whole allowance passes to the
// next stage once every hypothesis in this one is rejected.
import ./holm
import ./hypothesis { Hypothesis, check_named }
import ./problem { Problem }
import ./step_down { Turn, share_equally, tested }

pub fn turns(hypotheses: [Hypothesis], stages: [List<Text>]) -> List<Turn> fails Problem {
  claim succeeds == fit(stages, hypotheses)
  claim if succeeds { is_permutation(tested(result), hypotheses) }
  claim if succeeds { share_equally(result) }
  claim if succeeds { keeps_stages(tested(result), stages) }

  stage_of = number_stages(stages)
  check_named(hypotheses, stage_of.keys())

  sorted = hypotheses.sorted_by(hypothesis => stage_of[hypothesis.label])
  var all = List<Turn>(), start: Size = 0
  while start < sorted.size {
    invariant all.size == start <= sorted.size and is_permutation(tested(all), sorted[..start])
    invariant every at, turn in all {
      stage_of.get(turn.hypothesis.label) == stage_of.get(sorted[at].label)
    }

    invariant share_equally(all)
    decreases sorted.size - start

    stage = stage_of[sorted[start].label]
    var end = start + 1
    while end < sorted.size and stage_of[sorted[end].label] == stage { end += 1 }

    added = holm.turns(sorted[start..end])
    prove every hypothesis in tested(added) { stage_of.get(hypothesis.label) == stage }
    all.append(added)
    start = end
  }

  prove every at in 0..all.size {
    every before in 0..at {
      stage_of[all[before].hypothesis.label] <= stage_of[all[at].hypothesis.label]
    }
  }

  prove every label, _ in stage_of {
    any hypothesis in tested(all) { hypothesis.label == label }
  }

  all
}

// Returns the position of each label's stage.
fn number_stages(stages: [List<Text>]) -> Map<Text, Size> fails Problem {
  claim succeeds == have_no_repeats(stages)
  claim if succeeds {
    every number, stage in stages {
      every label in stage { result.get(label) == number }
    }
  }

  claim if succeeds {
    every label, _ in result {
      any stage in stages { stage.has(label) }
    }
  }

  var stage_of = Map<Text, Size>()
  for number, stage in stages {
    for at, label in stage {
      invariant every seen, _ in stage_of {
        (any before in 0..at { stage[before] == seen })
          or any earlier in 0..number { stages[earlier].has(seen) }
      }

      if stage_of.has(label) { fail :repeated_in_gates(label) }
      stage_of[label] = number
    }
  }

  stage_of
}

// Whether the stages name each hypothesis once, and nothing else.
pub spec fn fit(stages: [List<Text>], hypotheses: [Hypothesis]) -> Bool {
  have_no_repeats(stages)
    and (every hypothesis in hypotheses {
      any stage in stages { stage.has(hypothesis.label) }
    })
    and every stage in stages {
      every label in stage {
        any hypothesis in hypotheses { hypothesis.label == label }
      }
    }
}

// Whether no label comes twice, either in one stage or in two.
pub spec fn have_no_repeats(stages: [List<Text>]) -> Bool {
  every number, stage in stages {
    stage.all_distinct(label => label) and every earlier in 0..number {
      every label in stage { not stages[earlier].has(label) }
    }
  }
}

// Whether each hypothesis in this order comes after all those that the earlier stages name.
pub spec fn keeps_stages(order: [Hypothesis], stages: [List<Text>]) -> Bool {
  every at, hypothesis in order {
    every number, stage in stages {
      if stage.has(hypothesis.label) {
        every earlier in 0..number {
          every label in stages[earlier] {
            any before in 0..at { order[before].label == label }
          }
        }
      }
    }
  }
}
