// Ordered gates. Holm's procedure tests one stage at a time, and the whole allowance passes to the
// next stage once every hypothesis in this one is rejected.
import ./holm
import ./hypothesis { Hypothesis, check_named }
import ./problem { Problem }
import ./step_down { Turn, tested }

pub fn turns(hypotheses: [Hypothesis], stages: [List<Text>]) -> List<Turn> fails Problem {
  claim if succeeds { is_permutation(tested(result), hypotheses) }

  stage_of = number_stages(stages)
  check_named(hypotheses, stage_of.keys())

  sorted = hypotheses.sorted_by(hypothesis => stage_of[hypothesis.label])
  var all = List<Turn>()
  runs = sorted.chunks_by(hypothesis => stage_of[hypothesis.label])
  prove runs.flat_map(run => run) == sorted
  for at, stage in runs {
    invariant is_permutation(tested(all), runs[..at].flat_map(run => run))

    all.append(holm.turns(stage))
  }

  all
}

// Returns the position of each label's stage.
fn number_stages(stages: [List<Text>]) -> Map<Text, Size> fails Problem {
  var stage_of = Map<Text, Size>()
  for number, stage in stages {
    for label in stage {
      if stage_of.has(label) { fail :repeated_in_gates(label) }
      stage_of[label] = number
    }
  }

  stage_of
}
