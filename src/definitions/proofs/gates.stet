// What follows from the definition of gates.
part of gates

// The stages go in order, so one is shut just when an earlier one has something that's kept.
pub proof fn kept_one_shuts(
  amounts: [Fraction],
  stages: [List<Text>],
  trace: [Step],
  discoveries: [Text],
  allowance: Fraction,
) {
  require are_allowances(amounts, stages, trace, allowance), keeps_stages(traced(trace), stages)
  require every step in trace { discoveries.has(step.label) == step.is_rejected }
  require every step in trace {
    any stage in stages { stage.has(step.label) }
  }

  require every stage in stages {
    every label in stage {
      any step in trace { step.label == label }
    }
  }

  claim amounts.size == stages.size and every number, amount in amounts {
    is_open = every earlier in 0..number {
      every label in stages[earlier] { discoveries.has(label) }
    }

    if is_open { amount == allowance } else { amount.top() == 0 }
  }

  if trace.find_where(step => not step.is_rejected) is some(at)
      and stages.find_where(stage => stage.has(trace[at].label)) is some(open) {
    prove every earlier in 0..open {
      every label in stages[earlier] {
        any before in 0..at { traced(trace)[before].label == label }
      }
    }
  }
}
