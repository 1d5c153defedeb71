// Works out the exact trace, from a plan of the order in which a procedure takes the hypotheses.
// The plan is settled before the allowance is looked at, which is why raising the allowance can't
// remove a discovery.
import ./benjamini_hochberg
import ./definitions/benjamini_hochberg as benjamini_hochberg_definition { any_clears, shows_ranks }
import ./definitions/budget
import ./definitions/gates as gates_definition
import ./definitions/graph as graph_definition
import ./definitions/holm as holm_definition
import ./definitions/parallel_gates as parallel_gates_definition
import ./definitions/request { is_valid_procedure, valid_in_any_order }
import ./fraction { Fraction, is_proper, within }
import ./gates
import ./graph
import ./holm
import ./hypothesis { Hypothesis, are_valid, by_label, by_p, is_rising }
import ./parallel_gates
import ./problem { Problem }
import ./procedure { Procedure }
import ./report { Step, goes_by_thresholds, rises_to_one, traced }
import ./step_down { Turn, all_clear, easiest_go_first, shows_shares, tested }

// Checks the hypotheses and the procedure, and returns the trace with nothing rounded.
pub fn exact_trace(
  hypotheses: [Hypothesis],
  allowance: Fraction,
  procedure: Procedure,
) -> List<Step> fails Problem {
  claim succeeds == (are_valid(hypotheses) and is_valid_procedure(procedure, hypotheses))
  claim if procedure is :graph(weights) and fails problem {
    graph_definition.gives_exact_excess(problem, weights, hypotheses)
  }

  claim if succeeds { is_permutation(traced(result), hypotheses) }
  claim if succeeds { rises_to_one(result) and goes_by_thresholds(result) }

  // The trace follows a plan that's the same for every allowance, and its thresholds are that
  // plan's shares of the allowance. proved.stet builds on this.
  claim if succeeds {
    plan = Plan(by_label(hypotheses), procedure)
    result == plan.trace(allowance)
      and plan.is_followed(result, allowance)
      and plan.is_shown(result, allowance)
  }

  sorted = by_label(hypotheses)
  proof valid_in_any_order(procedure, sorted, hypotheses)
  proof if procedure is :graph(weights) {
    graph_definition.excess_in_any_order(weights, sorted, hypotheses)
  }

  Plan(sorted, procedure).trace(allowance)
}

// A step-down plan stops at the first miss. A step-up plan rejects up to the last p-value that
// meets its threshold, and so only needs them in rising order.
pub type Plan = step_down(List<Turn>) | step_up(List<Hypothesis>)

pub fn Plan.new(hypotheses: [Hypothesis], procedure: Procedure) -> Plan fails Problem {
  proved require hypotheses.all_distinct(hypothesis => hypothesis.label)
  claim succeeds == is_valid_procedure(procedure, hypotheses)
  claim if succeeds {
    is_permutation(result.order(), hypotheses) and result.is_in_order()
  }

  claim if succeeds and result is :step_down(turns) { budget.held_shares_fit(turns) }
  claim if procedure is :graph(weights) and fails problem {
    graph_definition.gives_exact_excess(problem, weights, hypotheses)
  }

  claim if succeeds {
    match procedure {
      :holm => result is :step_down(turns) and holm_definition.are_turns(turns)
      :benjamini_hochberg => result is :step_up(sorted) and is_rising(sorted)
      :gates(stages) => result is :step_down(turns)
        and gates_definition.keeps_stages(tested(turns), stages)
        and gates_definition.are_turns(turns, stages)
      :graph(weights) => result is :step_down(turns)
        and graph_definition.holds_only_what_arrived(turns, weights)
        and graph_definition.are_turns(turns, weights)
      :parallel_gates(stages) => result is :step_down(turns)
        and parallel_gates_definition.are_turns(turns, stages)
        and parallel_gates_definition.is_in_order(stages, tested(turns))
    }
  }

  plan: Plan = match procedure {
    :holm => :step_down(holm.turns(hypotheses))
    :benjamini_hochberg => :step_up(by_p(hypotheses))
    :gates(stages) => :step_down(gates.turns(hypotheses, stages))
    :graph(weights) => :step_down(graph.turns(hypotheses, weights))
    :parallel_gates(stages) => :step_down(parallel_gates.turns(hypotheses, stages))
  }

  proof if plan is :step_down(turns) and procedure is :holm | :gates(_) {
    step_down.equal_shares_are_in_order(turns)
    budget.equal_shares_fit(turns)
  }

  plan
}

pub fn Plan.trace(self, allowance: Fraction) -> List<Step> {
  claim @is_followed(result, allowance)
  claim rises_to_one(result)
  claim @is_shown(result, allowance)
  claim if @is_in_order() { goes_by_thresholds(result) }

  match self {
    :step_down(turns) => step_down.trace(turns, allowance)
    :step_up(sorted) => benjamini_hochberg.trace(sorted, allowance)
  }
}

pub spec fn Plan.order(self) -> [Hypothesis] {
  match self {
    :step_down(turns) => tested(turns)
    :step_up(sorted) => sorted
  }
}

pub spec fn Plan.is_in_order(self) -> Bool {
  match self {
    :step_down(turns) => easiest_go_first(turns)
    :step_up(sorted) => is_rising(sorted)
  }
}

// Whether the hypothesis at this position in the order is rejected.
pub spec fn Plan.rejects(self, at: Int, allowance: Fraction) -> Bool {
  match self {
    :step_down(turns) => all_clear(turns, at + 1, allowance)
    :step_up(sorted) => any_clears(sorted, at, allowance)
  }
}

// Whether the trace rejects what the plan does, and each adjusted value is within exactly those
// allowances at which the plan would reject its hypothesis.
pub spec fn Plan.is_followed(self, trace: [Step], allowance: Fraction) -> Bool {
  traced(trace) == @order() and every at, step in trace {
    step.is_rejected == @rejects(at, allowance) and every other: Fraction {
      if is_proper(other) { within(step.adjusted, other) == @rejects(at, other) }
    }
  }
}

// Whether each threshold in the trace is the plan's share of the allowance.
pub spec fn Plan.is_shown(self, trace: [Step], allowance: Fraction) -> Bool {
  match self {
    :step_down(turns) => shows_shares(trace, turns, allowance)
    :step_up(_) => shows_ranks(trace, allowance)
  }
}
