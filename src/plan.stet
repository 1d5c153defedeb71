// Turns a procedure into the order in which it takes the hypotheses. That's settled before the
// allowance is looked at, which is why raising the allowance can't remove a discovery.
import ./benjamini_hochberg
import ./definitions/benjamini_hochberg as benjamini_hochberg_definition { any_clears, shows_ranks }
import ./definitions/budget
import ./definitions/gates as gates_definition
import ./definitions/graph as graph_definition
import ./definitions/holm as holm_definition
import ./definitions/parallel_gates as parallel_gates_definition
import ./fraction { Fraction, is_proper, within }
import ./gates
import ./graph { Graph }
import ./holm
import ./hypothesis { Hypothesis, by_p, is_rising }
import ./parallel_gates
import ./problem { Problem }
import ./report { Step, goes_by_thresholds, rejected_labels, rises_to_one, traced }
import ./stage { Stage }
import ./step_down { Turn, all_clear, easiest_go_first, shows_shares, tested }

pub type Procedure =
  // Keeps the chance of even one false discovery within the allowance.
  | holm
  // Keeps the expected share of false discoveries within the allowance, if the tests are
  // independent or positively dependent.
  | benjamini_hochberg
  // Stages of labels, in order. Each is tested by Holm with the whole allowance, but only once all
  // the earlier ones are rejected in full. With one label in each, this is a fixed sequence.
  | gates(List<List<Text>>)
  // Each hypothesis is tested with its own share of the allowance, and passes that along its edges
  // when it's rejected.
  | graph(Graph)
  // Stages of weighted labels, in order. Each is tested by truncated Holm, and passes some of its
  // allowance to the next with each rejection.
  | parallel_gates(List<Stage>)

// Returns the allowance that had reached each stage when the testing in this trace stopped.
pub fn stage_allowances(
  procedure: Procedure,
  trace: [Step],
  allowance: Fraction,
) -> List<Fraction> {
  proved require if procedure is :parallel_gates(stages) {
    parallel_gates_definition.are_valid(stages)
  }

  claim are_stage_allowances(result, procedure, trace, allowance)

  match procedure {
    :holm | :benjamini_hochberg | :graph(_) => []
    :gates(stages) => gates.allowances(stages, trace, allowance)
    :parallel_gates(stages) => parallel_gates.allowances(stages, trace, allowance)
  }
}

pub type Plan = step_down(List<Turn>) | step_up(List<Hypothesis>)

pub fn Plan.new(hypotheses: [Hypothesis], procedure: Procedure) -> Plan fails Problem {
  proved require hypotheses.all_distinct(hypothesis => hypothesis.label)
  claim if succeeds {
    is_permutation(result.order(), hypotheses) and result.is_in_order()
  }

  claim if succeeds and result is :step_down(turns) { budget.held_shares_fit(turns) }
  claim if procedure is :holm | :benjamini_hochberg { succeeds }
  claim if procedure is :gates(stages) { succeeds == gates_definition.fit(stages, hypotheses) }
  claim if procedure is :graph(weights) { succeeds == graph_definition.fits(weights, hypotheses) }
  claim if procedure is :graph(weights) and fails problem {
    graph_definition.gives_exact_excess(problem, weights, hypotheses)
  }

  claim if procedure is :parallel_gates(stages) {
    succeeds == parallel_gates_definition.fit(stages, hypotheses)
  }

  claim if succeeds {
    match procedure {
      :holm => result is :step_down(turns) and holm_definition.are_turns(turns)
      :benjamini_hochberg => result is :step_up(sorted) and is_rising(sorted)
      :gates(stages) => result is :step_down(turns)
        and gates_definition.keeps_stages(tested(turns), stages)
        and gates_definition.are_turns(turns, stages)
      :graph(weights) => result is :step_down(turns)
        and graph_definition.holds_only_what_arrived(turns, weights)
        and graph_definition.are_turns(turns, weights)
      :parallel_gates(stages) => result is :step_down(turns)
        and parallel_gates_definition.are_turns(turns, stages)
        and parallel_gates_definition.is_in_order(stages, tested(turns))
    }
  }

  plan: Plan = match procedure {
    :holm => :step_down(holm.turns(hypotheses))
    :benjamini_hochberg => :step_up(by_p(hypotheses))
    :gates(stages) => :step_down(gates.turns(hypotheses, stages))
    :graph(weights) => :step_down(graph.turns(hypotheses, weights))
    :parallel_gates(stages) => :step_down(parallel_gates.turns(hypotheses, stages))
  }

  proof if plan is :step_down(turns) and procedure is :holm | :gates(_) {
    step_down.equal_shares_are_in_order(turns)
    budget.equal_shares_fit(turns)
  }

  plan
}

pub fn Plan.trace(self, allowance: Fraction) -> List<Step> {
  claim @is_followed(result, allowance)
  claim rises_to_one(result)
  claim @is_shown(result, allowance)
  claim if @is_in_order() { goes_by_thresholds(result) }

  match self {
    :step_down(turns) => step_down.trace(turns, allowance)
    :step_up(sorted) => benjamini_hochberg.trace(sorted, allowance)
  }
}

pub spec fn Plan.order(self) -> [Hypothesis] {
  match self {
    :step_down(turns) => tested(turns)
    :step_up(sorted) => sorted
  }
}

pub spec fn Plan.is_in_order(self) -> Bool {
  match self {
    :step_down(turns) => easiest_go_first(turns)
    :step_up(sorted) => is_rising(sorted)
  }
}

// Whether the hypothesis at this position in the order is rejected.
pub spec fn Plan.rejects(self, at: Int, allowance: Fraction) -> Bool {
  match self {
    :step_down(turns) => all_clear(turns, at + 1, allowance)
    :step_up(sorted) => any_clears(sorted, at, allowance)
  }
}

// Whether the trace rejects what the plan does, and each adjusted value is within exactly those
// allowances at which the plan would reject its hypothesis.
pub spec fn Plan.is_followed(self, trace: [Step], allowance: Fraction) -> Bool {
  traced(trace) == @order() and every at, step in trace {
    step.is_rejected == @rejects(at, allowance) and every other: Fraction {
      if is_proper(other) { within(step.adjusted, other) == @rejects(at, other) }
    }
  }
}

// Whether each threshold in the trace is the plan's share of the allowance.
pub spec fn Plan.is_shown(self, trace: [Step], allowance: Fraction) -> Bool {
  match self {
    :step_down(turns) => shows_shares(trace, turns, allowance)
    :step_up(_) => shows_ranks(trace, allowance)
  }
}

pub spec fn are_stage_allowances(
  amounts: [Fraction],
  procedure: Procedure,
  trace: [Step],
  allowance: Fraction,
) -> Bool {
  match procedure {
    :holm | :benjamini_hochberg | :graph(_) => amounts.is_empty()
    :gates(stages) => gates_definition.are_allowances(amounts, stages, trace, allowance)
    :parallel_gates(stages) =>
      parallel_gates_definition.are_allowances(amounts, stages, rejected_labels(trace), allowance)
  }
}

// What reached each stage depends only on the labels and the verdicts in the trace.
pub proof fn verdicts_settle_allowances(
  amounts: [Fraction],
  procedure: Procedure,
  a: [Step],
  b: [Step],
  allowance: Fraction,
) {
  require are_stage_allowances(amounts, procedure, a, allowance)
  require a.size == b.size, rejected_labels(a) == rejected_labels(b)
  require every at, step in b {
    step.label == a[at].label and step.is_rejected == a[at].is_rejected
  }

  claim are_stage_allowances(amounts, procedure, b, allowance)
}
