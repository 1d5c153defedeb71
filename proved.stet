// Rules about `decide` that follow from its claims, compare two calls or hold for one procedure.
// This file is only here for its proofs, and the package's users can't import it.
import ./manytests { Fraction, Graph, Hypothesis, Procedure, Stage, Step, decide }
import ./src/definitions/budget { stays_within, thresholds_fit }
import ./src/definitions/earlier_stages {
  differ_only_later, early_ones_fare_alike, fare_alike, is_run,
}
import ./src/definitions/gates as gates_definition { keeps_stages }
import ./src/definitions/graph as graph_definition
import ./src/definitions/parallel_gates as parallel_gates_definition { is_early, labels, names }
import ./src/definitions/ratio { ratio }
import ./src/definitions/step_down as step_down_definition { follows_its_turns, steps_down }
import ./src/fraction { as_ratio, is_proper, within }
import ./src/hypothesis { by_label, is_rising }
import ./src/plan { Plan }
import ./src/report { rejections, traced }
import ./src/rounding {
  each_is_listed_once, is_nearest, is_rounded, keeps_order, keeps_the_discoveries, not_nearest,
  rounds_to,
}
import ./src/step_down { all_clear, held, shows_shares, tested }
import ./src/threshold { clears, clears_as, equal_shares_face_alike, is_threshold, is_within_share }

// The discoveries are the labels of the rejected steps and no others, and none is listed twice.
pub proof fn each_discovery_is_listed_once(
  hypotheses: [Hypothesis],
  allowance: Fraction,
  procedure: Procedure,
  places: Int?,
) {
  claim if decide(hypotheses, allowance, procedure, places) returns report {
    report.discoveries.all_distinct(label => label)
      and (every step in report.trace { report.discoveries.has(step.label) == step.is_rejected })
      and every label in report.discoveries {
        any step in report.trace { step.label == label }
      }
  }

  if decide(hypotheses, allowance, procedure, places) returns report {
    prove traced(report.trace).all_distinct(each => each.label)
    prove report.trace.all_distinct(step => step.label)
  }
}

// Giving a number of places rounds each adjusted value, and changes nothing else in the report but
// its list of those that went the other way. So what the rules below say of discoveries, thresholds
// and allowances holds with places too.
pub proof fn places_round_values_and_keep_verdicts(
  hypotheses: [Hypothesis],
  allowance: Fraction,
  procedure: Procedure,
  places: Int,
) {
  claim if decide(hypotheses, allowance, procedure, places) returns rounded
      and decide(hypotheses, allowance, procedure) returns exact {
    is_rounded(exact.trace, rounded.trace, places, allowance)
      and rounded.discoveries == exact.discoveries
      and rounded.stage_allowances == exact.stage_allowances
  }

  if decide(hypotheses, allowance, procedure, places) returns rounded
      and decide(hypotheses, allowance, procedure) returns exact {
    keeps_the_discoveries(exact.trace, rounded.trace, places, allowance)
  }
}

// A label is listed as rounded the other way exactly when its reported value isn't the nearest
// number to its exact one. None is listed twice, and they're in the order of the trace.
pub proof fn those_rounded_the_other_way_are_listed(
  hypotheses: [Hypothesis],
  allowance: Fraction,
  procedure: Procedure,
  places: Int,
) {
  claim if decide(hypotheses, allowance, procedure, places) returns rounded
      and decide(hypotheses, allowance, procedure) returns exact {
    rounded.rounded_other_way == not_nearest(exact.trace, rounded.trace, places)
      and rounded.rounded_other_way.all_distinct(label => label)
      and every at, step in rounded.trace {
        rounded.rounded_other_way.has(step.label)
          == not is_nearest(exact.trace[at].adjusted, step.adjusted, places)
      }
  }

  if decide(hypotheses, allowance, procedure, places) returns rounded
      and decide(hypotheses, allowance, procedure) returns exact {
    prove traced(rounded.trace).all_distinct(each => each.label)
    each_is_listed_once(exact.trace, rounded.trace, places)
  }
}

// Listing the hypotheses in another order changes nothing in the report.
pub proof fn order_changes_nothing(
  a: [Hypothesis],
  b: [Hypothesis],
  allowance: Fraction,
  procedure: Procedure,
  places: Int?,
) {
  require is_permutation(a, b)

  claim if decide(a, allowance, procedure, places) returns report {
    decide(b, allowance, procedure, places) == report
  }

  same_once_sorted(a, b)
}

proof fn same_once_sorted(a: [Hypothesis], b: [Hypothesis]) {
  require is_permutation(a, b)

  claim if by_label(a) returns sorted { by_label(b) == sorted }

  if by_label(a) returns first and by_label(b) returns second {
    // The labels all differ, so there's only one sorted order.
    permutation_sorted(first, second, (x, y) => x.label < y.label)
  }
}

// Raising the allowance never removes a discovery.
pub proof fn more_allowance_keeps_discoveries(
  hypotheses: [Hypothesis],
  low: Fraction,
  high: Fraction,
  procedure: Procedure,
) {
  require within(low, high)

  claim if decide(hypotheses, low, procedure) returns few
      and decide(hypotheses, high, procedure) returns more {
    every label in few.discoveries { more.discoveries.has(label) }
  }

  if decide(hypotheses, low, procedure) returns few
      and decide(hypotheses, high, procedure) returns more {
    each_discovery_is_listed_once(hypotheses, low, procedure, none)
    each_discovery_is_listed_once(hypotheses, high, procedure, none)
    prove few.trace.size == more.trace.size
    prove every at, step in few.trace { more.trace[at].label == step.label }

    // An adjusted value that's within the low allowance is within the high one.
    prove every at, step in few.trace {
      if step.is_rejected { within(step.adjusted, high) }
    }

    prove every at, step in few.trace {
      if step.is_rejected { more.trace[at].is_rejected }
    }
  }
}

// No threshold is above the allowance, and those that were held together when testing stopped add
// up to no more than it. Benjamini-Hochberg doesn't share the allowance out, and so is left out.
pub proof fn no_more_allowance_is_handed_out(
  hypotheses: [Hypothesis],
  allowance: Fraction,
  procedure: Procedure,
) {
  require procedure is not :benjamini_hochberg

  claim if decide(hypotheses, allowance, procedure) returns report {
    stays_within(report.trace, allowance)
  }

  if decide(hypotheses, allowance, procedure) returns report
      and Plan(by_label(hypotheses), procedure) returns :step_down(turns) {
    thresholds_fit(report.trace, turns, allowance)
  }
}

// Holm's adjusted values are those of its definition. Of m rising p-values, one is rejected at a
// level if it and all before it are within 1/m, 1/(m - 1), 1/(m - 2) and so on of that level.
pub proof fn holm_follows_its_definition(
  hypotheses: [Hypothesis],
  allowance: Fraction,
  level: Fraction,
) {
  require is_proper(level)

  claim if decide(hypotheses, allowance, :holm) returns report {
    is_rising(traced(report.trace)) and every at, step in report.trace {
      within(step.adjusted, level) == every k in 0..=at {
        is_within_share(report.trace[k].p, 1, report.trace.size - k, level)
      }
    }
  }

  if decide(hypotheses, allowance, :holm) returns report
      and Plan(by_label(hypotheses), :holm) returns :step_down(turns) {
    // The trace is in the plan's order. Saying so spares the prover a long search.
    prove traced(report.trace) == tested(turns) and is_rising(tested(turns))
    prove every at, step in report.trace {
      within(step.adjusted, level) == all_clear(turns, at + 1, level)
    }

    prove every k, turn in turns { report.trace[k].p == turn.hypothesis.p }
    prove every k, turn in turns {
      clears(turn.hypothesis.p, as_ratio(turn.share), level)
        == is_within_share(turn.hypothesis.p, 1, turns.size - k, level)
    } by {
      clears_as(turn.hypothesis.p, turn.share, 1, turns.size - k, level)
    }
  }
}

// A discovery of Holm's faced an equal share among those that were left at its turn, and the rest
// face an equal share among themselves.
pub proof fn holm_shows_its_thresholds(hypotheses: [Hypothesis], allowance: Fraction) {
  claim if decide(hypotheses, allowance, :holm) returns report {
    every at, step in report.trace {
      is_threshold(
        step.threshold,
        ratio(1, report.trace.size - min(at, report.discoveries.size)),
        allowance,
      )
    }
  }

  if decide(hypotheses, allowance, :holm) returns report
      and Plan(by_label(hypotheses), :holm) returns :step_down(turns) {
    found = report.discoveries.size
    prove found == rejections(report.trace) and turns.size == report.trace.size

    prove every at, step in report.trace {
      is_threshold(step.threshold, ratio(1, turns.size - min(at, found)), allowance)
    } by {
      equal_shares_face_alike(
        step.threshold,
        held(turns, min(at, found), at),
        ratio(1, turns.size - min(at, found)),
        allowance,
      )
    }
  }
}

// Benjamini and Hochberg's adjusted values are those of their definition. Of m rising p-values, one
// is rejected at a level if it or a later one, the kth, is within k/m of that level.
pub proof fn benjamini_hochberg_follows_its_definition(
  hypotheses: [Hypothesis],
  allowance: Fraction,
  level: Fraction,
) {
  require is_proper(level)

  claim if decide(hypotheses, allowance, :benjamini_hochberg) returns report {
    is_rising(traced(report.trace)) and every at, step in report.trace {
      within(step.adjusted, level) == any k in at..report.trace.size {
        is_within_share(report.trace[k].p, k + 1, report.trace.size, level)
      }
    }
  }

  if decide(hypotheses, allowance, :benjamini_hochberg) returns report
      and Plan(by_label(hypotheses), :benjamini_hochberg) returns :step_up(sorted) {
    // The trace is in the plan's order. Saying so spares the prover a long search.
    prove traced(report.trace) == sorted and is_rising(sorted)
  }
}

// If Benjamini-Hochberg makes k discoveries, they all face k/m of the allowance. Each of the rest
// faces the share of its own rank.
pub proof fn benjamini_hochberg_shows_its_thresholds(
  hypotheses: [Hypothesis],
  allowance: Fraction,
) {
  claim if decide(hypotheses, allowance, :benjamini_hochberg) returns report {
    every at, step in report.trace {
      is_threshold(
        step.threshold,
        ratio(max(at + 1, report.discoveries.size), report.trace.size),
        allowance,
      )
    }
  }

  if decide(hypotheses, allowance, :benjamini_hochberg) returns report {
    prove report.discoveries.size == rejections(report.trace)
  }
}

// Gates take the stages in order, and their adjusted values and thresholds are exactly those of
// Holm's procedure within each stage.
pub proof fn gates_follow_their_definition(
  hypotheses: [Hypothesis],
  allowance: Fraction,
  stages: [List<Text>],
) {
  claim if decide(hypotheses, allowance, :gates(stages)) returns report {
    keeps_stages(traced(report.trace), stages)
      and steps_down(
        report.trace,
        allowance,
        (now, at) => gates_definition.share_in(stages, traced(report.trace), now, at),
      )
  }

  if decide(hypotheses, allowance, :gates(stages)) returns report
      and Plan(by_label(hypotheses), :gates(stages)) returns :step_down(turns) {
    follows_its_turns(
      report.trace,
      turns,
      allowance,
      (now, at) => gates_definition.share_in(stages, traced(report.trace), now, at),
    )
  }
}

// Nothing in a stage is discovered unless everything in the earlier stages is.
pub proof fn gates_open_in_order(
  hypotheses: [Hypothesis],
  allowance: Fraction,
  stages: [List<Text>],
  earlier: Size,
  later: Size,
) {
  require earlier < later < stages.size

  claim if decide(hypotheses, allowance, :gates(stages)) returns report {
    every label in stages[later] {
      every keeper in stages[earlier] {
        if report.discoveries.has(label) { report.discoveries.has(keeper) }
      }
    }
  }

  if decide(hypotheses, allowance, :gates(stages)) returns report {
    prove keeps_stages(traced(report.trace), stages)
    discoveries_come_first(hypotheses, allowance, :gates(stages))
    prove every at, step in report.trace {
      if step.is_rejected and stages[later].has(step.label) {
        every keeper in stages[earlier] { report.discoveries.has(keeper) }
      }
    }
  }
}

// A stage of gates is listed with the whole allowance if everything in the earlier stages is
// discovered, and otherwise with 0.
pub proof fn gates_list_their_allowances(
  hypotheses: [Hypothesis],
  allowance: Fraction,
  stages: [List<Text>],
) {
  claim if decide(hypotheses, allowance, :gates(stages)) returns report {
    report.stage_allowances.size == stages.size
      and every number, amount in report.stage_allowances {
        is_open = every earlier in 0..number {
          every label in stages[earlier] { report.discoveries.has(label) }
        }

        if is_open { amount == allowance } else { amount.top() == 0 }
      }
  }

  if decide(hypotheses, allowance, :gates(stages)) returns report {
    prove keeps_stages(traced(report.trace), stages) and gates_definition.fit(stages, hypotheses)
    prove every step in report.trace {
      any stage in stages { stage.has(step.label) }
    }

    prove every stage in stages {
      every label in stage {
        any step in report.trace { step.label == label }
      }
    }

    gates_definition.kept_one_shuts(
      report.stage_allowances, stages, report.trace, report.discoveries, allowance,
    )
  }
}

// With parallel gates, the order and its ties, the adjusted values, the thresholds and the
// allowance of each stage are exactly those that the definition's formulas give.
pub proof fn parallel_gates_follow_their_definition(
  hypotheses: [Hypothesis],
  allowance: Fraction,
  stages: List<Stage>,
) {
  claim if decide(hypotheses, allowance, :parallel_gates(stages)) returns report {
    steps_down(
      report.trace,
      allowance,
      (now, at) => parallel_gates_definition.share_in(stages, traced(report.trace), now, at),
    )
      and parallel_gates_definition.is_in_order(stages, traced(report.trace))
      and parallel_gates_definition.are_allowances(
        report.stage_allowances, stages, report.discoveries, allowance,
      )
  }

  if decide(hypotheses, allowance, :parallel_gates(stages)) returns report
      and Plan(by_label(hypotheses), :parallel_gates(stages)) returns :step_down(turns) {
    follows_its_turns(
      report.trace,
      turns,
      allowance,
      (now, at) => parallel_gates_definition.share_in(stages, traced(report.trace), now, at),
    )
  }
}

// With parallel gates, nothing in a stage is discovered unless each earlier stage is empty or has a
// discovery.
pub proof fn parallel_gates_open_in_order(
  hypotheses: [Hypothesis],
  allowance: Fraction,
  stages: List<Stage>,
  earlier: Size,
  later: Size,
) {
  require earlier < later < stages.size, not stages[earlier].weights.is_empty()

  claim if decide(hypotheses, allowance, :parallel_gates(stages)) returns report {
    every label in report.discoveries {
      if names(stages[later], label) {
        any entry in stages[earlier].weights { report.discoveries.has(entry.0) }
      }
    }
  }

  parallel_gates_follow_their_definition(hypotheses, allowance, stages)
  discoveries_come_first(hypotheses, allowance, :parallel_gates(stages))
  if decide(hypotheses, allowance, :parallel_gates(stages)) returns report
      and every entry in stages[earlier].weights { not report.discoveries.has(entry.0) } {
    order = traced(report.trace)
    prove parallel_gates_definition.are_valid(stages) and is_proper(allowance)
    prove every at, step in report.trace {
      if step.is_rejected { not names(stages[later], step.label) }
    } by {
      before = labels(order)[..at]
      prove every label in before { report.discoveries.has(label) }
      prove within(step.adjusted, allowance)
      prove parallel_gates_definition.share_in(stages, order, at, at).top > 0
      parallel_gates_definition.untouched_stage_shuts(stages, before, earlier, later)
      if names(stages[later], step.label) {
        parallel_gates_definition.label_is_found(stages, before, later, step.label)
      }
    }
  }
}

// With parallel gates, changing p-values after the first `count` stages never changes the
// threshold, the adjusted value or the verdict of a hypothesis in those.
pub proof fn later_stages_change_nothing_earlier(
  a: [Hypothesis],
  b: [Hypothesis],
  allowance: Fraction,
  stages: List<Stage>,
  count: Size,
) {
  require differ_only_later(a, b, stages, count)

  claim if decide(a, allowance, :parallel_gates(stages)) returns before
      and decide(b, allowance, :parallel_gates(stages)) returns after {
    every step in before.trace {
      every same in after.trace {
        if step.label == same.label and is_early(stages, count, step.label) {
          fare_alike(step, same)
        }
      }
    }
  }

  parallel_trace_is_a_run(a, allowance, stages)

  // The same holds for the changed p-values.
  parallel_trace_is_a_run(b, allowance, stages)
  if decide(a, allowance, :parallel_gates(stages)) returns before
      and decide(b, allowance, :parallel_gates(stages)) returns after {
    permutation_has_same_items(traced(after.trace), b)
    prove every i, step in before.trace {
      every j, same in after.trace {
        if step.label == same.label and is_early(stages, count, step.label) {
          fare_alike(step, same)
        }
      }
    } by {
      early_ones_fare_alike(before.trace, after.trace, i, j, stages, count, allowance)
    }
  }
}

// That holds with places too, since two steps that fare alike still do once they're rounded.
pub proof fn rounded_steps_fare_alike(
  a: Step,
  b: Step,
  rounded_a: Fraction,
  rounded_b: Fraction,
  places: Int,
  allowance: Fraction,
) {
  require fare_alike(a, b)
  require rounds_to(a.adjusted, rounded_a, places, allowance)
  require rounds_to(b.adjusted, rounded_b, places, allowance)

  claim fare_alike(Step { ..a, adjusted: rounded_a }, Step { ..b, adjusted: rounded_b })

  // Each value is at most the other, and rounding keeps that.
  keeps_order(a.adjusted, b.adjusted, rounded_a, rounded_b, places, allowance)
  keeps_order(b.adjusted, a.adjusted, rounded_b, rounded_a, places, allowance)
}

proof fn parallel_trace_is_a_run(
  hypotheses: [Hypothesis],
  allowance: Fraction,
  stages: List<Stage>,
) {
  claim if decide(hypotheses, allowance, :parallel_gates(stages)) returns report {
    is_run(report.trace, stages, allowance)
  }

  parallel_gates_follow_their_definition(hypotheses, allowance, stages)
  if decide(hypotheses, allowance, :parallel_gates(stages)) returns report
      and Plan(by_label(hypotheses), :parallel_gates(stages)) returns :step_down(turns) {
    parallel_gates_definition.fit_in_any_order(stages, traced(report.trace), hypotheses)
    prove traced(report.trace).all_distinct(each => each.label)
    prove shows_shares(report.trace, turns, allowance) and is_proper(allowance)
  }
}

// A graph's order, adjusted values and thresholds are exactly those that the paper's formulas give.
pub proof fn graphs_follow_their_definition(
  hypotheses: [Hypothesis],
  allowance: Fraction,
  graph: Graph,
) {
  claim if decide(hypotheses, allowance, :graph(graph)) returns report {
    steps_down(
      report.trace,
      allowance,
      (now, at) => graph_definition.share_in(graph, traced(report.trace), now, at),
    )
  }

  if decide(hypotheses, allowance, :graph(graph)) returns report
      and Plan(by_label(hypotheses), :graph(graph)) returns :step_down(turns) {
    follows_its_turns(
      report.trace,
      turns,
      allowance,
      (now, at) => graph_definition.share_in(graph, traced(report.trace), now, at),
    )
  }
}

// In a graph, each discovery either started with some allowance, or has an edge from an earlier
// discovery. So a path of discoveries leads to it from where the allowance started.
pub proof fn discoveries_were_reached(hypotheses: [Hypothesis], allowance: Fraction, graph: Graph) {
  claim if decide(hypotheses, allowance, :graph(graph)) returns report {
    every at, step in report.trace {
      if report.discoveries.has(step.label) and not graph.starts_at(step.label) {
        any before in 0..at {
          report.discoveries.has(report.trace[before].label)
            and graph.has_edge(report.trace[before].label, step.label)
        }
      }
    }
  }

  discoveries_come_first(hypotheses, allowance, :graph(graph))
  if decide(hypotheses, allowance, :graph(graph)) returns report
      and Plan(by_label(hypotheses), :graph(graph)) returns :step_down(turns) {
    prove report.trace.size == turns.size
    prove every at, step in report.trace { step.label == turns[at].hypothesis.label }

    prove every at, step in report.trace {
      if step.is_rejected and not graph.starts_at(step.label) {
        any before in 0..at { graph.has_edge(turns[before].hypothesis.label, step.label) }
      }
    }
  }
}

// Whatever comes before a discovery in the trace is a discovery too.
proof fn discoveries_come_first(
  hypotheses: [Hypothesis],
  allowance: Fraction,
  procedure: Procedure,
) {
  claim if decide(hypotheses, allowance, procedure) returns report {
    every at, step in report.trace {
      every before in 0..at {
        if step.is_rejected { report.discoveries.has(report.trace[before].label) }
      }
    }
  }
}
