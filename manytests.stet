// Decides which of many hypotheses to reject while controlling false discoveries.
//
//     hypotheses = [Hypothesis("pain", "0.012"), Hypothesis("sleep", "0.2")]
//     report = manytests.decide(hypotheses, Fraction.parse("0.05"), :holm)
//     expect report.discoveries == ["pain"]

pub module

must only panic explicitly

import ./src/allowances { are_stage_allowances, stage_allowances }
import ./src/definitions/graph as graph_definition { gives_exact_excess }
import ./src/definitions/request { is_valid_request }
import ./src/fraction
import ./src/graph
import ./src/hypothesis
import ./src/plan { exact_trace }
import ./src/problem
import ./src/procedure
import ./src/report {
  goes_by_adjusted_values, goes_by_thresholds, rises_to_one, summarize, sums_up_its_trace, traced,
}
import ./src/rounding { Places, is_rounded_as_asked, round_adjusted }
import ./src/stage

// An exact fraction of any size, which is never negative.
pub type Fraction = fraction.Fraction

// Why Fraction.parse, Fraction.from_float or Fraction.sub refused a number.
pub type BadNumber = fraction.BadNumber

// A label and a p-value.
pub type Hypothesis = hypothesis.Hypothesis

// Where the allowance starts, and where a rejected hypothesis's share of it flows next.
pub type Graph = graph.Graph

// One stage of parallel gates: its weighted labels and its truncation.
pub type Stage = stage.Stage

// The adjusted p-values, the discoveries, the trace, the allowance that reached each stage and the
// labels that were rounded the other way.
pub type Report = report.Report

// One hypothesis in a trace, with the threshold that it faced.
pub type Step = report.Step

// Why `decide` refused a request.
pub type Problem = problem.Problem

// One of :holm, :benjamini_hochberg, :gates(stages), :parallel_gates(stages) and :graph(graph).
pub type Procedure = procedure.Procedure

// Tests the hypotheses, whose labels must all differ, with an allowance above 0 and below 1.
//
// `places`, from 1 to 15, rounds each adjusted value to the nearest number with that many decimal
// places, and a half goes up. A value that would cross the allowance is rounded the other way, and
// its label is listed in the report's `rounded_other_way`.
pub fn decide(
  hypotheses: [Hypothesis],
  allowance: Fraction,
  procedure: Procedure,
  places: Int? = none,
) -> Report fails Problem {
  // A request is refused exactly when it isn't valid.
  claim succeeds == is_valid_request(hypotheses, allowance, procedure, places)

  // If a graph is refused for adding up to more than 1, the excess is exactly the sum less 1.
  claim if procedure is :graph(weights) and fails problem {
    gives_exact_excess(problem, weights, hypotheses)
  }

  // Each hypothesis is in the trace once.
  claim if succeeds { is_permutation(traced(result.trace), hypotheses) }

  // The trace goes from the lowest adjusted value to the highest, and none is above 1.
  claim if succeeds { rises_to_one(result.trace) }

  // A hypothesis is rejected exactly when its adjusted value is within the allowance.
  claim if succeeds { goes_by_adjusted_values(result, hypotheses, allowance) }

  // It's also rejected exactly when its p-value is within the threshold that it faced.
  claim if succeeds { goes_by_thresholds(result.trace) }

  // The adjusted values are the trace's, and the discoveries are its rejected labels, in order.
  claim if succeeds { sums_up_its_trace(result) }

  // Both kinds of gates list the allowance that reached each stage, and the others list none.
  claim if succeeds {
    are_stage_allowances(result.stage_allowances, procedure, result.trace, allowance)
  }

  // The report is the exact one, except that any places round its adjusted values, and list those
  // that aren't the nearest. proved.stet says what the exact one is for each procedure.
  claim if succeeds {
    exact = exact_trace(hypotheses, allowance, procedure)
    result.stage_allowances == stage_allowances(procedure, exact, allowance)
      and is_rounded_as_asked(result, exact, places, allowance)
  }

  // At 1, every adjusted value would be within the allowance, even behind a closed gate. At 0, a
  // p-value of 0 would be rejected with no allowance at all.
  if allowance.is_zero() or not allowance.is_below_one() { fail :allowance_out_of_range(allowance) }
  if places is some(count) and Places.of(count) is none { fail :places_out_of_range(count) }

  var trace = exact_trace(hypotheses, allowance, procedure)
  prove traced(trace).all_distinct(each => each.label)
  prove every given in hypotheses {
    any step in trace { step.label == given.label }
  }

  reached = stage_allowances(procedure, trace, allowance)
  var other_way = List<Text>()
  if places is some(count) {
    spec exact = trace
    other_way = round_adjusted(edit trace, count, allowance)
    proof rounding.keeps_the_rules(exact, trace, count, allowance)
    proof rounding.keeps_the_discoveries(exact, trace, count, allowance)
    proof allowances.verdicts_settle_allowances(reached, procedure, exact, trace, allowance)
  }

  summarize(trace, reached, other_way)
}
