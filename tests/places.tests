import manytests { Fraction, Procedure, Report, Stage }
import ./helpers { expect_only_rounded, read_graph, read_hypotheses, read_numbers }

// Decides, and checks that rounding changed no more than it should.
fn decided(text: Str, procedure: Procedure, places: Int?, allowance: Str = "0.05") -> Report {
  hypotheses = read_hypotheses(text)
  exact = manytests.decide(hypotheses, Fraction.parse(allowance), procedure)
  report = manytests.decide(hypotheses, Fraction.parse(allowance), procedure, places)
  expect_only_rounded(report, exact, places)
  report
}

// Reads "a=0.01 b=1" as the adjusted values, both in the trace's order and by label.
fn expect_adjusted(report: Report, text: Str) {
  expected = read_numbers(text)
  expect report.trace.map(step => (step.label, step.adjusted)) == expected
  expect report.adjusted == Map.of_pairs(expected)
}

fn thresholds(report: Report) -> Text {
  report.trace.map(step => if step.threshold is some(faced) { "{faced}" } else { "none" }).join(" ")
}

const trial = "pain=0.0123 sleep=0.0317 mood=0.2"

test "Holm rounds to the places that are given, and otherwise not at all" {
  expect_adjusted(decided(trial, :holm, places: 3), "pain=0.037 sleep=0.063 mood=0.2")
  expect_adjusted(decided(trial, :holm, places: 1), "pain=0 sleep=0.1 mood=0.2")
  expect_adjusted(decided(trial, :holm, places: none), "pain=0.0369 sleep=0.0634 mood=0.2")

  report = decided(trial, :holm, places: each(some(3), some(1), none))
  expect report.discoveries == ["pain"] and thresholds(report) == "1/60 1/40 1/40"
}

test "Benjamini-Hochberg rounds to as many as 15 places" {
  (places, c) = each((3, "0.027"), (15, "0.026666666666667"))
  report = decided("a=0.001 b=0.011 c=0.02 d=0.3", :benjamini_hochberg, places)
  expect_adjusted(report, "a=0.004 b=0.022 c={c} d=0.3")
  expect report.discoveries == ["a", "b", "c"]
}

test "a half goes up, and a hair less goes down" {
  (p, adjusted) = each(("0.1245", "0.125"), ("0.12449999999999999999", "0.124"))
  report = decided("a=0.00625 b={p}", :holm, places: 3)
  expect_adjusted(report, "a=0.013 b={adjusted}")
  expect report.discoveries == ["a"]
}

test "values that become equal keep their order" {
  report = decided("z=0.004 a=0.007 m=0.9", :holm, places: 2)
  expect_adjusted(report, "z=0.01 a=0.01 m=0.9")
  expect report.discoveries == ["z", "a"]
}

test "with gates, a value can round to 0 or to 1" {
  report = decided("a=0.0001 b=0.9996 c=0", :gates([["a", "b"], ["c"]]), places: 3)
  expect_adjusted(report, "a=0 b=1 c=1")
  expect report.discoveries == ["a"] and thresholds(report) == "1/40 1/20 none"
  expect report.stage_allowances == [Fraction(1, 20), Fraction(0)]
}

test "parallel gates keep their thresholds and allowances exact" {
  primary = Stage {
    weights: [("breathing", Fraction(9)), ("survival", Fraction(1))],
    truncation: Fraction(0),
  }

  procedure = Procedure.parallel_gates([primary, Stage(["stay", "comfort"], Fraction(1))])
  report = decided("breathing=0.048 survival=0.003 stay=0.026 comfort=0.002", procedure, places: 3)
  expect_adjusted(report, "survival=0.03 comfort=0.04 breathing=0.053 stay=0.053")
  expect thresholds(report) == "1/200 1/400 9/200 1/200"
  expect report.discoveries == ["survival", "comfort"]
  expect report.stage_allowances == [Fraction(1, 20), Fraction(1, 200)]
}

test "a graph keeps its thresholds exact" {
  report = decided("a=0.01 b=0.0777 c=0", read_graph("a=3/4 b=1/4 c=0 a>b=1/2"), places: 3)
  expect_adjusted(report, "a=0.013 b=0.124 c=1")
  expect report.discoveries == ["a"] and thresholds(report) == "3/80 1/32 none"
}

test "a rounded value prints as README.md shows" {
  report = decided("pain=0.012 sleep=0.03 mood=0.2", :holm, places: 2)
  expect report.trace.map(step => "{step.label} {step.adjusted.to_float().to_fixed(2)}")
    == ["pain 0.04", "sleep 0.06", "mood 0.20"]
}

test "a near miss isn't rounded down to the allowance" {
  report = decided("a=0.0248 b=0.0504", each(:holm, :benjamini_hochberg), places: 3)
  expect_adjusted(report, "a=0.05 b=0.051")
  expect report.discoveries == ["a"]
}

test "a discovery isn't rounded up past the allowance" {
  report = decided("a=0.05", :holm, places: 1)
  expect_adjusted(report, "a=0")
  expect report.discoveries == ["a"]
}

test "values that were rounded up, away from the allowance, are listed" {
  p_values = "a=0.0168 b=0.02 c=0.3"
  report = decided(p_values, :holm, places: 3)
  expect_adjusted(report, "a=0.051 b=0.051 c=0.3")
  expect report.rounded_other_way == ["a", "b"] and report.discoveries.is_empty()

  finer = decided(p_values, :holm, places: each(some(4), none))
  expect_adjusted(finer, "a=0.0504 b=0.0504 c=0.3")
  expect finer.rounded_other_way.is_empty()
}

test "a value that's near the allowance isn't listed if it's the nearest number" {
  (p, adjusted) = each(("0.051", "0.051"), ("0.0505", "0.051"), ("0.0495", "0.05"))
  report = decided("a={p}", :holm, places: 3)
  expect_adjusted(report, "a={adjusted}")
  expect report.rounded_other_way.is_empty() and report.discoveries.has("a") == (p == "0.0495")
}

test "values that were rounded down are listed in the order of the trace" {
  report = decided("a=0.0166 z=0.0083", :benjamini_hochberg, places: 2, allowance: "1/60")
  expect_adjusted(report, "z=0.01 a=0.01")
  expect report.discoveries == ["z", "a"] and report.rounded_other_way == ["z", "a"]
}

test "with a tiny allowance, a value behind a closed gate is listed too" {
  gates = Procedure.gates([["g"], ["h"], ["k"]])
  report = decided("g=1e-8 h=1e-7 k=0", gates, places: 3, allowance: "5e-8")
  expect_adjusted(report, "g=0 h=0.001 k=0.001")
  expect report.discoveries == ["g"] and report.trace[2].threshold is none
  expect report.rounded_other_way == ["h", "k"]
}

test "in a graph, a value that no allowance reached can be rounded the other way" {
  report = decided("a=0.0378 b=0.001 c=0", read_graph("a=3/4 c=0 a>b=1"), places: 3)
  expect_adjusted(report, "a=0.051 b=0.051 c=1")
  expect thresholds(report) == "3/80 none none"
  expect report.discoveries.is_empty() and report.rounded_other_way == ["a", "b"]
}

test "in parallel gates, values in either stage can be rounded the other way" {
  primary = Stage(["pain", "function"], Fraction(1, 2))
  procedure = Procedure.parallel_gates([primary, Stage(["sleep", "mood"], Fraction(1))])
  report = decided("pain=0.01 function=0.0378 sleep=0.005 mood=0.02", procedure, places: 3)
  expect_adjusted(report, "pain=0.02 sleep=0.04 function=0.051 mood=0.051")
  expect thresholds(report) == "1/40 1/160 3/80 1/80"
  expect report.discoveries == ["pain", "sleep"]
  expect report.stage_allowances == [Fraction(1, 20), Fraction(1, 80)]
  expect report.rounded_other_way == ["function", "mood"]
}

test "a number of places that isn't from 1 to 15 is refused" {
  places = each(0, 16, -1, Int.min_value(), Int.max_value())
  hypotheses = read_hypotheses(each(trial, ""))
  expect manytests.decide(hypotheses, Fraction(1, 20), :holm, places) fails problem
    and problem == :places_out_of_range(places)
    and "{problem}" == "the number of places must be from 1 to 15, not {places}"
}

test "bad places are reported after a bad allowance, and before a bad p-value" {
  hypotheses = read_hypotheses("a=2")
  expect manytests.decide(hypotheses, Fraction(1), :holm, 0) fails :allowance_out_of_range(_)
  expect manytests.decide(hypotheses, Fraction(1, 20), :holm, 0) fails :places_out_of_range(0)
}
