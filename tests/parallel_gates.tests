import manytests { Fraction, Procedure, Stage }
import ./helpers { reached, read_hypotheses, read_numbers, traced }

// Reads "a=3 b=1" as weights.
fn weighted(text: Str, truncation: Str) -> Stage {
  Stage { weights: read_numbers(text), truncation: Fraction.parse(truncation) }
}

fn trial(truncation: Fraction) -> Procedure {
  :parallel_gates([Stage(["pain", "function"], truncation), Stage(["sleep", "mood"], Fraction(1))])
}

test "a secondary outcome can be claimed though one primary misses" {
  p_values = "pain=0.01 function=0.06 sleep=0.005 mood=0.02"
  expect traced(p_values, trial(Fraction(1, 2))) == [
    "pain met 1/40, adjusted 1/50",
    "sleep met 1/160, adjusted 1/25",
    "function missed 3/80, adjusted 2/25",
    "mood missed 1/80, adjusted 2/25",
  ]

  expect reached(p_values, trial(Fraction(1, 2))) == "1/20 1/80"
}

test "p-values that are exactly on their thresholds are rejected" {
  p_values = "pain=0.01 function=0.0375 sleep=0.001 mood=0.05"
  expect traced(p_values, trial(Fraction(1, 2))) == [
    "pain met 1/40, adjusted 1/50",
    "sleep met 1/160, adjusted 1/50",
    "function met 3/80, adjusted 1/20",
    "mood met 1/20, adjusted 1/20",
  ]

  expect reached(p_values, trial(Fraction(1, 2))) == "1/20 1/20"
}

test "the gate stays shut until a primary is rejected, even for a p-value of 0" {
  p_values = "pain=0.03 function=0.03 sleep=0 mood=0.001"
  expect traced(p_values, trial(Fraction(1, 2))) == [
    "function missed 1/40, adjusted 3/50",
    "sleep missed nothing, adjusted 3/50",
    "mood missed nothing, adjusted 3/50",
    "pain missed 1/40, adjusted 3/50",
  ]

  expect reached(p_values, trial(Fraction(1, 2))) == "1/20 0"
}

test "a truncation of 1 is all or nothing, as gates are" {
  p_values = "pain=0.01 function=0.06 sleep=0.005 mood=0.02"
  procedure = each(trial(Fraction(1)), Procedure.gates([["pain", "function"], ["sleep", "mood"]]))
  expect traced(p_values, procedure) == [
    "pain met 1/40, adjusted 1/50",
    "function missed 1/20, adjusted 3/50",
    "sleep missed nothing, adjusted 3/50",
    "mood missed nothing, adjusted 3/50",
  ]

  expect reached(p_values, procedure) == "1/20 0"
}

test "the last stage that has any hypotheses is weighted Holm" {
  p_values = "a=0.024 b=0.012 c=0.06"
  weights = each("a=3 b=1 c=1", "a=0.6 b=0.2 c=0.2")
  procedure = Procedure.parallel_gates([weighted(weights, "0"), weighted("", each("0", "1"))])
  expect traced(p_values, procedure)
    == ["a met 3/100, adjusted 1/25", "b met 1/40, adjusted 1/25", "c missed 1/20, adjusted 3/50"]

  expect reached(p_values, procedure) == "1/20 0"
}

test "allowance flows through four stages, one of them empty" {
  p_values = "a=0.03 b=0.9 c=0.005 d=0.5 e=0.003"
  procedure = Procedure.parallel_gates([
    weighted("a=3 b=1", "0"),
    weighted("", "1/2"),
    weighted("c=1 d=2", "1/2"),
    weighted("e=1", "1"),
  ])

  expect traced(p_values, procedure) == [
    "a met 3/80, adjusted 1/25",
    "c met 1/80, adjusted 1/25",
    "e met 1/160, adjusted 1/25",
    "d missed 1/32, adjusted 4/5",
    "b missed 1/80, adjusted 1",
  ]

  expect reached(p_values, procedure) == "1/20 3/80 3/80 1/160"
}

test "a tie between stages goes by label" {
  p_values = "z=0.01 y=0.02 b=0.02"
  procedure = Procedure.parallel_gates([Stage(["z", "y"], Fraction(0)), Stage(["b"], Fraction(1))])
  expect traced(p_values, procedure)
    == ["z met 1/40, adjusted 1/50", "b met 1/40, adjusted 1/25", "y met 1/40, adjusted 1/25"]

  expect reached(p_values, procedure) == "1/20 1/20"
}

test "empty stages at either end are listed, and pass on all that they get" {
  empty = weighted("", "1/2")
  procedure = Procedure.parallel_gates([empty, weighted("a=1 b=1", "0"), empty, empty])
  expect reached("a=0.01 b=0.06", procedure) == "1/20 1/20 0 0"
  expect reached("a=0.01 b=0.05", procedure) == "1/20 1/20 1/20 1/20"
  expect reached("", :parallel_gates([empty, empty])) == "1/20 1/20"
}

fn decide_in(first: Stage, second: Stage) -> manytests.Report {
  manytests.decide(
    read_hypotheses("a=0.024 b=0.012 c=0.06"),
    Fraction(1, 20),
    :parallel_gates([first, second]),
  )
}

test "a weight of 0 is refused, by its label" {
  expect decide_in(weighted("a=3 b=0 c=1", "0"), weighted("", "1")) fails problem
    and problem is :zero_weight("b")
    and "{problem}" == "the weight of b must be above 0"
}

test "a truncation above 1 is refused, even where it wouldn't be used" {
  expect decide_in(weighted("a=3 b=1 c=1", "0"), weighted("", "1.01")) fails problem
    and problem is :truncation_above_one(2)
    and "{problem}" == "the truncation of stage 2 is above 1"
  expect decide_in(weighted("a=3 b=1 c=1", "1.01"), weighted("", "1")) fails :truncation_above_one(
    1
  )
}

test "the stages must name each hypothesis once" {
  all = weighted("a=3 b=1 c=1", "0")
  expect decide_in(weighted("a=3 b=1", "0"), weighted("", "1")) fails :left_out("c")
  expect decide_in(all, weighted("c=1", "1")) fails :repeated_in_gates("c")
  expect decide_in(weighted("a=3 b=1 b=2", "0"), weighted("c=1", "1")) fails :repeated_in_gates("b")
  expect decide_in(all, weighted("d=1", "1")) fails :unknown_label("d")
}

fn decide_two(stages: List<Stage>) -> manytests.Report {
  manytests.decide(read_hypotheses("a=0.01 b=0.02"), Fraction(1, 20), :parallel_gates(stages))
}

test "of several faults, the labels' come first, and then each stage's truncation and weights" {
  expect decide_two([weighted("a=0", "2")]) fails :left_out("b")
  expect decide_two([weighted("a=0", "2"), weighted("b=1", "1")]) fails :truncation_above_one(1)
  expect decide_two([weighted("a=0", "1/2"), weighted("b=1", "2")]) fails :zero_weight("a")
}
