import manytests { Fraction }
import ./helpers { Allowance, Sixtieths, checked, labeled, reached, read_hypotheses, traced }

test "a fixed sequence passes the whole allowance on, until one misses" {
  expect traced("a=0.04 b=0.01 c=0.06 d=0", :gates([["a"], ["b"], ["c"], ["d"]])) == [
    "a met 1/20, adjusted 1/25",
    "b met 1/20, adjusted 1/25",
    "c missed 1/20, adjusted 3/50",
    "d missed nothing, adjusted 3/50",
  ]
}

test "a stage opens only when all of the one before is rejected" {
  gates = manytests.Procedure.gates([["a", "b", "c"], [], ["d", "e"]])
  expect traced("a=0.01 b=0.03 c=0.04 d=0.001 e=0.001", gates) == [
    "a met 1/60, adjusted 3/100",
    "b missed 1/40, adjusted 3/50",
    "c missed 1/40, adjusted 3/50",
    "d missed nothing, adjusted 3/50",
    "e missed nothing, adjusted 3/50",
  ]

  expect traced("a=0.01 b=0.02 c=0.04 d=0.001 e=0.06", gates)[3..]
    == ["d met 1/40, adjusted 1/25", "e missed 1/20, adjusted 3/50"]
}

test "the report lists the allowance that reached each stage, empty ones too" {
  gates = manytests.Procedure.gates([[], ["a", "b"], [], ["c"], []])
  expect reached("a=0.01 b=0.06 c=0", gates) == "1/20 1/20 0 0 0"
  expect reached("a=0.01 b=0.05 c=0.06", gates) == "1/20 1/20 1/20 1/20 0"
  expect reached("a=0.01 b=0.05 c=0.05", gates) == "1/20 1/20 1/20 1/20 1/20"
  expect reached("", :gates([[], []])) == "1/20 1/20"
}

test "the gates must name each hypothesis once" {
  hypotheses = read_hypotheses("a=0.01 b=0.02")
  allowance = Fraction(1, 20)
  expect manytests.decide(hypotheses, allowance, :gates([["a"]])) fails :left_out("b")
  expect manytests.decide(hypotheses, allowance, :gates([["a"], ["B"]])) fails :unknown_label("B")
  expect manytests.decide(hypotheses, allowance, :gates([
    ["a", "b"],
    ["a"],
  ])) fails :repeated_in_gates("a")
}

test "a repeat inside one stage is refused" {
  gates = manytests.Procedure.gates([["a", "a"], ["b"]])
  hypotheses = read_hypotheses("a=0.01 b=0.02")
  expect manytests.decide(hypotheses, Fraction(1, 20), gates) fails :repeated_in_gates("a")
}

type Stage = Int where 0 <= it <= 3
type Staged = List<(Sixtieths, Stage)> where it.size <= 7

test "a hypothesis needs Holm in its own stage, and all of the earlier stages" (
  staged: Staged,
  allowance: Allowance,
) {
  hypotheses = labeled(staged.map(pair => pair.0))
  var stages = List.filled(4, List<manytests.Hypothesis>())
  for at, pair in staged { stages[pair.1].push(hypotheses[at]) }

  labels = stages.map(stage => stage.reversed().map(hypothesis => hypothesis.label))
  report = checked(hypotheses, allowance, :gates(labels))

  var gate = Fraction(0), is_open = true
  expect report.stage_allowances.size == stages.size
  for number, stage in stages {
    expect report.stage_allowances[number] == Fraction(if is_open { allowance } else { 0 }, 60)
    alone = checked(stage, allowance, :holm)
    for step in alone.trace {
      expected = manytests.Step {
        ..step,
        threshold: if is_open { step.threshold } else { none },
        adjusted: step.adjusted.max(gate),
        is_rejected: is_open and step.is_rejected,
      }

      expect report.trace.has(expected)
    }

    for step in alone.trace { gate = gate.max(step.adjusted) }
    is_open = is_open and alone.discoveries.size == stage.size
  }
}
