// A trial of two doses of a painkiller. Each dose has a main outcome (pain) and a second one
// (sleep). The same four p-values go through each procedure.
import manytests { Fraction, Graph, Hypothesis, Report, Stage }

fn main() {
  hypotheses = [
    Hypothesis("pain, high dose", "0.011"),
    Hypothesis("pain, low dose", "0.06"),
    Hypothesis("sleep, high dose", "0.02"),
    Hypothesis("sleep, low dose", "0.03"),
  ]

  allowance = Fraction.parse("0.05")
  show("Holm", manytests.decide(hypotheses, allowance, :holm))
  show("Benjamini-Hochberg", manytests.decide(hypotheses, allowance, :benjamini_hochberg))

  stages: List<List<Text>> = [
    ["pain, high dose", "pain, low dose"],
    ["sleep, high dose", "sleep, low dose"],
  ]
  show("Gates: pain, then sleep", manytests.decide(hypotheses, allowance, :gates(stages)))

  // Pain at the high dose has three times the weight of pain at the low one.
  weighted: List<Stage> = [
    Stage {
      weights: [("pain, high dose", Fraction(3)), ("pain, low dose", Fraction(1))],
      truncation: Fraction(1, 4),
    },
    Stage(["sleep, high dose", "sleep, low dose"], Fraction(1)),
  ]
  show(
    "Parallel gates: pain, then sleep",
    manytests.decide(hypotheses, allowance, :parallel_gates(weighted)),
  )
  show("Graph: each dose on its own", manytests.decide(hypotheses, allowance, :graph(by_dose())))
}

// Each dose starts with half of the allowance. That passes from pain to sleep, and then to the
// other dose.
fn by_dose() -> Graph {
  var graph = Graph {}
  for (dose, other) in [("high", "low"), ("low", "high")] {
    graph.shares["pain, {dose} dose"] = Fraction(1, 2)
    graph.edges[("pain, {dose} dose", "sleep, {dose} dose")] = Fraction(1)
    graph.edges[("sleep, {dose} dose", "pain, {other} dose")] = Fraction(1)
  }

  graph
}

fn show(title: Str, report: Report) {
  Console.print("{title}, with {report.discoveries.size.with_noun("discovery", "discoveries")}")
  for step in report.trace {
    faced = if step.threshold is some(threshold) { rounded(threshold) } else { "closed" }
    verdict = if step.is_rejected { "rejected" } else { "kept" }
    numbers = "p {rounded(step.p)}  threshold {faced}  adjusted {rounded(step.adjusted)}"
    Console.print("  {step.label.pad_end(16)}  {numbers}  {verdict}")
  }

  if not report.stage_allowances.is_empty() {
    Console.print("  The stages got {report.stage_allowances.map(rounded).join(" and ")}")
  }
}

fn rounded(number: Fraction) -> Text { number.to_float().to_fixed(4) }
