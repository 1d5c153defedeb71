// Runs each procedure on a large input whose answer is known.
import manytests { Fraction, Graph, Hypothesis, Procedure, Report, Stage, Step }
import random

const planted = 40

// The first few p-values are far below any threshold, and the rest are above the allowance.
fn screen(count: Size) -> List<Hypothesis> {
  var rng = random.new(1)
  List.filled_by(count, at => {
    p = if at < planted { 1e-12 * rng.float() } else { 0.06 + 0.9 * rng.float() }
    Hypothesis { label: "gene {at}", p: Fraction.from_float(p) }
  })
}

// Every edge has its own uneven weight, so the fractions grow as fast as they can.
fn complete(hypotheses: [Hypothesis]) -> Graph {
  var rng = random.new(2), graph = Graph {}
  for from in hypotheses {
    graph.shares[from.label] = Fraction(1, hypotheses.size)
    for to in hypotheses {
      if to == from { continue }
      graph.edges[(from.label, to.label)] = Fraction(1 + rng.below(1000), 1000 * hypotheses.size)
    }
  }

  graph
}

fn chain(hypotheses: [Hypothesis]) -> Graph {
  var graph = Graph {}
  for at, hypothesis in hypotheses {
    graph.shares[hypothesis.label] = Fraction(1, hypotheses.size)
    if at > 0 {
      graph.edges[(hypotheses[at - 1].label, hypothesis.label)] = Fraction(1)
    }
  }

  graph
}

// Deals the hypotheses into three stages, with weights of 2.5 and 1 in turn.
fn dealt(hypotheses: [Hypothesis]) -> List<Stage> {
  var stages = List.filled(3, Stage([], Fraction(1, 2)))
  for at, hypothesis in hypotheses {
    stages[at % 3].weights.push(
      (hypothesis.label, if at % 2 == 0 { Fraction(5, 2) } else { Fraction(1) })
    )
  }

  stages
}

data WrongDiscoveries { procedure: Text }
data WrongThreshold { procedure: Text, label: Text }
data WrongTotal { held: Text }
data WrongAdjusted { label: Text }
data WrongList { size: Int }

// `is_right` judges the threshold of each hypothesis that's kept, given its position in the trace.
fn run(
  name: Str,
  hypotheses: [Hypothesis],
  procedure: Procedure,
  is_right: fn(Size, Step) -> Bool,
) -> ignorable Report {
  start = Clock.monotonic()
  report = manytests.decide(hypotheses, Fraction(1, 20), procedure)
  Console.print("{name}: {hypotheses.size} hypotheses in {Clock.monotonic() - start}")

  expected = hypotheses[..planted].map(hypothesis => hypothesis.label)
  if report.discoveries.sorted() != expected.sorted() or report.trace.size != hypotheses.size {
    fail WrongDiscoveries { procedure: name }
  }

  for at, step in report.trace {
    is_met = step.threshold is some(faced) and step.p.is_at_most(faced)
    if step.is_rejected != is_met or not (step.is_rejected or is_right(at, step)) {
      fail WrongThreshold { procedure: name, label: step.label }
    }
  }

  report
}

// Benjamini-Hochberg adjusts the kth of these p-values to k millionths.
fn round_a_million() {
  count = 1_000_000
  hypotheses = List.filled_by(count, at => {
    Hypothesis { label: "gene {at}", p: Fraction((at + 1) * (at + 1), count * count) }
  })

  start = Clock.monotonic()
  report = manytests.decide(hypotheses, Fraction(1, 20), :benjamini_hochberg, places: 3)
  Console.print("three places: {count} hypotheses in {Clock.monotonic() - start}")
  if report.discoveries.size != 50_000 or report.trace.size != count {
    fail WrongDiscoveries { procedure: "three places" }
  }

  for at, step in report.trace {
    millionths = at + 1
    thousandths = if 50_000 < millionths < 50_500 { 51 } else { (millionths + 500) / 1000 }
    expected = Fraction(thousandths, 1000)
    if step.adjusted != expected or report.adjusted.get(step.label) != expected {
      fail WrongAdjusted { label: step.label }
    }
  }

  if report.rounded_other_way != List.filled_by(499, at => "gene {50_000 + at}") {
    fail WrongList { size: report.rounded_other_way.size }
  }
}

fn main() {
  round_a_million()

  count = 200_000
  hypotheses = screen(count)
  run("Holm", hypotheses, :holm, (_, step) => step.threshold == Fraction(1, 20 * (count - planted)))
  run("Benjamini-Hochberg", hypotheses, :benjamini_hochberg, (at, step) => {
    step.threshold == Fraction(at + 1, 20 * count)
  })

  sequence = Procedure.gates(hypotheses.map(hypothesis => [hypothesis.label]))
  run("fixed sequence", hypotheses, sequence, (at, step) => {
    step.threshold == if at == planted { some(Fraction(1, 20)) } else { none }
  })

  singles = hypotheses.map(hypothesis => Stage([hypothesis.label], Fraction(1, 2)))
  run("parallel gates of one each", hypotheses, :parallel_gates(singles), (at, step) => {
    step.threshold == if at == planted { some(Fraction(1, 20)) } else { none }
  })

  // The discoveries are 0, to pass even in the third stage, which gets a few billionths.
  var trial = copy hypotheses[..100_000]
  for edit hypothesis in trial[..planted] { hypothesis.p = Fraction(0) }

  // All three stages stay open, and between them they hold exactly the allowance.
  report = run(
    "three parallel gates",
    trial,
    :parallel_gates(dealt(trial)),
    (_, step) => step.threshold is not none,
  )
  var held = Fraction(0)
  for step in report.trace[planted..] {
    held = held.add(step.threshold else panic("it was checked"))
  }

  if held != Fraction(1, 20) { fail WrongTotal { held: "{held}" } }

  // Each one that's kept has gained on the hundredth that it started with.
  run("complete graph", hypotheses[..100], :graph(complete(hypotheses[..100])), (_, step) => {
    step.threshold is some(faced) and not faced.is_at_most(Fraction(1, 20 * 100))
  })

  // The shares of all the discoveries end up with the one that follows them.
  run("chain", hypotheses[..1000], :graph(chain(hypotheses[..1000])), (_, step) => {
    shares = if step.label == hypotheses[planted].label { planted + 1 } else { 1 }
    step.threshold == Fraction(shares, 20 * 1000)
  })
}
