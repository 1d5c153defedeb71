// Runs each procedure on a large input whose answer is known.
import manytests { Fraction, Graph, Hypothesis, Procedure }
import random

const planted = 40

// The first few p-values are far below any threshold, and the rest are above the allowance.
fn screen(count: Size) -> List<Hypothesis> {
  var rng = random.new(1)
  List.filled_by(count, at => {
    p = if at < planted { 1e-12 * rng.float() } else { 0.06 + 0.9 * rng.float() }
    Hypothesis { label: "gene {at}", p: Fraction.from_float(p) }
  })
}

// Every edge has its own uneven weight, so the fractions grow as fast as they can.
fn complete(hypotheses: [Hypothesis]) -> Graph {
  var rng = random.new(2), graph = Graph {}
  for from in hypotheses {
    graph.shares[from.label] = Fraction(1, hypotheses.size)
    for to in hypotheses {
      if to == from { continue }
      graph.edges[(from.label, to.label)] = Fraction(1 + rng.below(1000), 1000 * hypotheses.size)
    }
  }

  graph
}

fn chain(hypotheses: [Hypothesis]) -> Graph {
  var graph = Graph {}
  for at, hypothesis in hypotheses {
    graph.shares[hypothesis.label] = Fraction(1, hypotheses.size)
    if at > 0 {
      graph.edges[(hypotheses[at - 1].label, hypothesis.label)] = Fraction(1)
    }
  }

  graph
}

data WrongDiscoveries { procedure: Text }

fn run(name: Str, hypotheses: [Hypothesis], procedure: Procedure) {
  start = Clock.monotonic()
  report = manytests.decide(hypotheses, Fraction(1, 20), procedure)
  Console.print("{name}: {hypotheses.size} hypotheses in {Clock.monotonic() - start}")

  expected = hypotheses[..planted].map(hypothesis => hypothesis.label)
  if report.discoveries.sorted() != expected.sorted() or report.trace.size != hypotheses.size {
    fail WrongDiscoveries { procedure: name }
  }
}

fn main() {
  hypotheses = screen(200_000)
  run("Holm", hypotheses, :holm)
  run("Benjamini-Hochberg", hypotheses, :benjamini_hochberg)
  run("fixed sequence", hypotheses, :gates(hypotheses.map(hypothesis => [hypothesis.label])))
  run("complete graph", hypotheses[..100], :graph(complete(hypotheses[..100])))
  run("chain", hypotheses[..1000], :graph(chain(hypotheses[..1000])))
}
