// Times the studies whose cost is hard to guess from their size, for COSTS.md's tables.
//
//     stet build slow/costs.stet -o tmp/costs && tmp/costs
//
// That takes about six minutes. To run one study alone, and measure its memory, give its number.
import manytests { Fraction, Graph, Hypothesis, Procedure, Stage }
import random

type Weights = short | long

type Study =
  // The number of stages, their size, their weights, their truncation and each one's best p-value.
  | shut_stages(Size, Size, Weights, Text, Text)
  // The number of hypotheses, the edges out of each, and their weights.
  | random_edges(Size, Size, Weights)
  | chain(Size, Weights)

const studies: List<Study> = [
  :shut_stages(50, 50, :long, "1/2", "0"),
  :shut_stages(100, 50, :long, "1/2", "0"),
  :shut_stages(200, 50, :long, "1/2", "0"),
  :shut_stages(200, 50, :short, "1/2", "0"),
  :shut_stages(200, 50, :long, "1/2", "1e-100"),
  :shut_stages(200, 50, :long, "1/2", "1e-10"),
  :shut_stages(200, 50, :long, "1", "0"),
  :shut_stages(100, 1000, :short, "1/2", "0"),
  :random_edges(100, 3, :long),
  :random_edges(300, 3, :long),
  :random_edges(300, 4, :short),
  :random_edges(900, 4, :short),
  :chain(300, :long),
  :chain(900, :short),
]

data Request { hypotheses: List<Hypothesis>, procedure: Procedure }

// Returns 1, or a decimal of 17 digits that's from a half to 1.
fn weight(weights: Weights, edit rng: random.Rng) -> Fraction {
  half = 10.pow(17) / 2
  if weights == :short { Fraction(1) } else { Fraction(half + rng.below(half), 2 * half) }
}

// The first stage has only a p-value of 0.9, so all the others are reported shut.
fn shut_stages(
  count: Size,
  size: Size,
  weights: Weights,
  truncation: Fraction,
  best: Str,
) -> Request {
  var rng = random.new(1)
  var hypotheses: List<Hypothesis> = [Hypothesis("keeper", "0.9")]
  var stages: List<Stage> = [Stage(["keeper"], truncation)]
  for number in 0..count {
    var stage = Stage([], truncation)
    for at in 0..size {
      label = "{number} {at}"
      hypotheses.push(Hypothesis(label, if at == 0 { best } else { "0.5" }))
      stage.weights.push((label, weight(weights, edit rng)))
    }

    stages.push(stage)
  }

  Request { hypotheses, procedure: :parallel_gates(stages) }
}

// Each hypothesis has an equal share and a random p-value, and `ends` says where its edges lead.
fn graph(count: Size, weights: Weights, ends: fn(Size) -> List<Int>) -> Request {
  var rng = random.new(1), hypotheses = List<Hypothesis>(), built = Graph {}
  for from in 0..count {
    hypotheses.push(Hypothesis { label: "{from}", p: Fraction.from_float(rng.float()) })
    built.shares["{from}"] = Fraction(1, count)
    others = ends(from)
    for to in others {
      built.edges[("{from}", "{to}")] = weight(weights, edit rng).div(Fraction(others.size))
    }
  }

  Request { hypotheses, procedure: :graph(built) }
}

fn random_others(from: Size, count: Size, edges: Size) -> List<Int> {
  var rng = random.new(u64(from)), others = List.filled_by(count, at => at).filter(at => at != from)
  rng.shuffle(edit others)
  others.truncate(edges)
  others
}

fn Study.request(self) -> Request {
  match self {
    :shut_stages(count, size, weights, truncation, best) =>
      shut_stages(count, size, weights, Fraction.parse(truncation), best)
    :random_edges(count, edges, weights) =>
      graph(count, weights, from => random_others(from, count, edges))
    :chain(count, weights) =>
      graph(count, weights, from => if from + 1 < count { [from + 1] } else { [] })
  }
}

data NotShut { study: Int }

fn main() {
  only = Env.args().first()?.to_int()
  for number, study in studies {
    if only is some(chosen) and chosen != number { continue }

    request = study.request()
    start = Clock.monotonic()
    report = manytests.decide(request.hypotheses, Fraction(1, 20), request.procedure)
    Console.print("{number}. {study} took {Clock.monotonic() - start}")
    if report.stage_allowances.count(amount => not amount.is_zero()) > 1 {
      fail NotShut { study: number }
    }
  }
}
