// Compares graphs with a slow model: the closed test that the graphical procedure is a shortcut
// for. The model follows the formulas of Bretz and others (2009).
import manytests { Fraction, Graph, Hypothesis }
import random
import ./helpers { Allowance, Few, Sixtieths, checked, labeled }
import ./model_arithmetic { Ratio, ratio }

const count = 5

data Model { weights: List<Ratio>, edges: List<List<Ratio>> }

fn Model.without(self, j: Int) -> Model {
  size = @weights.size
  weights = List.filled_by(size, l => {
    if l == j { ratio(0, 1) } else { @weights[l].plus(@weights[j].times(@edges[j][l])) }
  })

  edges = List.filled_by(size, l => List.filled_by(size, k => {
    back = @edges[l][j].times(@edges[j][l])
    if l == k or l == j or k == j or back.top == back.bottom { return ratio(0, 1) }
    @edges[l][k].plus(@edges[l][j].times(@edges[j][k]))
      .over(ratio(back.bottom - back.top, back.bottom))
  }))

  Model { weights, edges }
}

// Labels the hypotheses "h0", "h1" and so on.
fn Model.graph(self) -> Graph {
  var graph = Graph {}
  for from, weight in @weights {
    graph.shares["h{from}"] = weight.fraction()
    for to, edge in @edges[from] {
      if edge.top > 0 { graph.edges[("h{from}", "h{to}")] = edge.fraction() }
    }
  }

  graph
}

// The weights with which a set of hypotheses is tested.
fn Model.weights_of(self, members: [Int]) -> List<Ratio> {
  var model = copy self
  for j in 0..count {
    if not members.has(j) { model = model.without(j) }
  }

  model.weights
}

// The highest p-value that a weighted Bonferroni test gives to any set that has this member.
fn Model.adjusted(self, p_values: [Sixtieths], member: Int) -> Ratio {
  var highest = ratio(0, 1)
  for set in 0..1 << count {
    members = List.filled_by(count, j => j).filter(j => (set >> j) & 1 == 1)
    if not members.has(member) { continue }

    var lowest = ratio(1, 1)
    for j, weight in @weights_of(members) {
      if weight.top == 0 { continue }
      needed = ratio(p_values[j], 60).over(weight)
      if needed.is_below(lowest) { lowest = needed }
    }

    if highest.is_below(lowest) { highest = lowest }
  }

  highest
}

// A row has a weight for each hypothesis, and then one for what goes unused.
type Weight = Int where 0 <= it <= 2
type Row = [Weight; 6]

fn proportions(row: Row, skipped: Int?) -> List<Ratio> {
  weights = List.filled_by(count + 1, at => if skipped == at { 0 } else { row[at] })
  List.filled_by(count, at => ratio(weights[at], max(weights.sum(), 1)))
}

test "a graph agrees with testing every set of hypotheses" (
  p_values: [Sixtieths; 5],
  start: Row,
  rows: [Row; 5],
  allowance: Allowance,
) {
  model = Model {
    weights: proportions(start, none),
    edges: List.filled_by(count, from => proportions(rows[from], from)),
  }

  report = checked(labeled(p_values), allowance, :graph(model.graph()))
  for at in 0..count {
    expect report.adjusted.get("h{at}") == model.adjusted(p_values, at).fraction()
  }

  // Each hypothesis faced its weight among those that hadn't been rejected before it.
  var left = List.filled_by(count, j => j)
  for step in report.trace {
    at = step.label[1..].to_int() else panic("labels are numbered")
    faced = model.weights_of(left)[at].times(ratio(allowance, 60))
    expect step.threshold == if faced.top == 0 { none } else { some(faced.fraction()) }
    if step.is_rejected { left.retain(j => j != at) }
  }
}

// Each hypothesis has two edges of a half, and one that would lead back to it goes unused. With so
// few edges, the model's numbers fit in an Int for 16 hypotheses.
fn sparse(size: Size, edit rng: random.Rng) -> Model {
  starts = List.filled_by(size, _ => rng.below(3))
  var edges = List.filled(size, List.filled(size, ratio(0, 1)))
  for from in 0..size {
    for to in [rng.below(size), rng.below(size)] {
      if to != from { edges[from][to] = edges[from][to].plus(ratio(1, 2)) }
    }
  }

  Model { weights: starts.map(start => ratio(start, max(starts.sum(), 1))), edges }
}

test "an edge of 0 is the same as no edge, wherever it's written" (
  seed: u64,
  p_values: Few,
  allowance: Allowance,
) {
  var rng = random.new(seed)
  hypotheses = labeled(p_values)
  graph = sparse(hypotheses.size, edit rng).graph()

  var padded = copy graph
  for from in hypotheses {
    for to in hypotheses {
      ends = (from.label, to.label)
      if not graph.edges.has(ends) and rng.below(2) == 0 { padded.edges[ends] = Fraction(0) }
    }
  }

  expect checked(hypotheses, allowance, :graph(padded))
    == checked(hypotheses, allowance, :graph(graph))
}

// There are too many sets to test here, so the model takes one hypothesis at a time.
test "a larger graph has the model's order, thresholds and adjusted values" (
  seed: u64,
  allowance: Allowance,
) {
  var rng = random.new(seed)
  size = 9 + rng.below(8)
  var model = sparse(size, edit rng)
  p_values = List.filled_by(size, _ => ratio(rng.below(13), 120))
  hypotheses = List.filled_by(size, at => Hypothesis { label: "h{at}", p: p_values[at].fraction() })
  report = checked(hypotheses, allowance, :graph(model.graph()))

  var left = List.filled_by(size, at => at).sorted_by(at => "h{at}")
  var held = copy model.weights, adjusted = ratio(0, 1)
  for step in report.trace {
    var next = left[0], least: Ratio? = none
    for at in left {
      if model.weights[at].top == 0 { continue }
      needed = p_values[at].over(model.weights[at])
      if least is some(so_far) and not needed.is_below(so_far) { continue }
      next = at
      least = needed
    }

    if adjusted.is_below(least else ratio(1, 1)) { adjusted = least else ratio(1, 1) }
    faced = held[next].times(ratio(allowance, 60))
    expect step.label == "h{next}" and step.adjusted == adjusted.fraction().min(Fraction(1))
    expect step.threshold == if faced.top == 0 { none } else { some(faced.fraction()) }

    left.retain(at => at != next)
    model = model.without(next)
    if step.is_rejected { held = model.weights }
  }
}
