// Compares graphs with a slow model: the closed test that the graphical procedure is a shortcut
// for. The model has its own arithmetic, and follows the formulas of Bretz and others (2009).
import manytests { Fraction, Graph }
import ./helpers { Allowance, Sixtieths, checked, labeled }

const count = 5

data Ratio { top: Int, bottom: Int }

fn ratio(top: Int, bottom: Int) -> Ratio {
  common = top.gcd(bottom)
  Ratio { top: top / common, bottom: bottom / common }
}

fn Ratio.plus(self, b: Ratio) -> Ratio {
  ratio(@top * b.bottom + b.top * @bottom, @bottom * b.bottom)
}

fn Ratio.times(self, b: Ratio) -> Ratio { ratio(@top * b.top, @bottom * b.bottom) }
fn Ratio.over(self, b: Ratio) -> Ratio { ratio(@top * b.bottom, @bottom * b.top) }
fn Ratio.is_below(self, b: Ratio) -> Bool { @top * b.bottom < b.top * @bottom }
fn Ratio.fraction(self) -> Fraction { Fraction(@top, @bottom) }

data Model { weights: List<Ratio>, edges: List<List<Ratio>> }

fn Model.without(self, j: Int) -> Model {
  weights = List.filled_by(count, l => {
    if l == j { ratio(0, 1) } else { @weights[l].plus(@weights[j].times(@edges[j][l])) }
  })

  edges = List.filled_by(count, l => List.filled_by(count, k => {
    back = @edges[l][j].times(@edges[j][l])
    if l == k or l == j or k == j or back.top == back.bottom { return ratio(0, 1) }
    @edges[l][k].plus(@edges[l][j].times(@edges[j][k]))
      .over(ratio(back.bottom - back.top, back.bottom))
  }))

  Model { weights, edges }
}

// The weights with which a set of hypotheses is tested.
fn Model.weights_of(self, members: [Int]) -> List<Ratio> {
  var model = copy self
  for j in 0..count {
    if not members.has(j) { model = model.without(j) }
  }

  model.weights
}

// The highest p-value that a weighted Bonferroni test gives to any set that has this member.
fn Model.adjusted(self, p_values: [Sixtieths], member: Int) -> Ratio {
  var highest = ratio(0, 1)
  for set in 0..1 << count {
    members = List.filled_by(count, j => j).filter(j => (set >> j) & 1 == 1)
    if not members.has(member) { continue }

    var lowest = ratio(1, 1)
    for j, weight in @weights_of(members) {
      if weight.top == 0 { continue }
      needed = ratio(p_values[j], 60).over(weight)
      if needed.is_below(lowest) { lowest = needed }
    }

    if highest.is_below(lowest) { highest = lowest }
  }

  highest
}

// A row has a weight for each hypothesis, and then one for what goes unused.
type Weight = Int where 0 <= it <= 2
type Row = [Weight; 6]

fn proportions(row: Row, skipped: Int?) -> List<Ratio> {
  weights = List.filled_by(count + 1, at => if skipped == at { 0 } else { row[at] })
  List.filled_by(count, at => ratio(weights[at], max(weights.sum(), 1)))
}

test "a graph agrees with testing every set of hypotheses" (
  p_values: [Sixtieths; 5],
  start: Row,
  rows: [Row; 5],
  allowance: Allowance,
) {
  model = Model {
    weights: proportions(start, none),
    edges: List.filled_by(count, from => proportions(rows[from], from)),
  }

  var graph = Graph {}
  for from in 0..count {
    graph.shares["h{from}"] = model.weights[from].fraction()
    for to, edge in model.edges[from] {
      if edge.top > 0 { graph.edges[("h{from}", "h{to}")] = edge.fraction() }
    }
  }

  report = checked(labeled(p_values), allowance, :graph(graph))
  for at in 0..count {
    expect report.adjusted.get("h{at}") == model.adjusted(p_values, at).fraction()
  }

  // Each hypothesis faced its weight among those that hadn't been rejected before it.
  var left = List.filled_by(count, j => j)
  for step in report.trace {
    at = step.label[1..].to_int() else panic("labels are numbered")
    faced = model.weights_of(left)[at].times(ratio(allowance, 60))
    expect step.threshold == if faced.top == 0 { none } else { some(faced.fraction()) }
    if step.is_rejected { left.retain(j => j != at) }
  }
}
