import manytests { Fraction, Graph, Hypothesis, Procedure }
import ./helpers { Allowance, Few, checked, labeled, read_graph, read_hypotheses, traced }

test "two doses, each with a second outcome that passes its allowance to the other dose" {
  graph = read_graph("low=1/2 high=1/2 low>low2=1 high>high2=1 low2>high=1 high2>low=1")
  expect traced("low=0.04 high=0.01 low2=0.3 high2=0.02", graph) == [
    "high met 1/40, adjusted 1/50",
    "high2 met 1/40, adjusted 1/25",
    "low met 1/20, adjusted 1/25",
    "low2 missed 1/20, adjusted 3/10",
  ]
}

test "those that are left face the shares that they held when testing stopped" {
  expect traced("a=0.04 b=0.02 c=0", read_graph("a=3/4 b=1/4 a>b=1 b>c=1")) == [
    "a missed 3/80, adjusted 4/75",
    "b missed 1/80, adjusted 4/75",
    "c missed nothing, adjusted 4/75",
  ]
}

test "different p-values that need the same allowance go by label" {
  graph = read_graph("z=1/4 a=3/4 z>a=1 a>z=1")
  expect traced("z=0.01 a=0.03", graph)
    == ["a met 3/80, adjusted 1/25", "z met 1/20, adjusted 1/25"]

  report = manytests.decide(read_hypotheses("z=0.01 a=0.03"), Fraction(1, 20), graph)
  expect report.discoveries == ["a", "z"]
}

test "allowance flows through a hypothesis that's already rejected" {
  expect traced("a=0.02 b=0.001 c=0.05", read_graph("a=1/2 b=1/2 a>b=1 b>c=1"))[2]
    == "c met 1/20, adjusted 1/20"
}

test "a p-value of 0 isn't rejected if no allowance can reach it" {
  graph = read_graph(each("a=1 a>b=1 b>a=1 c>a=1", "a=1 a>b=1 b>c=0", "a=1/2 b=1/2 c=0"))
  expect traced("a=0 b=0 c=0", graph)[2] == "c missed nothing, adjusted 1"
}

test "edges can be copied from a matrix, with the zeros on its diagonal" {
  graph = read_graph("a=1  a>a=0 a>b=1  b>a=1 b>b=0")
  expect traced("a=0.01 b=0.05", graph)
    == ["a met 1/20, adjusted 1/100", "b met 1/20, adjusted 1/20"]
}

test "an edge too thin for a float still carries its allowance" {
  var graph = Graph {}
  graph.shares["a"] = Fraction(1)
  graph.edges[("a", "b")] = Fraction(1)
  graph.edges[("b", "a")] = Fraction.parse("0.{"9".repeat(40)}")
  graph.edges[("b", "c")] = Fraction.parse("1e-40")
  expect traced("a=0.01 b=0.01 c=0.05", :graph(graph))[2] == "c met 1/20, adjusted 1/20"
}

test "the rest of the allowance makes a discovery that a float's rest misses" {
  rest = Fraction(1).sub(Fraction.parse("0.8"))
  expect traced("a=0.5 b=0.01", read_graph("a=0.8 b={rest}"))
    == ["b met 1/100, adjusted 1/20", "a missed 1/25, adjusted 5/8"]

  short = read_graph("a=0.8 b=0.19999999999999996")
  report = manytests.decide(read_hypotheses("a=0.5 b=0.01"), Fraction(1, 20), short)
  expect report.discoveries.is_empty()
}

fn decide_two(graph: Str) -> manytests.Report {
  manytests.decide(read_hypotheses("a=0.01 b=0.02"), Fraction(1, 20), read_graph(graph))
}

expect decide_two("a=1/2 b=0.5001") fails :shares_above_one(excess) and excess == Fraction(1, 10000)
expect decide_two("a=1 a>b=1.1") fails :edges_above_one("a", excess) and excess == Fraction(1, 10)
expect decide_two("a=1 a>b=1/2 a>a=1/2") fails :edge_to_itself("a")
expect decide_two("a=1 b>b=1e-40") fails :edge_to_itself("b")
expect decide_two("a=1 a>b=1 c>c=0") fails :unknown_label("c")
expect decide_two("a=1") fails :left_out("b")
expect decide_two("a=1/2 b=1/4 c=1/4") fails :unknown_label("c")
expect decide_two("a=1 a>b=1/2 a>c=1/2") fails :unknown_label("c")
expect decide_two("a=1 a>b=1 c>a=1") fails :unknown_label("c")

test "the edges out of one hypothesis are added up, and those into it aren't" {
  hypotheses = read_hypotheses("a=0.01 b=0.02 c=0.03")
  allowance = Fraction(1, 20)
  expect manytests.decide(
    hypotheses,
    allowance,
    read_graph("a=1 c>a=1/2 c>b=0.5001"),
  ) fails :edges_above_one("c", excess) and excess == Fraction(1, 10000)
  expect manytests.decide(hypotheses, allowance, read_graph("a=1 b>a=1 c>a=1")).discoveries == ["a"]
}

test "a refusal gives the excess of the shares first, and then that of the first label" {
  expect decide_two("a=1 b=1/2 b>a=3 a>b=2") fails :shares_above_one(shares)
    and shares == Fraction(1, 2)
  expect decide_two("b=1 b>a=3 a>b=2") fails :edges_above_one("a", edges) and edges == Fraction(1)
}

fn decide_shares(shares: [Fraction]) -> manytests.Report {
  hypotheses = labeled(List.filled(shares.size, 1))
  var graph = Graph {}
  for at, share in shares { graph.shares[hypotheses[at].label] = share }
  manytests.decide(hypotheses, Fraction(1, 20), :graph(graph))
}

// The edges all lead out of a hypothesis called hub.
fn decide_edges(edges: [Fraction]) -> manytests.Report {
  hypotheses = labeled(List.filled(edges.size, 1))
  var graph = Graph {}
  for at, edge in edges { graph.edges[("hub", hypotheses[at].label)] = edge }
  hub = Hypothesis { label: "hub", p: Fraction(1, 100) }
  manytests.decide(hypotheses + [hub], Fraction(1, 20), :graph(graph))
}

const too_much_in_shares = "the graph's starting shares add up to more than 1, by"

test "an unknown label is reported before an excess" {
  expect decide_two("a=2 b=1 c=0") fails :unknown_label("c")
  expect decide_two("a=2 b=1") fails problem and "{problem}" == "{too_much_in_shares} 2"
}

test "a refusal of the shares tells a typing mistake from a hair's excess" {
  expect decide_two("a=1/2 b=0.5001") fails mistake
    and "{mistake}" == "{too_much_in_shares} 1/10000"
  expect decide_shares(List.filled(11, Fraction.from_float(1.0 / 11.0))) fails hair
    and "{hair}" == "{too_much_in_shares} 1/100000000000000000"
}

test "floats that are divided by their sum as fractions are accepted" {
  weights = List.filled(11, Fraction.parse("0.09090909090909091"))
  var total = Fraction(0)
  for weight in weights { total = total.add(weight) }
  shares = weights.map(weight => weight.div(total))
  expect shares == List.filled(11, Fraction(1, 11)) and decide_shares(shares).trace.size == 11
}

test "a refusal of the edges names their start, and gives the excess" {
  (graph, excess) = each(("x=1 x>y=3/4 x>z=1/3", "1/12"), ("x=1 z=0 x>y=1.1", "1/10"))
  expect manytests.decide(
    read_hypotheses("x=0.01 y=0.02 z=0.03"),
    Fraction(1, 20),
    read_graph(graph),
  ) fails problem and "{problem}" == "the edges out of x add up to more than 1, by {excess}"
}

type Weights = List<Allowance> where 1 <= it.size <= 6

// The last size of excess has more digits than a log line shows of one value.
test "parts that add up to 1 are accepted, and any more is given as the excess" (
  weights: Weights,
  extra: Allowance,
  lucky: u8,
) {
  var parts = weights.map(weight => Fraction(weight, weights.sum(each => Int(each))))
  expect decide_shares(parts).trace.size == parts.size
  expect decide_edges(parts).trace.size == parts.size + 1

  excess = Fraction(extra, 7).mul(Fraction.parse(each("1", "1e-17", "1e-400", "1e-1200")))
  edit part = parts[lucky % parts.size]
  part = part.add(excess)
  expect decide_shares(parts) fails shares
    and shares == :shares_above_one(excess)
    and "{shares}" == "{too_much_in_shares} {excess}"
  expect decide_edges(parts) fails edges
    and edges == :edges_above_one("hub", excess)
    and "{edges}" == "the edges out of hub add up to more than 1, by {excess}"
}

test "equal shares and equal edges are Holm's procedure" (p_values: Few, allowance: Allowance) {
  hypotheses = labeled(p_values)
  var graph = Graph {}
  for from in hypotheses {
    graph.shares[from.label] = Fraction(1, hypotheses.size)
    for to in hypotheses {
      if to != from {
        graph.edges[(from.label, to.label)] = Fraction(1, hypotheses.size - 1)
      }
    }
  }

  expect checked(hypotheses, allowance, :graph(graph)) == checked(hypotheses, allowance, :holm)
}

test "a chain is a fixed sequence" (p_values: Few, allowance: Allowance) {
  hypotheses = labeled(p_values).reversed()
  var graph = Graph {}
  if hypotheses.first() is some(first) { graph.shares[first.label] = Fraction(1) }
  for at in 1..hypotheses.size {
    graph.edges[(hypotheses[at - 1].label, hypotheses[at].label)] = Fraction(1)
  }

  gates = Procedure.gates(hypotheses.map(hypothesis => [hypothesis.label]))

  // A graph has no stages to list.
  expect checked(hypotheses, allowance, :graph(graph))
    == manytests.Report { ..checked(hypotheses, allowance, gates), stage_allowances: [] }
}
