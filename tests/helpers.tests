// What the tests of every procedure share.
import manytests { Fraction, Graph, Hypothesis, Procedure, Report, Stage, Step }
import random

// Drawn numbers are coarse, so that ties, zeros and p-values exactly on a threshold are common.
pub type Sixtieths = Int where 0 <= it <= 60
pub type Allowance = Int where 1 <= it <= 59
pub type Few = List<Sixtieths> where it.size <= 6

// Labels the p-values "h0", "h1" and so on.
pub fn labeled(p_values: [Sixtieths]) -> List<Hypothesis> {
  List.filled_by(p_values.size, at => Hypothesis { label: "h{at}", p: Fraction(p_values[at], 60) })
}

// Reads "a=0.01 b=1/3".
pub fn read_numbers(text: Str) -> List<(Text, Fraction)> {
  var numbers = List<(Text, Fraction)>()
  for word in text.words() {
    (label, number) = word.cut('=')
    numbers.push((label, Fraction.parse(number else panic("{word} has no number"))))
  }

  numbers
}

// Reads "a=0.01 b=1/3" as p-values.
pub fn read_hypotheses(text: Str) -> List<Hypothesis> {
  read_numbers(text).map(((label, p)) => Hypothesis { label, p })
}

// Reads "a=1/2 a>b=1" as a starting share and an edge.
pub fn read_graph(text: Str) -> Procedure {
  var graph = Graph {}
  for (name, number) in read_numbers(text) {
    match name.cut('>') {
      (from, some(to)) => graph.edges[(from, to)] = number
      (label, none) => graph.shares[label] = number
    }
  }

  :graph(graph)
}

// Decides with an allowance of 0.05, and writes out each step of the trace.
pub fn traced(text: Str, procedure: Procedure) -> List<Text> {
  manytests.decide(read_hypotheses(text), Fraction(1, 20), procedure).trace.map(step => {
    faced = if step.threshold is some(threshold) { "{threshold}" } else { "nothing" }
    "{step.label} {if step.is_rejected { "met" } else { "missed" }} {faced}, adjusted {step.adjusted}"
  })
}

// Decides with an allowance of 0.05, and writes out what reached each stage.
pub fn reached(text: Str, procedure: Procedure) -> Text {
  report = manytests.decide(read_hypotheses(text), Fraction(1, 20), procedure)
  report.stage_allowances.map(amount => "{amount}").join(" ")
}

// Checks the rules that hold for every procedure, rounded or not, and returns the exact report.
pub fn checked(hypotheses: [Hypothesis], sixtieths: Allowance, procedure: Procedure) -> Report {
  exact = checked_at(hypotheses, sixtieths, procedure, none)

  // At one place, the nearest number is often across the allowance.
  rounded = checked_at(hypotheses, sixtieths, procedure, 1)
  expect_only_rounded(rounded, exact, 1)
  exact
}

// Checks that any places changed only the adjusted values, and listed those that aren't the
// nearest.
pub fn expect_only_rounded(rounded: Report, exact: Report, places: Int?) {
  trace = rounded.trace.map(step => {
    Step { ..step, adjusted: exact.adjusted.get(step.label) else panic("no exact value") }
  })

  expect Report { ..rounded, trace, adjusted: exact.adjusted, rounded_other_way: [] } == exact

  var far = List<Text>()
  for at, step in rounded.trace {
    if places is some(count) and not is_nearest(step.adjusted, trace[at].adjusted, count) {
      far.push(step.label)
    }
  }

  expect rounded.rounded_other_way == far
}

// The nearest number is at most half a unit above the exact value, and less than half a unit below.
fn is_nearest(rounded: Fraction, exact: Fraction, places: Int) -> Bool {
  half = Fraction(1, 2 * 10.pow(places))
  rounded.is_at_most(exact.add(half)) and not rounded.add(half).is_at_most(exact)
}

fn checked_at(
  hypotheses: [Hypothesis],
  sixtieths: Allowance,
  procedure: Procedure,
  places: Int?,
) -> Report {
  request = Request { hypotheses, allowance: Fraction(sixtieths, 60), procedure, places }
  report = request.decide()
  expect_each_once(report, hypotheses)
  expect_verdicts_agree(report, request.allowance)
  expect_rising_to_one(report)
  expect_no_overspending(report, request)
  expect_only_gates_list_stages(report, procedure)
  expect_same_in_any_order(report, request, seed: u64(sixtieths))
  expect_more_allowance_loses_nothing(report, request)
  report
}

data Request {
  hypotheses: List<Hypothesis>,
  allowance: Fraction,
  procedure: Procedure,
  places: Int?,
}

fn Request.decide(self) -> Report {
  manytests.decide(@hypotheses, @allowance, @procedure, @places)
}

fn expect_each_once(report: Report, hypotheses: [Hypothesis]) {
  expect report.trace.size == hypotheses.size and report.adjusted.size == hypotheses.size
  for hypothesis in hypotheses {
    step = report.trace.first_where(step => step.label == hypothesis.label) else panic("no step")
    expect step.p == hypothesis.p and report.adjusted.get(step.label) == step.adjusted
  }
}

// The adjusted values, the thresholds and the discoveries all give the same verdicts.
fn expect_verdicts_agree(report: Report, allowance: Fraction) {
  for step in report.trace {
    expect step.is_rejected == step.adjusted.is_at_most(allowance)
    expect step.is_rejected == (step.threshold is some(faced) and step.p.is_at_most(faced))
    expect step.is_rejected == report.discoveries.has(step.label)
  }

  expect report.discoveries == report.trace[..report.discoveries.size].map(step => step.label)
}

fn expect_rising_to_one(report: Report) {
  for at, step in report.trace {
    expect at == 0 or report.trace[at - 1].adjusted.is_at_most(step.adjusted)
    expect not step.adjusted.is_above_one()
  }
}

// Those that are kept hold their thresholds at one time, except in Benjamini-Hochberg.
fn expect_no_overspending(report: Report, request: Request) {
  var held = Fraction(0)
  for step in report.trace {
    if not step.is_rejected and step.threshold is some(faced) { held = held.add(faced) }
  }

  expect request.procedure is :benjamini_hochberg or held.is_at_most(request.allowance)
}

fn expect_only_gates_list_stages(report: Report, procedure: Procedure) {
  expect procedure is :gates(_) | :parallel_gates(_) or report.stage_allowances.is_empty()
}

fn expect_same_in_any_order(report: Report, request: Request, seed: u64) {
  var shuffled = copy request.hypotheses, rng = random.new(seed)
  rng.shuffle(edit shuffled)
  expect Request { ..request, hypotheses: shuffled }.decide() == report
  expect Request { ..request, procedure: written_backward(request.procedure) }.decide() == report
}

fn expect_more_allowance_loses_nothing(report: Report, request: Request) {
  raised = Request { ..request, allowance: request.allowance.add(Fraction(1, 61)) }.decide()
  expect report.discoveries.all(label => raised.discoveries.has(label))

  // Only a rounded value can depend on the allowance.
  expect request.places is not none or raised.adjusted == report.adjusted
}

// Returns the same procedure, with each stage's labels or the graph's entries in the other order.
fn written_backward(procedure: Procedure) -> Procedure {
  match procedure {
    :holm | :benjamini_hochberg => procedure
    :gates(stages) => :gates(stages.map(stage => stage.reversed()))
    :parallel_gates(stages) =>
      :parallel_gates(stages.map(stage => Stage { ..stage, weights: stage.weights.reversed() }))
    :graph(graph) => :graph(Graph {
      shares: Map.of(graph.shares.entry_list().reversed(), entry => (entry.key, entry.value)),
      edges: Map.of(graph.edges.entry_list().reversed(), entry => (entry.key, entry.value)),
    })
  }
}
