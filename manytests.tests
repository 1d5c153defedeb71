test "no hypotheses give no discoveries" {
  report = decide(
    [],
    Fraction(1, 20),
    each(:holm, :benjamini_hochberg, :gates([]), :parallel_gates([]), :graph(Graph {})),
  )
  expect report.adjusted.is_empty() and report.discoveries.is_empty() and report.trace.is_empty()
}

test "the discoveries are in the order of the trace, and not of their labels" {
  hypotheses = [Hypothesis("a", "0.003"), Hypothesis("b", "0.001"), Hypothesis("c", "0.002")]
  report = decide(hypotheses, Fraction(1, 20), each(:holm, :benjamini_hochberg))
  expect report.discoveries == ["b", "c", "a"]
}

test "ties go by label, byte for byte, however many there are" {
  // In this order, "B" comes before "a", and "h10" before "h2".
  first: List<Text> = ["B", "a"]
  labels = first + List.filled_by(40, at => "h{at}").sorted() + ["é"]
  p = Fraction.parse(each("0", "0.001", "0.9"))
  hypotheses = labels.reversed().map(label => Hypothesis { label, p })

  var graph = Graph {}
  for label in labels.reversed() { graph.shares[label] = Fraction(1, labels.size) }

  procedure: Procedure = each(
    :holm,
    :benjamini_hochberg,
    :gates([labels.reversed()]),
    :parallel_gates([Stage(labels.reversed(), Fraction(0))]),
    :graph(graph),
  )
  expect decide(hypotheses, Fraction(1, 20), procedure).trace.map(step => step.label) == labels
}

test "an allowance must be above 0 and below 1" {
  allowance = Fraction(each(0, 1, 5))
  expect decide([Hypothesis("a", "0")], allowance, :holm) fails :allowance_out_of_range(_)
}

test "a p-value above 1 is refused" {
  hypotheses = [Hypothesis("a", "1"), Hypothesis("b", "1.0001")]
  expect decide(hypotheses, Fraction(1, 20), :holm) fails :p_above_one("b")
}

test "a label can't be used twice" {
  hypotheses = [Hypothesis("a", "0.1"), Hypothesis("b", "0.2"), Hypothesis("a", "0.1")]
  expect decide(hypotheses, Fraction(1, 20), :holm) fails :repeated_label("a")
}

test "a refusal says what was wrong" {
  misspelled = Procedure.gates([["Pain"]])
  expect decide([Hypothesis("pain", "0.01")], Fraction(1, 20), misspelled) fails problem
    and "{problem}" == "the procedure names Pain, but no hypothesis has that label"
  expect Hypothesis("pain", "<0.001") fails number
    and "{number}" == "\"<0.001\" isn't a number such as 0.05, 5e-8 or 1/20"
}

fn refusal(hypotheses: [Hypothesis], allowance: Fraction, procedure: Procedure) -> Text {
  _ = decide(hypotheses, allowance, procedure) catch problem { return "{problem}" }
  "no refusal"
}

test "each fault in the allowance, the hypotheses or their labels has its own words" {
  (a, b, allowance) = (Hypothesis("a", "0.01"), Hypothesis("b", "0.02"), Fraction(1, 20))
  expect refusal([a], Fraction(1), :holm) == "the allowance must be above 0 and below 1, not 1"
  expect refusal([a, Hypothesis("b", "1.5")], allowance, :holm) == "the p-value of b is above 1"
  expect refusal([a, a], allowance, :holm) == "more than one hypothesis has the label a"
  expect refusal([a, b], allowance, :gates([["a"]]))
    == "the procedure doesn't name the hypothesis b"
  expect refusal([a, b], allowance, :gates([["a", "b"], ["a"]]))
    == "the gates name a more than once"

  var graph = Graph {}
  graph.shares["a"] = Fraction(1)
  graph.edges[("a", "a")] = Fraction(1, 2)
  expect refusal([a], allowance, :graph(graph)) == "the graph has an edge from a to itself"
}
