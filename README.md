# manytests

Run a hundred statistical tests, and a few will look significant by luck alone. This Stet package decides which hypotheses to reject while controlling false discoveries. It works in exact fractions, so a p-value that's exactly on its threshold is rejected, and one that's a hair above isn't.

Add it to your project with `stet add PATH/TO/THIS/FOLDER stats/manytests`, and then:

```stet
import stats/manytests { Fraction, Hypothesis }

fn main() {
  hypotheses = [Hypothesis("pain", "0.012"), Hypothesis("sleep", "0.03"), Hypothesis("mood", "0.2")]
  report = manytests.decide(hypotheses, Fraction.parse("0.05"), :holm)

  Console.print("discoveries: {report.discoveries.join(", ")}")
  for step in report.trace {
    faced = if step.threshold is some(threshold) { "{threshold}" } else { "a closed gate" }
    Console.print("{step.label} faced {faced}, and adjusts to {step.adjusted.to_float()}")
  }
}
```
```
discoveries: pain
pain faced 1/60, and adjusts to 0.036
sleep faced 1/40, and adjusts to 0.06
mood faced 1/40, and adjusts to 0.2
```

`stet run demo/main.stet` puts a small trial through all five procedures.

## Procedures

| Procedure | What it does | What stays within the allowance |
|-|-|-|
| `:holm` | Those that are left share the allowance equally, and the smallest p-value goes next. | The chance of any false discovery |
| `:benjamini_hochberg` | Finds the last rank k of m whose p-value is within k/m of the allowance, and rejects up to there. | The expected share of false discoveries, if the tests are independent or positively dependent |
| `:gates([["pain"], ["sleep", "mood"]])` | Tests each stage by Holm. The whole allowance passes on once all of a stage is rejected. | The chance of any false discovery |
| `:parallel_gates(stages)` | Tests each stage by weighted, truncated Holm. Each rejection passes some allowance on, so a later stage can open though an earlier one isn't all rejected. | The chance of any false discovery |
| `:graph(graph)` | Each hypothesis holds a share of the allowance, and passes it along its edges when it's rejected (Bretz, Maurer, Brannath and Posch, 2009). | The chance of any false discovery |

For a graph, import `Graph` too. Here pain starts with all of the allowance, and passes three quarters to sleep and the rest to mood:

```stet
var graph = Graph {}
graph.shares["pain"] = Fraction(1)
graph.edges[("pain", "sleep")] = Fraction(3, 4)
graph.edges[("pain", "mood")] = Fraction(1, 4)
report = manytests.decide(hypotheses, Fraction(1, 20), :graph(graph))  // Rejects pain and sleep.
```

### Shares that add up to exactly 1

**Shares and edges that you work out in floats can be refused, or fall short.** A float is taken as the decimal that it prints as, and the package never guesses what it was meant to be.
- Eleven shares of the float 1/11 add up to a hair more than 1, and are refused: "the graph's starting shares add up to more than 1, by 1/100000000000000000". So are about half of all sets of five random floats, each divided by their sum.
- The float 1 − 0.8 is 0.19999999999999996. That's accepted without a word, but as a share of 0.05 it misses a p-value of 0.01, which a fifth would reject.

So do that arithmetic in Fractions, for edges as well as shares. Subtract to get the rest, and divide weights by their sum:

```stet
import stats/manytests { Fraction, Graph, Hypothesis }

fn main() {
  // Pain starts with 0.8 of the allowance, and sleep with the rest.
  var graph = Graph {}
  most = Fraction.from_float(0.8)
  graph.shares["pain"] = most
  graph.shares["sleep"] = Fraction(1).sub(most)

  hypotheses = [Hypothesis("pain", "0.5"), Hypothesis("sleep", "0.01")]
  report = manytests.decide(hypotheses, Fraction(1, 20), :graph(graph))
  Console.print("discoveries: {report.discoveries.join(", ")}")

  // Any weights will do, even floats, so long as they aren't all 0.
  weights = [0.1, 0.2, 0.4].map(weight => Fraction.from_float(weight))
  var total = Fraction(0)
  for weight in weights { total = total.add(weight) }
  shares = weights.map(weight => weight.div(total))
  Console.print("shares: {shares.map(share => "{share}").join(", ")}")
}
```
```
discoveries: sleep
shares: 1/7, 2/7, 4/7
```

### Parallel gates

This trial has two primary outcomes and two secondary ones. Function misses, so `:gates` would claim pain alone. Parallel gates claim sleep too:

```stet
import stats/manytests { Fraction, Hypothesis, Stage }

fn main() {
  hypotheses = [
    Hypothesis("pain", "0.01"),
    Hypothesis("function", "0.06"),
    Hypothesis("sleep", "0.005"),
    Hypothesis("mood", "0.02"),
  ]

  primary = Stage(["pain", "function"], truncation: Fraction(1, 2))
  secondary = Stage(["sleep", "mood"], truncation: Fraction(1))
  report = manytests.decide(hypotheses, Fraction(1, 20), :parallel_gates([primary, secondary]))

  Console.print("discoveries: {report.discoveries.join(", ")}")
  for at, amount in report.stage_allowances { Console.print("stage {at + 1} got {amount}") }
}
```
```
discoveries: pain, sleep
stage 1 got 1/20
stage 2 got 1/80
```

Labels alone have equal weights. Otherwise give each a weight above 0. They're relative within their stage, so 3 and 1 mean the same as 0.75 and 0.25:

```stet
primary = Stage {
  weights: [("pain", Fraction.parse("2.5")), ("function", Fraction(1))],
  truncation: Fraction(1, 2),
}
```

The first stage gets all of the allowance. Say that a stage gets A and has a truncation t, from 0 to 1, that its weights add up to W, and that those not yet rejected add up to L.
- An unrejected hypothesis of weight w holds A × (t × w/L + (1 − t) × w/W).
- The stage passes A × (1 − t) × (W − L)/W to the next, or all of A once it's wholly rejected or if it's empty. Nothing flows back. So a higher t favors the stage's own hypotheses, and 1 is all or nothing.
- The last stage that has any hypotheses uses t = 1, whatever was written. So one stage alone is weighted Holm.

Of those that hold something, in any stage, the one with the lowest p-value for what it holds goes next, with ties by label.

## Rounding for a paper

With any procedure, give `places`, from 1 to 15, to round the adjusted values. With the first example's hypotheses:

```stet
report = manytests.decide(hypotheses, Fraction(1, 20), :holm, places: 2)
for step in report.trace { Console.print("{step.label} {step.adjusted.to_float().to_fixed(2)}") }
```
```
pain 0.04
sleep 0.06
mood 0.20
```

Each adjusted value, by label and in the trace, is rounded once from its exact value to the nearest number with that many places, and a half goes up. It's still a Fraction, and may become 0 or 1. Nothing else in the report changes, except the list `rounded_other_way`. Without `places`, nothing is rounded, and that list is empty.

**A value is never rounded across the allowance,** since your table would then contradict your discoveries. Where the nearest number is on the wrong side, the value is rounded the other way:

| Allowance | Places | Exact value | Rejected | Nearest | You get |
|-|-|-|-|-|-|
| 0.05 | 3 | 0.0496 | Yes | 0.050 | 0.050 |
| 0.05 | 3 | 0.0504 | No | 0.050 | 0.051 |
| 0.025 | 2 | 0.025 | Yes | 0.03 | 0.02 |
| 5e-8 | 3 | 1e-7 | No | 0.000 | 0.001 |

`report.rounded_other_way` lists the labels of those values, once each and in the order of the trace, so you know which need a footnote:

```stet
close = [Hypothesis("a", "0.0168"), Hypothesis("b", "0.02"), Hypothesis("c", "0.3")]
report = manytests.decide(close, Fraction(1, 20), :holm, places: 3)
for step in report.trace {
  mark = if report.rounded_other_way.has(step.label) { "*" } else { "" }
  Console.print("{step.label} {step.adjusted.to_float().to_fixed(3)}{mark}")
}
```
```
a 0.051*
b 0.051*
c 0.300
```

Rounding protects only the allowance that you gave. To compare adjusted values with another, use the exact ones.

## What goes in and comes out

Make a `Fraction` with `Fraction(1, 20)`, `Fraction.parse("5e-8")` or `Fraction.from_float(0.05)`, which takes the decimal that an F64 or an F32 prints as. If you have a p-value as a Fraction, write `Hypothesis { label, p }`.

`add`, `sub`, `mul` and `div` are exact. A Fraction is never negative, so `a.sub(b)` fails with the `BadNumber` `:negative` if b is larger than a. Handle that with `catch`, as in `a.sub(b) catch e { … }`.

A `Report` has `adjusted`, a Map from each label to its adjusted p-value, `discoveries`, the rejected labels, `trace`, `stage_allowances` and `rounded_other_way`. Each `Step` of the trace has a `label`, `p`, `threshold`, `adjusted` and `is_rejected`. The threshold is the one that settled the hypothesis, and is none if no allowance reached it. So some differ from a textbook's column of thresholds by rank:
- Once Holm, either kind of gates or a graph stop, those that are left face the shares that they held at that point.
- All of Benjamini-Hochberg's discoveries face the threshold of the last one.

`stage_allowances` lists the allowance that had reached each stage when testing stopped, for both kinds of gates. It has one amount for each stage as written, empty ones too, and 0 for a shut one. For the other procedures it's empty.

`decide` fails with a `Problem` if:
- the allowance isn't above 0 and below 1, a p-value is above 1, or a label is used twice;
- `places` is given, and isn't from 1 to 15;
- either kind of gates or a graph name an unknown label or leave a hypothesis out, or either kind of gates name one twice;
- parallel gates have a weight of 0, or a truncation above 1 in any stage;
- a graph's starting shares, or the edges out of one hypothesis, add up to more than 1, or an edge above 0 leads to its own start.

The refusals for adding up to more than 1 are `:shares_above_one(excess)` and `:edges_above_one(label, excess)`. The excess is the sum less 1, as an exact Fraction, and the message gives it in full.

## Time and memory

A million hypotheses take a few seconds and about 1 GB with Holm, Benjamini-Hochberg or gates, with or without `places`.

To find every adjusted value, `decide` carries on past where testing stops, and takes each hypothesis in turn as though it were rejected. So with parallel gates and graphs, **the cost is that of rejecting everything,** however small the allowance is and however little the report shows was reached.

### Parallel gates

100,000 hypotheses in three stages take about a second and 150 MB, or 2 to 3 seconds if the weights have 17 digits. Beyond that, the cost is the number of hypotheses, times the number of stages that are open at once during those turns, times the work on each fraction. Fractions get longer with each open stage that they pass, and much longer with weights of many digits.

**A stage that's reported shut can cost as much as an open one.** Many stages are open at once when their truncations are below 1 and each has a p-value so small that it goes ahead of what's left in the earlier ones. A p-value of 0 always does. In each of these studies, a stage with one p-value of 0.9 comes first, so all the rest are reported shut. Each of those has one small p-value, and its others are 0.5:

| Stages | Weights | Truncation | The small p-value | Time | Memory |
|-|-|-|-|-|-|
| 50 of 50 | 17 digits | 1/2 | 0 | 2 seconds | 30 MB |
| 100 of 50 | 17 digits | 1/2 | 0 | 14 seconds | 170 MB |
| 200 of 50 | 17 digits | 1/2 | 0 | Over 2 minutes | 1.2 GB |
| 200 of 50 | 17 digits | 1/2 | 1e-100 | 20 seconds | 240 MB |
| 200 of 50 | 17 digits | 1/2 | 1e-10 | Half a second | 25 MB |
| 200 of 50 | 17 digits | 1 | 0 | 0.1 seconds | 15 MB |
| 200 of 50 | Equal | 1/2 | 0 | About a second | 230 MB |
| 100 of 1,000 | Equal | 1/2 | 0 | 6 seconds | 1.2 GB |

Weights with thousands of different denominators, such as 1/k for the kth, make every threshold a very long fraction, so round those to decimals.

### Graphs

Graphs are meant for hundreds of hypotheses. Even with no edges, their time and memory grow with the square of their size.

**Having few edges doesn't make a graph quick.** Each turn joins the edges into a hypothesis to those out of it, so the cost depends on how many edges that makes, and how long their fractions get. A chain never gains an edge. But a few edges each to others at random soon join nearly every pair, and then the time grows faster than the cube of the size. Weights with many digits make any graph much slower:

| Graph | Short weights, such as 1/4 | Weights of 17 digits, as floats have |
|-|-|-|
| Every possible edge, 100 hypotheses | Under half a second | 2 seconds |
| Every possible edge, 300 hypotheses | 2 to 40 seconds | 6 minutes |
| Three random edges each, 100 hypotheses | | Under a second |
| Three random edges each, 300 hypotheses | | 70 seconds |
| Four random edges each, 300 hypotheses | 2 seconds | |
| Four random edges each, 900 hypotheses | 2 minutes | |
| A chain of 1,000 | About a second | Up to 15 seconds |
| 1,000 that pass to and from one hub | 40 seconds | |
| A chain of 5,000 | 20 seconds and 4 GB | |
| 10,000 with no edges | A minute and 15 GB | |

Times vary with the machine, and from run to run. slow/costs.stet measures the shut stages and the random edges on yours.

## What's proved

`decide` refuses a request exactly when it has one of the faults listed above. If it refuses a graph with an excess, that's above 0, and is exactly 1 less than the sum of the shares, or of the edges out of the label that it names.

For every procedure, with or without `places`, whenever `decide` returns a report:
- A hypothesis is rejected exactly when its adjusted value is within the allowance, and exactly when its p-value is within the threshold that it faced.
- Listing the hypotheses in another order, with the same procedure, changes nothing in the report.
- Raising the allowance never removes a discovery.
- Each hypothesis is in the trace once. The trace goes from the lowest adjusted value to the highest, and none is above 1.
- The report's adjusted values are those of the trace, and its discoveries are the trace's rejected labels, each once and in that order.

With `places`, each adjusted value is rounded to the nearest number with that many places, and a half goes up. If that would cross the allowance, it's rounded the other way. `rounded_other_way` lists exactly the labels whose value isn't the nearest number, once each and in the order of the trace, and is empty without `places`. Nothing else in the report changes.

The thresholds, and the adjusted values before any rounding, are exactly those of each procedure's definition:
- For Holm and Benjamini-Hochberg, the adjusted values are the published ones. The thresholds are those described above, so some differ from a textbook's.
- With gates, those that are left in the open stage share the allowance equally, and the smallest p-value goes next. Later stages hold nothing.
- With parallel gates, the shares follow the formulas above, as src/definitions/parallel_gates.stet writes them out, and the hypothesis that needs the least allowance goes next, with ties by label.
- In a graph, the shares follow the formulas of Bretz and others, as src/definitions/graph.stet writes them out, and the hypothesis that needs the least allowance goes next.

The allowance that's listed for a stage of gates is all of it if everything in the earlier stages is rejected, and otherwise 0. For parallel gates, it's what the formulas pass on after the discoveries. The other procedures list none.

With parallel gates, changing p-values in later stages never changes the threshold, the adjusted value or the verdict of a hypothesis in an earlier stage.

No allowance is made up, or gets past a gate:
- With Holm, either kind of gates or a graph, no threshold is above the allowance, and those of the hypotheses that weren't rejected add up to no more than it. For both kinds of gates and for graphs, that's also proved of the shares that were held before each rejection. Benjamini-Hochberg doesn't share the allowance out, so its thresholds can add up to more.
- With gates, nothing in a stage is rejected unless everything in the earlier stages is.
- With parallel gates, nothing in a stage is rejected unless each earlier stage is empty or has a discovery.
- In a graph, each discovery either started with some allowance, or has an edge above 0 from an earlier discovery.

Adding, subtracting, multiplying and dividing fractions are exact, and so is comparing them with `is_at_most`. Subtracting is refused exactly when the answer would be negative. No index in the package's own code can be out of range.

The proofs start from numbers that are already Fractions, and cover the calls that end in an answer or a refusal. So they don't rule out a panic from the checks below, and say nothing about time or memory. They rely on what Stet's own libraries claim, and not all of that is proved.

## What's checked on every call

- That the hypotheses were sorted by p-value, for Holm, Benjamini-Hochberg and each stage of gates.
- That each stage of parallel gates was sorted by p-value over weight, with ties by label, and that there's always a next hypothesis to test until all have had a turn.
- That no divisor is 0, and that a common factor divides exactly.

If a check failed, the call would panic. It also panics if you call `Fraction(a, b)` with a negative number or a b of 0, or divide a Fraction by 0.

## What's only tested

- That ties go by label, other than in parallel gates.
- That parallel gates with equal weights and every truncation 1 give exactly the report of gates, and that scaling a stage's weights changes nothing.
- That it makes no difference in which order you write a stage's labels, or a graph's shares and edges.
- Which `Problem` a refusal gives, the label or the stage that it names, and its wording, including that the message has the whole excess.
- Reading and printing fractions, converting them to and from floats, and keeping them in lowest terms, which `==` relies on.
- That the formulas of a graph or of parallel gates give the same answers as testing every set of hypotheses. That's compared with slow models, on graphs of five and on parallel gates of up to eight.

That these procedures control error rates is the published theory, and isn't proved here.
