# manytests

Run a hundred statistical tests, and a few will look significant by luck alone. This Stet package decides which hypotheses to reject while controlling false discoveries. It works in exact fractions, so a p-value that's exactly on its threshold is rejected, and one that's a hair above isn't.

Add it to your project with `stet add PATH/TO/THIS/FOLDER stats/manytests`, and then:

```stet
import stats/manytests { Fraction, Hypothesis }

fn main() {
  hypotheses = [Hypothesis("pain", "0.012"), Hypothesis("sleep", "0.03"), Hypothesis("mood", "0.2")]
  report = manytests.decide(hypotheses, Fraction.parse("0.05"), :holm)

  Console.print("discoveries: {report.discoveries.join(", ")}")
  for step in report.trace {
    faced = if step.threshold is some(threshold) { "{threshold}" } else { "a closed gate" }
    Console.print("{step.label} faced {faced}, and adjusts to {step.adjusted.to_float()}")
  }
}
```
```
discoveries: pain
pain faced 1/60, and adjusts to 0.036
sleep faced 1/40, and adjusts to 0.06
mood faced 1/40, and adjusts to 0.2
```

`stet run demo/main.stet` puts a small trial through all four procedures.

## Procedures

| Procedure | What it does | What stays within the allowance |
|-|-|-|
| `:holm` | Those that are left share the allowance equally, and the smallest p-value goes next. | The chance of any false discovery |
| `:benjamini_hochberg` | Finds the last rank k of m whose p-value is within k/m of the allowance, and rejects up to there. | The expected share of false discoveries, if the tests are independent or positively dependent |
| `:gates([["pain"], ["sleep", "mood"]])` | Tests each stage by Holm. The whole allowance passes on once all of a stage is rejected. | The chance of any false discovery |
| `:graph(graph)` | Each hypothesis holds a share of the allowance, and passes it along its edges when it's rejected (Bretz, Maurer, Brannath and Posch, 2009). | The chance of any false discovery |

For a graph, import `Graph` too. Here pain starts with all of the allowance, and passes three quarters to sleep and the rest to mood:

```stet
var graph = Graph {}
graph.shares["pain"] = Fraction(1)
graph.edges[("pain", "sleep")] = Fraction(3, 4)
graph.edges[("pain", "mood")] = Fraction(1, 4)
report = manytests.decide(hypotheses, Fraction(1, 20), :graph(graph))  // Rejects pain and sleep.
```

## What goes in and comes out

Make a `Fraction` with `Fraction(1, 20)`, `Fraction.parse("5e-8")` or `Fraction.from_float(0.05)`, which takes the decimal that an F64 or an F32 prints as. If you have a p-value as a Fraction, write `Hypothesis { label, p }`.

A `Report` has `adjusted`, a Map from each label to its adjusted p-value, `discoveries`, the rejected labels, and `trace`. Each `Step` of the trace has a `label`, `p`, `threshold`, `adjusted` and `is_rejected`. The threshold is the one that settled the hypothesis, and is none if no allowance reached it. So some differ from a textbook's column of thresholds by rank:
- Once Holm, gates or a graph stop, those that are left face the shares that they held at that point.
- All of Benjamini-Hochberg's discoveries face the threshold of the last one.

`decide` fails with a `Problem` if:
- the allowance isn't above 0 and below 1, a p-value is above 1, or a label is used twice;
- gates or a graph name an unknown label or leave a hypothesis out, or gates name one twice;
- a graph's starting shares, or the edges out of one hypothesis, add up to more than 1, or an edge above 0 leads to its own start.

A million hypotheses take a few seconds and about 1 GB with Holm, Benjamini-Hochberg or gates. Graphs are for smaller jobs. Even with no edges, their time and memory grow with the square of their size, and weights with many digits make them much slower:

| Graph | Short weights, such as 1/4 | Weights of 17 digits, as floats have |
|-|-|-|
| Every possible edge, 100 hypotheses | Under half a second | 2 seconds |
| Every possible edge, 300 hypotheses | 2 to 40 seconds | 6 minutes |
| A chain of 1,000 | About a second | Up to 15 seconds |
| 1,000 that pass to and from one hub | 40 seconds | |
| A chain of 5,000 | 20 seconds and 4 GB | |
| 10,000 with no edges | A minute and 15 GB | |

## What's proved

`decide` refuses a request exactly when it has one of the faults listed above.

For every procedure, whenever `decide` returns a report:
- A hypothesis is rejected exactly when its adjusted value is within the allowance, and exactly when its p-value is within the threshold that it faced.
- Listing the hypotheses in another order, with the same procedure, changes nothing in the report.
- Raising the allowance never removes a discovery.
- Each hypothesis is in the trace once. The trace goes from the lowest adjusted value to the highest, and none is above 1.
- The report's adjusted values are those of the trace, and its discoveries are the trace's rejected labels, each once and in that order.

The adjusted values and the thresholds are exactly those of each procedure's definition:
- For Holm and Benjamini-Hochberg, that's the published one.
- With gates, those that are left in the open stage share the allowance equally, and the smallest p-value goes next. Later stages hold nothing.
- In a graph, the shares follow the formulas of Bretz and others, as src/bretz.stet writes them out, and the hypothesis that needs the least allowance goes next.

No allowance is made up, or gets past a gate:
- With Holm, gates or a graph, no threshold is above the allowance, and those of the hypotheses that weren't rejected add up to no more than it. For gates and graphs, that's also proved of the shares that were held before each rejection. Benjamini-Hochberg doesn't share the allowance out, so its thresholds can add up to more.
- With gates, nothing in a stage is rejected unless everything in the earlier stages is.
- In a graph, each discovery either started with some allowance, or has an edge above 0 from an earlier discovery.

Adding, multiplying and dividing fractions are exact, and so is comparing them with `is_at_most`. No index or division in the package's own code can fail, unless you give a Fraction a negative number or a zero divisor.

The proofs start from p-values that are already Fractions, and cover the calls that return, so they say nothing about time or memory. They rely on what Stet's own libraries claim, and not all of that is proved.

## What's checked on every call

- That the p-values were sorted, for Holm, Benjamini-Hochberg and each stage of gates.
- That a common factor divides exactly.

If either check failed, the call would panic.

## What's only tested

- That ties go by label.
- That it makes no difference in which order you write a stage's labels, or a graph's shares and edges.
- Which `Problem` a refusal gives, the label that it names, and its wording.
- Reading and printing fractions, converting them to and from floats, and keeping them in lowest terms, which `==` relies on.
- That a graph's formulas give the same answers as testing every set of hypotheses. That's compared with a slow model on graphs of five.

That these procedures control error rates is the published theory, and isn't proved here.
