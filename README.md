# manytests

Run a hundred statistical tests, and a few will look significant by luck alone. This Stet package decides which hypotheses to reject while controlling false discoveries. It works in exact fractions, so a p-value that's exactly on its threshold is rejected, and one that's a hair above isn't.

You give it labeled p-values, a procedure and an **allowance**, which is the error rate that you accept for all the tests together. That's often called alpha, and is often 0.05. Each hypothesis gets an **adjusted value**, which is the lowest allowance that would reject it, or 1 if none below 1 would. Those whose adjusted value is within your allowance are rejected, and are called the **discoveries**.

## A first example

Add the package to your project with `stet add PATH/TO/THIS/FOLDER stats/manytests`. Then save this as src/main.stet, and run it with `stet run src/main.stet`:

```stet
import stats/manytests { Fraction, Hypothesis }

fn main() {
  hypotheses = [Hypothesis("pain", "0.012"), Hypothesis("sleep", "0.03"), Hypothesis("mood", "0.2")]
  report = manytests.decide(hypotheses, Fraction.parse("0.05"), :holm)

  Console.print("discoveries: {report.discoveries.join(", ")}")
  for step in report.trace {
    faced = if step.threshold is some(threshold) { "{threshold}" } else { "a closed gate" }
    Console.print("{step.label} faced {faced}, and adjusts to {step.adjusted.to_float()}")
  }
}
```
```
discoveries: pain
pain faced 1/60, and adjusts to 0.036
sleep faced 1/40, and adjusts to 0.06
mood faced 1/40, and adjusts to 0.2
```

In this folder, `stet run demo/main.stet` puts a small trial through all five procedures.

## Which procedure to pick

| Procedure | When to pick it | What it does |
|-|-|-|
| `:holm` | The hypotheses matter equally, and any false discovery is costly. | Those that are left share the allowance equally, and the smallest p-value goes next. |
| `:benjamini_hochberg` | You're screening many, and can accept a few false discoveries. | It finds the last rank k of m whose p-value is within k/m of the allowance, and rejects up to there. |
| `:gates([["pain"], ["sleep", "mood"]])` | A later stage only counts if all of the earlier ones succeed. | It tests each stage by Holm, and passes the whole allowance on once all of a stage is rejected. |
| `:parallel_gates(stages)` | One success in a stage should be enough to open the next. | It tests each stage by weighted, truncated Holm, and each rejection passes some allowance on. |
| `:graph(graph)` | You want to say exactly where the allowance flows. | Each hypothesis holds a share, and passes it along its edges when it's rejected (Bretz, Maurer, Brannath and Posch, 2009). |

Benjamini-Hochberg keeps the expected share of false discoveries within the allowance, if the tests are independent or positively dependent. The other four keep the chance of any false discovery within it.

## What a report holds

- `discoveries` lists the rejected labels.
- `adjusted` maps each label to its adjusted value.
- `trace` has a `Step` for each hypothesis, with its `label`, `p`, `threshold`, `adjusted` and `is_rejected`.
- `stage_allowances` lists the allowance that had reached each stage of either kind of gates when testing stopped. It includes empty stages, and gives 0 for a shut one. For the other procedures it's empty.
- `rounded_other_way` is empty unless you ask for [rounding](#rounding-for-a-paper).

A step's threshold is the one that settled it, and is none if no allowance reached it. So some differ from a textbook's thresholds by rank. All of Benjamini-Hochberg's discoveries face the threshold of the last one. Once any other procedure stops, those that are left face the shares that they held at that point.

## Parallel gates

This trial has two primary outcomes and two secondary ones. Function misses, so `:gates` would claim pain alone. Parallel gates claim sleep too:

```stet
import stats/manytests { Fraction, Hypothesis, Stage }

fn main() {
  hypotheses = [
    Hypothesis("pain", "0.01"),
    Hypothesis("function", "0.06"),
    Hypothesis("sleep", "0.005"),
    Hypothesis("mood", "0.02"),
  ]

  primary = Stage(["pain", "function"], truncation: Fraction(1, 2))
  secondary = Stage(["sleep", "mood"], truncation: Fraction(1))
  report = manytests.decide(hypotheses, Fraction(1, 20), :parallel_gates([primary, secondary]))

  Console.print("discoveries: {report.discoveries.join(", ")}")
  for at, amount in report.stage_allowances { Console.print("stage {at + 1} got {amount}") }
}
```
```
discoveries: pain, sleep
stage 1 got 1/20
stage 2 got 1/80
```

Labels alone have equal weights. To give your own, which are relative within their stage, write `Stage { weights: [("pain", Fraction(3)), ("function", Fraction(1))], truncation: Fraction(1, 2) }`.

The first stage gets all of the allowance. Say that a stage gets A and has a truncation t, from 0 to 1, that its weights add up to W, and that those not yet rejected add up to L.
- An unrejected hypothesis of weight w holds A × (t × w/L + (1 − t) × w/W).
- The stage passes A × (1 − t) × (W − L)/W to the next, or all of A once it's wholly rejected or if it's empty. Nothing flows back. So a higher t favors the stage's own hypotheses, and 1 is all or nothing.
- The last stage that has any hypotheses uses t = 1, whatever was written. So one stage alone is weighted Holm.

Of those that hold something, in any stage, the one with the lowest p-value for what it holds goes next, with ties by label.

## Graphs

Here pain starts with 0.8 of the allowance, and sleep with the rest. If sleep is rejected, it passes all of its share to mood:

```stet
import stats/manytests { Fraction, Graph, Hypothesis }

fn main() {
  var graph = Graph {}
  most = Fraction.parse("0.8")
  graph.shares["pain"] = most
  graph.shares["sleep"] = Fraction(1).sub(most)
  graph.edges[("sleep", "mood")] = Fraction(1)

  hypotheses = [Hypothesis("pain", "0.5"), Hypothesis("sleep", "0.01"), Hypothesis("mood", "0.004")]
  report = manytests.decide(hypotheses, Fraction(1, 20), :graph(graph))
  Console.print("discoveries: {report.discoveries.join(", ")}")
}
```
```
discoveries: sleep, mood
```

**Shares and edges that you work out in floats can be refused, or fall short.** A float is taken as the decimal that it prints as. So eleven shares of the float 1/11 add up to a hair more than 1, and are refused. The float 1 − 0.8 is 0.19999999999999996, which is accepted without a word, but would lose both discoveries above.

Do that arithmetic in Fractions instead. Use `sub` to get the rest. To turn any weights into shares, make each a Fraction, `add` them up, and `div` each by the sum.

## Rounding for a paper

With any procedure, give `places` to round the adjusted values. With the first example's hypotheses:

```stet
report = manytests.decide(hypotheses, Fraction(1, 20), :holm, places: 2)
for step in report.trace { Console.print("{step.label} {step.adjusted.to_float().to_fixed(2)}") }
```
```
pain 0.04
sleep 0.06
mood 0.20
```

Each adjusted value is rounded once to the nearest number with that many places, and a half goes up. It's still a Fraction, and may become 0 or 1.

**A value is never rounded across the allowance,** since your table would then contradict your discoveries. It's rounded the other way, and `rounded_other_way` lists its label, so you know that it needs a footnote. At an allowance of 0.05 and three places, 0.0504 becomes 0.051. At 0.025 and two places, 0.025 becomes 0.02. This protects only the allowance that you gave, so use the exact values to compare with another.

## Fractions

Make a `Fraction` with `Fraction(1, 20)`, `Fraction.parse("5e-8")` or `Fraction.from_float(0.05)`, which takes the decimal that an F64 or an F32 prints as. If you have a p-value as a Fraction, write `Hypothesis { label, p }`.

`add`, `sub`, `mul` and `div` are exact. A Fraction is never negative, so `a.sub(b)` fails with the `BadNumber` `:negative` if b is larger than a. Handle that with `catch`, as in `a.sub(b) catch e { … }`.

## Refusals

`decide` fails with a `Problem` if:
- the allowance isn't above 0 and below 1, a p-value is above 1, or a label is used twice;
- `places` is given, and isn't from 1 to 15;
- either kind of gates or a graph name an unknown label or leave a hypothesis out, or either kind of gates name one twice;
- parallel gates have a weight of 0, or a truncation above 1 in any stage;
- a graph's starting shares, or the edges out of one hypothesis, add up to more than 1, or an edge above 0 leads to its own start.

The refusals for adding up to more than 1 are `:shares_above_one(excess)` and `:edges_above_one(label, excess)`. The excess is the sum less 1, as an exact Fraction, and the message gives it in full.

## Time and memory

A million hypotheses take a few seconds and about 1 GB with Holm, Benjamini-Hochberg or gates. 100,000 in three stages of parallel gates take 1 to 3 seconds. Graphs are meant for hundreds.

To find every adjusted value, `decide` takes each hypothesis in turn as though it were rejected. So with parallel gates and graphs, **the cost is that of rejecting everything,** however little the report shows was reached. A stage that's reported shut can cost as much as an open one, and having few edges doesn't make a graph quick. With weights of many digits, as floats have, 200 stages or a graph of 300 can take minutes. [COSTS.md](COSTS.md) has the measured times, and says what decides them.

## What's proved

`decide` refuses a request exactly when it has one of the faults listed above. If it refuses a graph with an excess, that's above 0, and is exactly 1 less than the sum of the shares, or of the edges out of the label that it names.

For every procedure, with or without `places`, whenever `decide` returns a report:
- A hypothesis is rejected exactly when its adjusted value is within the allowance, and exactly when its p-value is within the threshold that it faced.
- Listing the hypotheses in another order, with the same procedure, changes nothing in the report.
- Raising the allowance never removes a discovery.
- Each hypothesis is in the trace once. The trace goes from the lowest adjusted value to the highest, and none is above 1.
- The report's adjusted values are those of the trace, and its discoveries are the trace's rejected labels, each once and in that order.

With `places`, each adjusted value is rounded to the nearest number with that many places, and a half goes up. If that would cross the allowance, it's rounded the other way. `rounded_other_way` lists exactly the labels whose value isn't the nearest number, once each and in the order of the trace, and is empty without `places`. Nothing else in the report changes.

The thresholds, and the adjusted values before any rounding, are exactly those of each procedure's definition:
- For Holm and Benjamini-Hochberg, the adjusted values are the published ones. The thresholds are those described above, so some differ from a textbook's.
- With gates, those that are left in the open stage share the allowance equally, and the smallest p-value goes next. Later stages hold nothing.
- With parallel gates, the shares follow the formulas above, as src/definitions/parallel_gates.stet writes them out, and the hypothesis that needs the least allowance goes next, with ties by label.
- In a graph, the shares follow the formulas of Bretz and others, as src/definitions/graph.stet writes them out, and the hypothesis that needs the least allowance goes next.

The allowance that's listed for a stage of gates is all of it if everything in the earlier stages is rejected, and otherwise 0. For parallel gates, it's what the formulas pass on after the discoveries. The other procedures list none.

With parallel gates, changing p-values in later stages never changes the threshold, the adjusted value or the verdict of a hypothesis in an earlier stage.

No allowance is made up, or gets past a gate:
- With Holm, either kind of gates or a graph, no threshold is above the allowance, and those of the hypotheses that weren't rejected add up to no more than it. For both kinds of gates and for graphs, that's also proved of the shares that were held before each rejection. Benjamini-Hochberg doesn't share the allowance out, so its thresholds can add up to more.
- With gates, nothing in a stage is rejected unless everything in the earlier stages is.
- With parallel gates, nothing in a stage is rejected unless each earlier stage is empty or has a discovery.
- In a graph, each discovery either started with some allowance, or has an edge above 0 from an earlier discovery.

Adding, subtracting, multiplying and dividing fractions are exact, and so is comparing them with `is_at_most`. Subtracting is refused exactly when the answer would be negative. No index in the package's own code can be out of range.

The proofs start from numbers that are already Fractions, and cover the calls that end in an answer or a refusal. So they don't rule out a panic from the checks below, and say nothing about time or memory. They rely on what Stet's own libraries claim, and not all of that is proved.

## What's checked on every call

- That the hypotheses were sorted by p-value, for Holm, Benjamini-Hochberg and each stage of gates.
- That each stage of parallel gates was sorted by p-value over weight, with ties by label, and that there's always a next hypothesis to test until all have had a turn.
- That no divisor is 0, and that a common factor divides exactly.

If a check failed, the call would panic. It also panics if you call `Fraction(a, b)` with a negative number or a b of 0, or divide a Fraction by 0.

## What's only tested

- That ties go by label, other than in parallel gates.
- That parallel gates with equal weights and every truncation 1 give exactly the report of gates, and that scaling a stage's weights changes nothing.
- That it makes no difference in which order you write a stage's labels, or a graph's shares and edges.
- Which `Problem` a refusal gives, the label or the stage that it names, and its wording, including that the message has the whole excess.
- Reading and printing fractions, converting them to and from floats, and keeping them in lowest terms, which `==` relies on.
- That the formulas of a graph or of parallel gates give the same answers as testing every set of hypotheses. That's compared with slow models, on graphs of five and on parallel gates of up to eight.

That these procedures control error rates is the published theory, and isn't proved here.

## The project's layout

- manytests.stet has all that callers can use, and the promises of `decide`. proved.stet proves the rules that follow from those, compare two calls or hold for one procedure.
- The files directly in src/ are the code that runs. Each procedure has one of its own name.
- src/definitions/ says what that code has to do, and never runs. Each procedure has a file of the same name there.
- src/proofs/ and src/definitions/proofs/ hold the lemmas for the file of the same name in the folder above.
- tests/ calls the package as a user would, and has the slow models. manytests.stet and a few modules also have tests beside them.
- test/large.stet runs large inputs, and slow/costs.stet times slow ones.
- proofs/found/ saves the prover some long searches, and NOTES.md lists the rules that must always hold.

To check a change, run `stet prove --thorough`, and then `stet test --thorough --scripts`.
