# Time and memory

A million hypotheses take a few seconds and about 1 GB with Holm, Benjamini-Hochberg or gates, with or without `places`.

To find every adjusted value, `decide` carries on past where testing stops, and takes each hypothesis in turn as though it were rejected. So with parallel gates and graphs, **the cost is that of rejecting everything,** however small the allowance is and however little the report shows was reached.

## Parallel gates

100,000 hypotheses in three stages take about a second and 150 MB, or 2 to 3 seconds if the weights have 17 digits. Beyond that, the cost is the number of hypotheses, times the number of stages that are open at once during those turns, times the work on each fraction. Fractions get longer with each open stage that they pass, and much longer with weights of many digits.

**A stage that's reported shut can cost as much as an open one.** Many stages are open at once when their truncations are below 1 and each has a p-value so small that it goes ahead of what's left in the earlier ones. A p-value of 0 always does. In each of these studies, a stage with one p-value of 0.9 comes first, so all the rest are reported shut. Each of those has one small p-value, and its others are 0.5:

| Stages | Weights | Truncation | The small p-value | Time | Memory |
|-|-|-|-|-|-|
| 50 of 50 | 17 digits | 1/2 | 0 | 2 seconds | 30 MB |
| 100 of 50 | 17 digits | 1/2 | 0 | 14 seconds | 170 MB |
| 200 of 50 | 17 digits | 1/2 | 0 | Over 2 minutes | 1.2 GB |
| 200 of 50 | 17 digits | 1/2 | 1e-100 | 20 seconds | 240 MB |
| 200 of 50 | 17 digits | 1/2 | 1e-10 | Half a second | 25 MB |
| 200 of 50 | 17 digits | 1 | 0 | 0.1 seconds | 15 MB |
| 200 of 50 | Equal | 1/2 | 0 | About a second | 230 MB |
| 100 of 1,000 | Equal | 1/2 | 0 | 6 seconds | 1.2 GB |

Weights with thousands of different denominators, such as 1/k for the kth, make every threshold a very long fraction, so round those to decimals.

## Graphs

Graphs are meant for hundreds of hypotheses. Even with no edges, their time and memory grow with the square of their size.

**Having few edges doesn't make a graph quick.** Each turn joins the edges into a hypothesis to those out of it, so the cost depends on how many edges that makes, and how long their fractions get. A chain never gains an edge. But a few edges each to others at random soon join nearly every pair, and then the time grows faster than the cube of the size. Weights with many digits make any graph much slower:

| Graph | Short weights, such as 1/4 | Weights of 17 digits, as floats have |
|-|-|-|
| Every possible edge, 100 hypotheses | Under half a second | 2 seconds |
| Every possible edge, 300 hypotheses | 2 to 40 seconds | 6 minutes |
| Three random edges each, 100 hypotheses | | Under a second |
| Three random edges each, 300 hypotheses | | 70 seconds |
| Four random edges each, 300 hypotheses | 2 seconds | |
| Four random edges each, 900 hypotheses | 2 minutes | |
| A chain of 1,000 | About a second | Up to 15 seconds |
| 1,000 that pass to and from one hub | 40 seconds | |
| A chain of 5,000 | 20 seconds and 4 GB | |
| 10,000 with no edges | A minute and 15 GB | |

Times vary with the machine, and from run to run. slow/costs.stet measures the shut stages and the random edges on yours.
