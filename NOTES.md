# Notes

## Open questions
- **May the allowance be exactly 0 or 1?** The spec doesn't say, and both are refused. Adjusted values stop at 1, so an allowance of 1 would reject even a hypothesis behind a closed gate. An allowance of 0 would reject a p-value of 0 that no allowance has reached. Either would set two of the rules below against each other.
- **What are "ordered gates", besides a graph?** They're taken to be stages of hypotheses, each tested by Holm, where a stage opens only when all of the earlier ones are rejected. A gate that opens on any one rejection has to be written as a graph.
- **Do graphs have to handle thousands of hypotheses?** The spec speaks of a hundred, and graphs are built for that. But a graph is also the only way to weight hypotheses, and 10,000 with no edges take a minute and 15 GB, with no limit to stop a larger one from filling the memory. Storing only the edges that are there would mend that for thin graphs, and means reworking the graph code and its proofs.

## What must always hold
1. A hypothesis is rejected exactly when its adjusted value is within the allowance.
2. The order in which I list my hypotheses never changes the discoveries.
3. Raising the allowance never removes a discovery.
4. A hypothesis behind a gate stays unrejected until some allowance has reached it, even if its p-value is 0.
5. A graph never hands out more allowance than I gave it, and nor do Holm or gates. The thresholds that are held at one time add up to at most the allowance.
6. The adjusted values are exactly those of the published procedures, and nothing is rounded.
7. Each of my hypotheses is in the trace once, and is rejected exactly when its p-value is within the threshold that it faced.
8. The discoveries are listed once each, in the order of the trace.
9. A request is refused only for a fault that README.md lists, and always for one of those.

## Other rules
- Labels are compared byte for byte, and hypotheses that tie go in the order of their labels. A tie is an equal p-value, or in a graph an equal p-value for the share that's held. Equal adjusted values alone aren't one.
- Adjusted values stop at 1. A hypothesis that no allowance can ever reach adjusts to 1.
- Shares or edges may add up to less than 1, and the rest goes unused. A share or an edge of 0 names a hypothesis, but carries nothing.
- An empty stage of gates is skipped, and no hypotheses give an empty report.
- `Fraction.parse` refuses a number with over 5,000 significant digits, or whose last one is over 5,000 places from the units, unless the caller raises `max_digits`. So it reads 1e-5000, and refuses 1.5e-5000.
