# Notes

## Open questions
- **May the allowance be exactly 0 or 1?** The spec doesn't say, and both are refused. Adjusted values stop at 1, so an allowance of 1 would reject even a hypothesis behind a closed gate. An allowance of 0 would reject a p-value of 0 that no allowance has reached. Either would set two of the rules below against each other.
- **What are "ordered gates", besides a graph?** They're taken to be stages of hypotheses, each tested by Holm, where a stage opens only when all of the earlier ones are rejected. A gate that opens on any one rejection has to be written as a graph.

## What must always hold
1. A hypothesis is rejected exactly when its adjusted value is within the allowance.
2. The order in which I list my hypotheses never changes the discoveries.
3. Raising the allowance never removes a discovery.
4. A hypothesis behind a gate stays unrejected until some allowance has reached it, even if its p-value is 0.
5. A graph never hands out more allowance than I gave it, and nor do Holm or gates. The thresholds that are held at one time add up to at most the allowance.
6. The adjusted values are exactly those of the published procedures, and nothing is rounded.
7. Each of my hypotheses is in the trace once, and is rejected exactly when its p-value is within the threshold that it faced.
8. The discoveries are listed once each, in the order of the trace.
9. A request is refused only for a fault that README.md lists, and always for one of those.

## Other rules
- Labels are compared byte for byte, and hypotheses that tie go in the order of their labels.
- Adjusted values stop at 1. A hypothesis that no allowance can ever reach adjusts to 1.
- Shares or edges may add up to less than 1, and the rest goes unused. A share or an edge of 0 names a hypothesis, but carries nothing.
- An empty stage of gates is skipped, and no hypotheses give an empty report.
- `Fraction.parse` refuses a number with over 5,000 digits, or whose point moves further than that, unless the caller raises `max_digits`.
