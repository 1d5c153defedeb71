# Notes

## What must always hold
1. A hypothesis is rejected exactly when its adjusted value is within the allowance, and exactly when its p-value is within the threshold that it faced.
2. The order in which I list my hypotheses never changes the discoveries.
3. Raising the allowance never removes a discovery.
4. A hypothesis behind a gate stays unrejected until some allowance has reached it, even if its p-value is 0.
5. A graph never hands out more allowance than I gave it, and nor do Holm, gates or parallel gates. The thresholds that are held at one time add up to at most the allowance.
6. The adjusted values are exactly those of the published procedures.
7. Nothing is rounded unless I give a number of places, and then only the adjusted values are. Each is rounded once, from its exact value, to the nearest number with that many places, and a half goes up. Only where that would break rule 1 is it rounded the other way. The report lists exactly those labels, once each and in the order of the trace, and nothing else in it changes.
8. Each of my hypotheses is in the trace once, and the discoveries are listed once each, in the order of the trace.
9. A request is refused only for a fault that README.md lists, and always for one of those. When a graph's shares, or the edges out of a hypothesis, add up to more than 1 by however little, the refusal and its message give exactly the sum less 1.
10. With parallel gates, changing a p-value in a later stage never changes the threshold, the adjusted value or the verdict of a hypothesis in an earlier stage.
11. With equal weights and every truncation 1, parallel gates give exactly the report of gates.
12. Subtracting fractions is exact, and is refused exactly when the answer would be negative.

## Other rules
- Labels are compared byte for byte, and hypotheses that tie go in the order of their labels. A tie is an equal p-value, or in a graph or parallel gates an equal p-value for the share that's held, whichever stages they're in. Equal adjusted values alone aren't one.
- Adjusted values stop at 1. A hypothesis that no allowance can ever reach adjusts to 1.
- Shares or edges may add up to less than 1, and the rest goes unused. A share or an edge of 0 names a hypothesis, but carries nothing.
- An empty stage of either kind of gates passes on all that it gets. No hypotheses give an empty report, except that each stage is still listed, with the whole allowance.
- A refusal gives only one fault. A bad allowance comes first, and then a bad number of places, even with no hypotheses. A fault in the labels comes before one in the weights or truncations. An excess in a graph's shares comes before one in its edges, and of those, the first label's is given.
- The refusal of a truncation counts the stages from 1, empty ones included.
- `Fraction.parse` refuses a number with over 5,000 significant digits, or whose last one is over 5,000 places from the units, unless the caller raises `max_digits`. So it reads 1e-5000, and refuses 1.5e-5000.
