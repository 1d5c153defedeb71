# Notes

## What must always hold
1. A hypothesis is rejected exactly when its adjusted value is within the allowance.
2. The order in which I list my hypotheses never changes the discoveries.
3. Raising the allowance never removes a discovery.
4. A hypothesis behind a gate stays unrejected until some allowance has reached it, even if its p-value is 0.
5. A graph never hands out more allowance than I gave it, and nor do Holm, gates or parallel gates. The thresholds that are held at one time add up to at most the allowance.
6. The adjusted values are exactly those of the published procedures, and nothing is rounded unless I give a number of places. Then each is rounded once, from its exact value, to the nearest number with that many places, and a half goes up. Only where that would break rule 1 is it rounded the other way.
7. Each of my hypotheses is in the trace once, and is rejected exactly when its p-value is within the threshold that it faced.
8. The discoveries are listed once each, in the order of the trace.
9. A request is refused only for a fault that README.md lists, and always for one of those.
10. With parallel gates, changing a p-value in a later stage never changes the threshold, the adjusted value or the verdict of a hypothesis in an earlier stage.
11. With equal weights and every truncation 1, parallel gates give exactly the report of gates.
12. Giving a number of places changes nothing in the report but the adjusted values and the list of those that were rounded the other way.
13. A label is in that list exactly when its reported value isn't its exact value rounded to the nearest number. Each is listed once, in the order of the trace.
14. Subtracting fractions is exact, and is refused exactly when the answer would be negative.
15. When a graph's shares, or the edges out of a hypothesis, add up to more than 1, the refusal and its message give exactly the sum less 1. However small that is, they're refused.

## Other rules
- Labels are compared byte for byte, and hypotheses that tie go in the order of their labels. A tie is an equal p-value, or in a graph or parallel gates an equal p-value for the share that's held, whichever stages they're in. Equal adjusted values alone aren't one.
- Adjusted values stop at 1. A hypothesis that no allowance can ever reach adjusts to 1.
- Shares or edges may add up to less than 1, and the rest goes unused. A share or an edge of 0 names a hypothesis, but carries nothing.
- An empty stage of either kind of gates passes on all that it gets. No hypotheses give an empty report, except that each stage is still listed, with the whole allowance.
- A truncation above 1 is refused even in a stage that's empty or last. The refusal counts the stages from 1, empty ones included. A fault in the labels is reported before one in the weights or truncations.
- A refusal gives only one excess. That of the shares comes first, and otherwise it's for the edges out of the first label that has too much.
- A bad number of places is refused even with no hypotheses. It's reported after a bad allowance, and before any other fault.
- `Fraction.parse` refuses a number with over 5,000 significant digits, or whose last one is over 5,000 places from the units, unless the caller raises `max_digits`. So it reads 1e-5000, and refuses 1.5e-5000.
