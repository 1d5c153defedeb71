# Reviews

## 2027-01-06: independent review

I read the code and its claims, and called the package from a separate project. There I compared it with a model in Python's exact fractions, on 16,000 random requests with all four procedures, full of ties, zeros, loops, 30-digit weights and odd labels. I did the same for 360,000 decimals, ratios and floats. I also ran README.md's first example, tried odd numbers, and timed a million hypotheses and a dozen shapes of graph. `decide` never gave a wrong report.

### Bugs, both fixed
1. **An F32 was read as another number.** With `p: F32 = 0.05`, `Fraction.from_float(p)` should be 1/20, the decimal that it prints as. It was 0.05000000074505806, so a lone hypothesis with that p-value wasn't rejected at an allowance of 0.05.
2. **A graph copied from a matrix was refused.** The paper writes edges as a matrix with zeros on its diagonal, and NOTES.md says that an edge of 0 carries nothing. So `graph.edges[("a", "a")] = Fraction(0)` should change nothing. `decide` failed with `:edge_to_itself("a")`.

### For the owner to decide
- **Large graphs are slow, and can fill the memory.** README.md has the times, and NOTES.md has the question. A hub of 2,000 hadn't finished after 6 minutes.
- **An allowance of 0 or 1 is refused.** Someone who only wants adjusted values may try 1. Any allowance between gives the same ones. NOTES.md says why accepting it would break a rule.
- **Gates open only when a whole stage is rejected.** If "pass their allowance onward" means that each rejection passes its own share, gates find fewer discoveries than you meant, and that needs a graph. NOTES.md has the question.
- **A p-value below 1e-5000 is refused** by `Hypothesis(label, text)`, and the largest genetic studies can report one. The caller has to use `Fraction.parse` with a higher `max_digits`, as the message hints.
