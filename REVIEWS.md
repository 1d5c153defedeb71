# Reviews

## 2027-01-06: independent review

I read the code and its claims, and called the package from a separate project. There I compared it with a model in Python's exact fractions, on 16,000 random requests with all four procedures, full of ties, zeros, loops, 30-digit weights and odd labels. I did the same for 360,000 decimals, ratios and floats. I also ran README.md's first example, tried odd numbers, and timed a million hypotheses and a dozen shapes of graph. `decide` never gave a wrong report.

### Bugs, both fixed
1. **An F32 was read as another number.** With `p: F32 = 0.05`, `Fraction.from_float(p)` should be 1/20, the decimal that it prints as. It was 0.05000000074505806, so a lone hypothesis with that p-value wasn't rejected at an allowance of 0.05.
2. **A graph copied from a matrix was refused.** The paper writes edges as a matrix with zeros on its diagonal, and NOTES.md says that an edge of 0 carries nothing. So `graph.edges[("a", "a")] = Fraction(0)` should change nothing. `decide` failed with `:edge_to_itself("a")`.

### For the owner to decide
- **Large graphs are slow, and can fill the memory.** README.md has the times, and NOTES.md has the question. A hub of 2,000 hadn't finished after 6 minutes.
- **An allowance of 0 or 1 is refused.** Someone who only wants adjusted values may try 1. Any allowance between gives the same ones. NOTES.md says why accepting it would break a rule.
- **Gates open only when a whole stage is rejected.** If "pass their allowance onward" means that each rejection passes its own share, gates find fewer discoveries than you meant, and that needs a graph. NOTES.md has the question.
- **A p-value below 1e-5000 is refused** by `Hypothesis(label, text)`, and the largest genetic studies can report one. The caller has to use `Fraction.parse` with a higher `max_digits`, as the message hints.

## 2027-01-06: second review, after parallel gates and rounding

**I found no bug.** I read the code and its claims, and called the package from a separate project.
- Whole reports matched a model in Python's exact fractions on 40,000 random requests, with all five procedures, with and without `places`. They had ties, zeros, halves, p-values a hair from their thresholds, empty stages, 30-digit weights and odd labels. For 13,000 small gates of either kind, the adjusted values also matched testing every set of hypotheses.
- README.md's examples and its table of rounding are right, and 100,000 numbers of 1 to 15 places printed exactly by `to_float().to_fixed(places)`.
- Bad places, weights, truncations and numbers, and several faults at once, were refused as the notes say.
- With `places`, a million hypotheses took 1 to 5 seconds by Holm, Benjamini-Hochberg or gates. 100,000 in three parallel gates took from half a second to 4.

### For the owner to decide
- **Near the allowance, a rounded value isn't the nearest, and the report doesn't mark it.** This is NOTES.md's open question. At three places, a lone p-value of 0.0504 adjusts to 0.051 at an allowance of 0.05, and 1e-7 adjusts to 0.001 at 5e-8. The ticket asks for 0.050 and 0. It can also make a discovery look stronger: at 1/60 and two places, 0.0166 becomes 0.01. A reader who checks the table with another tool will get other numbers.
- **Shut stages of parallel gates can cost as much as open ones,** though README.md says that they cost little. I put a stage with one p-value of 0.9 before 200 stages of 50, with truncations of 1/2, weights of 17 digits, and one p-value of 0 in each. All 200 were reported shut, yet the call took 2 minutes and 1.2 GB. The same 10,000 in 100 stages took 28 seconds, so time grew with the square of the stages, and not in proportion. With equal weights, 200 stages took a second. I don't count it as a bug, since a study is unlikely to have so many stages.
- **Weights with many different denominators are slow.** README.md warns of long fractions, but gives no time. One stage of 20,000, each weighted 1/k for a k from 500 to 10,000, took 58 seconds. With such weights as decimals, it took 0.3.

## 2027-01-06: third review, of what the second didn't try

**I found no bug.** I read the code that runs, and called the package from a separate project.
- Reading, adding, multiplying, dividing, comparing and printing fractions, and `to_float`, matched Python on 20,000 pairs. They had thousands of digits, large common factors, and values at the edges of 64 bits.
- Whole reports matched a model in Python's exact fractions on 1,000 graphs of 8 to 30. Those were families that pass allowance among themselves, joined by edges as thin as 1e-20, with closed loops, ties and p-values down to 1e-400.
- These each took under 2 seconds, and I only timed them: a million equal p-values, a million that rise and then fall, 100,000 with some as small as 1e-4990, 100,000 labels that share their first 1,000 bytes, a tree of 511, and parallel gates of 1,000 stages of 2 or 22 stages of 1,000.

### For the owner to decide
- **A graph's shares that were worked out in floats are often refused, or fall a hair short.** That follows from exact fractions, but README.md times graphs with such weights, and doesn't warn of it.
  - Equal shares of the float 1/n add up to just over 1 for n = 11, 13, 15, 22 and 26, and are refused. So were 523 of 1,000 sets of five random floats, each divided by their sum. The message doesn't give the sum, so the caller can't see how close it was.
  - Three shares of the float 1/3 are accepted. At an allowance of 0.03, a p-value of 0.01 is then kept, though exact thirds reject it. At 0.05, the same happens with a share of the float 1 - 0.8 in place of 0.2. Callers can't subtract Fractions, so they may well work out "the rest" in floats.
- **A graph with few edges can be far slower than README.md's chain.** I gave each hypothesis an equal share, and edges to a few others at random. With three edges of 1/3 each, 300 took a second, and 500 took 5. With 17-digit weights, 300 took 45 seconds, and I stopped 500 after a minute. I also stopped 900 with four edges of 1/4 each after a minute. Other runs shared the machine. I don't count it as a bug, since README.md warns that large graphs and long weights are slow.
- **A `Report` can't be printed whole.** `"{report}"` doesn't compile, so a caller prints its parts, as README.md's examples do.
