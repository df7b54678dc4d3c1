# Reviews

## 2027-01-08, at 6b1bc64
No wrong answer and no panic was found. There are two bugs, and in both a call takes minutes where seconds would do.

### What was tried
All of it went through callers that aren't committed.
- 24,000 drawn pairs of up to 16 nodes, each refined and turned around eight times, at prices that were free, lopsided, by label or up to 2^32 - 1. The edits were priced apart from the package, and for the half with up to 5 nodes, the bounds were checked by trying every correspondence.
- 12,000 small rankings and selections against true distances, with ties, repeated graphs, split budgets and changes of limit.
- Known answers: 8,000 shuffled copies of drawn and real molecules, with and without hydrogens, and shuffled grids, rings, trees and C60. All came to exactly 0, within about a second.
- One argument changed at a time: 18 price lists on 7 pairs, the two graphs swapped, a turned search against a new one on 3,000 pairs, and the size of a collection.
- Empty and look-alike labels, made-up edits and alignments, the largest count, budget and limit, and graphs of 3,000 nodes.

### Bugs
Every price is 1.

**1. A pair that takes under a second one way is still open after four minutes the other way.**
- Input: two directed workflows of 22 nodes, with one label for all nodes and one for all edges. A has stages of parallel jobs: node 0 leads to each of 1 to 10, each of those to each of 11 to 20, and each of those to 21. B has the edges i→i+1 for i from 0 to 20, and then i→i+2 for i = 0, 3, …, 18. Call `compare(A, B, Costs {}, 23_000_000)`.
- Right answer: exactly 118, in seconds. These prices are the same both ways, and `compare(B, A, …)` finds that in 60,405 steps and 0.6 s. Turning that around gives A to B exactly, with its edits.
- It did: 112 to 118, after 23 million steps and 240 s.
- It isn't just this pair. With 11 jobs in each stage, against a plain chain of 24, the chain first takes 0.6 s to reach exactly 140, and the stages first are at 132 to 140 after 240 s.

**2. Ranking all of a large collection takes time that grows with the square of its size.**
- Input: with `molecule` from bench/main.stet and `random.new(1)`, draw a query of 8 atoms, and then N molecules of `rng.between(5, 10)` atoms. Call `rank(query, collection, Costs {}, count: N, budget: 0)`, and then `refine(100_000_000)`.
- Right answer: about as quick as comparing each pair until it's exact and sorting the distances, since that takes the same steps and gives the same order. README.md's own figures go up to 100,000 molecules.
- It did: the right order, in these times.

| N | Steps | `compare` and sort | `rank` |
|-|-|-|-|
| 10,000 | 224,000 | 1.3 s | 1.9 s |
| 100,000 | 2.3 million | 14 s | 90 s |
| 200,000 | 4.5 million | 27 s | 375 s |

### For the owner to decide
README.md or NOTES.md names each of these, but they could hurt a user. The drugs are those of tests/drugs.tests.
- **Taking turns can hold up an exact copy.** The query was tristearin with its hydrogens (173 atoms), and the collection had a shuffled copy of it among 10,000 drawn molecules of about that size. The copy alone needs 81 steps, but finding the nearest 1 took 213,890 steps and 190 s after the first assignments. With `limit: 0` it took 81 steps.
- **Forbidding a common change gives edits that make it.** With removing a single bond at 1,000,000, sildenafil to imatinib costs 1,000,031 after 1,000 steps, though the distance is 29. Of the 12 ordered pairs of drugs, two paid that price needlessly at 1,000 steps.
- **A forbidden change that can't be avoided may stay open.** With removing an aromatic bond at 1,000,000, sildenafil to ciprofloxacin has to pay, since only sildenafil has a ring of five. README.md says to `refine`, but after 7 million steps and 141 s the bounds are 41 to 1,000,045, so a limit of 1,000 is still open. With every other price at 0, they're 0 to 1,000,000 after 60 s.
- **Turning around drops the round under way.** Sildenafil to ciprofloxacin, turned one step before it's exact, needs 121,389 more. Turned after every 10,000 steps, it's still 29 to 32 after 300,000, where 176,870 without a turn make it exact.
- **With prices by label that differ by direction, turning saves almost nothing.** With removing a double bond at 1,000,000, that pair's exact 32 turns into 21 to 32, and takes 123,082 steps to settle. A new comparison takes 124,881.
- **Memory can grow faster than README.md says,** which is with the square of the number of nodes and of edge labels. Two complete graphs of 100 nodes with 100 edge labels take 305 MB if they're directed, and under 20 MB if they aren't.

The other gaps that they name did no harm when tried: the order of edges, editing a part twice, and `turns` rejecting a node that's added and removed.
