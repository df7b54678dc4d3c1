# Reviews

## 2027-01-08, at 6b1bc64
No wrong answer and no panic was found. There are two bugs, and in both a call takes minutes where seconds would do.

### What was tried
All of it went through callers that aren't committed.
- 24,000 drawn pairs of up to 16 nodes, each refined and turned around eight times, at prices that were free, lopsided, by label or up to 2^32 - 1. The edits were priced apart from the package, and for the half with up to 5 nodes, the bounds were checked by trying every correspondence.
- 12,000 small rankings and selections against true distances, with ties, repeated graphs, split budgets and changes of limit.
- Known answers: 8,000 shuffled copies of drawn and real molecules, with and without hydrogens, and shuffled grids, rings, trees and C60. All came to exactly 0, within about a second.
- One argument changed at a time: 18 price lists on 7 pairs, the two graphs swapped, a turned search against a new one on 3,000 pairs, and the size of a collection.
- Empty and look-alike labels, made-up edits and alignments, the largest count, budget and limit, and graphs of 3,000 nodes.

### Bugs
Every price is 1.

**1. A pair that takes under a second one way is still open after four minutes the other way.**
- Input: two directed workflows of 22 nodes, with one label for all nodes and one for all edges. A has stages of parallel jobs: node 0 leads to each of 1 to 10, each of those to each of 11 to 20, and each of those to 21. B has the edges i→i+1 for i from 0 to 20, and then i→i+2 for i = 0, 3, …, 18. Call `compare(A, B, Costs {}, 23_000_000)`.
- Right answer: exactly 118, in seconds. These prices are the same both ways, and `compare(B, A, …)` finds that in 60,405 steps and 0.6 s. Turning that around gives A to B exactly, with its edits.
- It did: 112 to 118, after 23 million steps and 240 s.
- It isn't just this pair. With 11 jobs in each stage, against a plain chain of 24, the chain first takes 0.6 s to reach exactly 140, and the stages first are at 132 to 140 after 240 s.

**2. Ranking all of a large collection takes time that grows with the square of its size.**
- Input: with `molecule` from bench/main.stet and `random.new(1)`, draw a query of 8 atoms, and then N molecules of `rng.between(5, 10)` atoms. Call `rank(query, collection, Costs {}, count: N, budget: 0)`, and then `refine(100_000_000)`.
- Right answer: about as quick as comparing each pair until it's exact and sorting the distances, since that takes the same steps and gives the same order. README.md's own figures go up to 100,000 molecules.
- It did: the right order, in these times.

| N | Steps | `compare` and sort | `rank` |
|-|-|-|-|
| 10,000 | 224,000 | 1.3 s | 1.9 s |
| 100,000 | 2.3 million | 14 s | 90 s |
| 200,000 | 4.5 million | 27 s | 375 s |

### For the owner to decide
README.md or NOTES.md names each of these, but they could hurt a user. The drugs are those of tests/drugs.tests.
- **Taking turns can hold up an exact copy.** The query was tristearin with its hydrogens (173 atoms), and the collection had a shuffled copy of it among 10,000 drawn molecules of about that size. The copy alone needs 81 steps, but finding the nearest 1 took 213,890 steps and 190 s after the first assignments. With `limit: 0` it took 81 steps.
- **Forbidding a common change gives edits that make it.** With removing a single bond at 1,000,000, sildenafil to imatinib costs 1,000,031 after 1,000 steps, though the distance is 29. Of the 12 ordered pairs of drugs, two paid that price needlessly at 1,000 steps.
- **A forbidden change that can't be avoided may stay open.** With removing an aromatic bond at 1,000,000, sildenafil to ciprofloxacin has to pay, since only sildenafil has a ring of five. README.md says to `refine`, but after 7 million steps and 141 s the bounds are 41 to 1,000,045, so a limit of 1,000 is still open. With every other price at 0, they're 0 to 1,000,000 after 60 s.
- **Turning around drops the round under way.** Sildenafil to ciprofloxacin, turned one step before it's exact, needs 121,389 more. Turned after every 10,000 steps, it's still 29 to 32 after 300,000, where 176,870 without a turn make it exact.
- **With prices by label that differ by direction, turning saves almost nothing.** With removing a double bond at 1,000,000, that pair's exact 32 turns into 21 to 32, and takes 123,082 steps to settle. A new comparison takes 124,881.
- **Memory can grow faster than README.md says,** which is with the square of the number of nodes and of edge labels. Two complete graphs of 100 nodes with 100 edge labels take 305 MB if they're directed, and under 20 MB if they aren't.

The other gaps that they name did no harm when tried: the order of edges, editing a part twice, and `turns` rejecting a node that's added and removed.

## 2027-01-08, at e676bcb
This looked where the review above didn't, and the code is the same. No wrong answer and no panic was found. There are two more bugs, and again a call takes minutes where seconds would do.

### What was tried
All of it went through programs that added the package with `stet add`, and aren't committed.
- Graphs with repeated parts, against a copy with a few changes: workflows with parallel branches, floor plans, trees, grids, isomers with their hydrogens, and molecules among waters. There were 180 drawn pairs, and 28 made by hand that were run both ways.
- Known answers: 200 fragments against the molecule that they came from, both ways, with adding or removing free. All came to exactly 0 at once.
- 180 pairs of drugs at scaled, nearly equal and tie-breaking prices, and at prices that climb by threes. All but one were exact within 15 s.
- Price tables of 100 to 1,000,000 entries, and dense graphs of up to 80 nodes with few or many edge labels.
- A caller's own claims by `has_bounds`, which were proved, comparing from several tasks at once, and the words of each failure.

### Bugs
**1. Adding one step to a workflow with parallel branches leaves the distance open after five minutes, both ways.**
- Input: A is directed, and has the nodes start and end, and 12 branches start→build→test→end, so 26 nodes in all. Every edge is labeled next. B is A with a node lint between the first branch's build and test, in place of their edge. Call `compare(A, B, Costs {}, 65_000_000)`.
- Right answer: exactly 4, in seconds. B has one more node and one more edge. Each of its nodes has at least two edges, so the added node brings two, and one has to be removed. If each branch has labels of its own, the package shows that in 26 steps.
- It did: 2 to 4, after 65 million steps and 300 s. B to A did the same, so unlike the first bug above, swapping the graphs is no way out. `select(A, [B], Costs {}, limit: 3, …)` still had B open after 45 million steps and 240 s.
- Each branch multiplies the work, by more each time:

| Branches | Steps until exact | Time |
|-|-|-|
| 8 | 42,485 | 0.1 s |
| 9 | 339,469 | 0.7 s |
| 10 | 3,054,748 | 9 s |
| 11 | 30,546,953 | 122 s |

- A floor plan does it too. Take an undirected hall with doors to 14 rooms, each with a door to its own bath, and then move the first bath's door to the second room. The distance is 2, and the bounds are 1 to 2 after 49 million steps and 240 s. Here the other way takes 22 steps.

**2. With a large price table, reading a selection's edits takes minutes, and each comparison that's kept takes 100 MB.**
- Input: 1,000 labels task0 to task999, and a nodes' `relabel_by_labels` that prices task*a* to task*b* at 1 + (*a* + *b*) % 3, for every pair. Graph *i*, for *i* from 0 to 1,999, is a directed chain of 8 nodes, labeled task*i* onward (modulo 1,000), with edges labeled next. The query is graph 0. Call `select(query, collection, costs, 100, 1000)`, and then `comparison(found.index).alignment()` for each of the 2,000 that are within.
- Right answer: those edits in about a second, since each pair uses at most 64 of the prices. Comparing each pair anew with just those gives the same edits in 0.08 s in all. README.md says that memory has a limit that depends on the graphs.
- It did: the selection was exact in 0.08 s, and reading its edits took 143 s. Keeping 50 of the comparisons took 5 GB, where the table itself takes 100 MB. `compare` and `turned_around` also take about 75 ms a call with this table, for the same 8 nodes.

### For the owner to decide
README.md or NOTES.md names each of these, but they could hurt a user.
- **With free changes, a renumbered copy gets needless edits.** With every edge price at 0, the chain 0→1→2→3 to the chain 3→2→1→0, all with one label, removes all three edges and adds three. With relabeling a node free, a ring of six with its N at node 0, to one with its N at node 3, relabels two nodes. Each is exactly 0 and needs no edit, and more budget changes nothing.
- **Prices that climb by threes can give poor edits at a small budget.** With add, remove and relabel at 81, 9 and 3 for nodes, and 243, 27 and 1 for edges, morphine to naproxen costs 778 after 1,000 steps, though the distance is 508. That was the worst of 120 pairs, and the next was 19% over.
