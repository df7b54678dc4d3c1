# Notes

## Rules that must always hold
1. The edits that I'm given turn my first graph into my second.
2. Those edits cost exactly the upper bound, at my own prices, however high those are.
3. No way of editing the first graph into the second costs less than the lower bound, however alike the parts of my graphs are, unless it edits one node or edge twice (see rule 8).
4. Spending more budget never loosens a bound, and no call spends more than I gave it.
5. A distance, a ranking or a selection is called exact only when the bounds prove it, and an exact answer leaves out no graph that belongs in it.
6. In a ranking, budget is spent only on graphs that might still be among the nearest, and in a selection only on those that are open. No step is spent on a graph that's beyond the limit.
7. The same input and budget give the same answer, however the budget between changes of limit, or before and after turning a comparison around, is split among calls.
8. No node or edge is edited twice in the edits that a distance counts, so a chain of cheap edits never undercuts a dear one. Removing a part and adding another in its place is allowed, and `apply` makes any edits that fit.
9. Parallel edges are refused: two nodes have at most one edge, or one each way in a directed graph. A double bond or a second door goes in the edge's label.
10. A graph is called within a limit or beyond it only when that's true of its distance from the query.
11. Changing a selection's limit spends no budget, and every graph keeps its bounds and its progress.
12. Turning a comparison around spends no step, and leaves the original as it was. Rules 1 to 3 hold of the new one at the same prices, even where the way back costs more or less.
13. A comparison has all of my prices. Once I've handed them over, those that its graphs don't use add nothing to what it costs to take it from a collection, keep it or turn it around.

## Other rules
- Labels are compared byte for byte, and may be empty. Keeping a label is free, whatever the price table says.
- An edge whose ends both stay is removed and added again if that's cheaper than relabeling it.
- All through a list of edits, the first graph's nodes keep their numbers, and each added node takes the next one. A node's edges are removed before it is.
- The edits are the cheapest that were found, and not the fewest. If some changes are free, there may be needless ones.
- `turns` rejects edits that add a node and remove it again, since an alignment has no way to name that node.
- Until a ranking is exact, it's in order of upper bound. If the collection has fewer graphs than were asked for, it lists them all, or with a limit all that are within.
- Every graph in a collection gets its first assignment outside the budget. Those in doubt then take turns, least lower bound first, and none is refined once the answer is exact.
- A change of limit ends the turn that's under way, and the open graph that has waited longest goes next. So no graph starves, however often the limit changes. Setting the limit that a selection already has changes nothing.
- A limit decides when a pair's search stops, and not which steps it takes. The same number of steps on a pair gives the same bounds and edits, with any limit or none.
- One graph of the other direction makes a whole ranking or selection fail, whatever the limit.
- In turning a comparison around, a tie in cost goes to the same nodes.
- Matching two nodes or two edges saves what it costs to remove one and add the other, less the relabeling. A lower bound is carried to the way back if no label of one graph saves more there with any label of the other. It then moves by the difference in what it costs to remove all of one graph and add all of the other.
