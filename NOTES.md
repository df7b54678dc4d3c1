# Notes

## Open questions
- **May one node or edge be edited twice?** The spec doesn't say. Here it may not, which is the usual definition of graph edit distance. So if relabeling C as N costs 10, while C as O and O as N cost 1 each, turning a C into an N still costs 10. And if removing an O costs 100 while every other edit costs 1, removing one is "exactly 100", though `apply` accepts relabeling it and then removing it, for 2. The alternative is to price each change by its cheapest chain, and return the chain's edits, but then a high price would no longer forbid a change. Removing a part and adding another in its place is always allowed. If no chain of edits to one part is cheaper than the direct edit, as with one price for each kind of edit, both readings give the same distance.
- **Are parallel edges needed?** Here two nodes have at most one edge, or one each way in a directed graph, and a second is refused. A double bond or a second door goes in the edge's label.

## Rules that must always hold
1. The edits that I'm given turn my first graph into my second.
2. Those edits cost exactly the upper bound, at my prices.
3. No way of editing the first graph into the second costs less than the lower bound, unless it edits one node or edge twice (see the first question).
4. Spending more budget never loosens a bound, and no call spends more than I gave it.
5. A distance or a ranking is called exact only when the bounds prove it.
6. In a collection, budget is spent only on graphs that might still be among the nearest.

## Other rules
- Labels are compared byte for byte, and may be empty. Keeping a label is free, whatever the price table says.
- An edge whose ends both stay is removed and added again if that's cheaper than relabeling it.
- All through a list of edits, the first graph's nodes keep their numbers, and each added node takes the next one. A node's edges are removed before it is.
- The edits are the cheapest that were found, and not the fewest. If some changes are free, there may be needless ones.
- `turns` rejects edits that add a node and remove it again, since an alignment has no way to name that node.
- Until a ranking is exact, it's in order of upper bound. If the collection has fewer graphs than were asked for, it lists them all.
- Every graph in a collection gets its first assignment outside the budget. Those in doubt then take turns, least lower bound first, and none is refined once the ranking is exact.
- One graph of the other direction makes a whole ranking fail.
