# Notes

## Rules that must always hold
1. The edits that I'm given turn my first graph into my second, and cost exactly the upper bound, at my own prices, however high those are.
2. A distance counts only edits that change no node or edge twice, so a chain of cheap edits never undercuts a dear one. No such edits cost less than the lower bound, however alike the parts of my graphs are.
3. Spending more budget never loosens a bound, and no call spends more than I gave it.
4. An answer says only what the bounds prove, and budget goes only to what they leave in doubt. So a graph is called within a limit or beyond it only when that's true, an exact answer leaves out no graph that belongs in it, and no step goes to a graph that can't be among a ranking's nearest, or that a selection has settled.
5. The same input and budget give the same answer, however the budget between changes of limit, or before and after turning a comparison around, is split among calls.
6. Changing a selection's limit spends no budget and loses no progress. Turning a comparison around spends none either, and makes a new comparison, of which all these rules hold at the same prices.
7. Two nodes have at most one edge, or one each way in a directed graph. A parallel edge is refused.
8. A comparison has all of my prices. Once I've handed them over, those that its graphs don't use add nothing to what it costs to take it from a collection, keep it or turn it around.

## Other rules
- Labels are compared byte for byte, and may be empty. Keeping a label is free, whatever the price table says.
- Removing a part and adding another in its place isn't editing it twice. So an edge whose ends both stay is removed and added again if that's cheaper than relabeling it.
- All through a list of edits, the first graph's nodes keep their numbers, and each added node takes the next one. A node's edges are removed before it is.
- The edits are the cheapest that were found, and not the fewest. If some changes are free, there may be needless ones.
- `apply` makes any edits that fit, even if they change a part twice. `turns` rejects edits that add a node and remove it again, since an alignment has no way to name that node.
- Until a ranking is exact, it's in order of upper bound.
- The graphs of a collection that are in doubt take turns, least lower bound first. A change of limit ends the turn that's under way, and the open graph that has waited longest goes next, so none starves. Setting the limit that a selection already has isn't a change.
- The same number of steps on a pair gives the same bounds and edits, with any limit or none.
- One graph of the other direction makes a whole ranking or selection fail, whatever the count or the limit.
