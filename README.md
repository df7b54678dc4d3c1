# graphdistance
This Stet package tells you how alike two small graphs are, such as two molecules, floor plans or workflows. Their **distance** is the least that it costs to turn one into the other by adding, removing and relabeling nodes and edges, at prices that you choose. It can also find the graphs in a collection that are nearest to yours.

Finding a distance can take very long, so you give the search a budget. You get a lower bound and an upper bound on the distance, and a list of edits that costs exactly the upper bound. If the bounds meet, the distance is **exact**.

## Comparing two graphs
To try it, run these commands, where DIR is this folder.

```sh
stet new molecules tool empty
cd molecules
stet add DIR me/graphdistance
```

Then put this program in src/main.stet, and run it with `stet run src/main.stet`.

```stet
import me/graphdistance { Costs, Graph, Prices, compare }

fn main() {
  // A graph has a label for each node, and each edge is (from, to, label).
  ethanol = Graph(:undirected, ["C", "C", "O"], [(0, 1, "single"), (1, 2, "single")])
  methylamine = Graph(:undirected, ["C", "N"], [(0, 1, "single")])

  // A price that isn't given is 1, so each change to an edge costs that.
  costs = Costs { nodes: Prices { add: 2, remove: 2, relabel: 3 } }

  comparison = compare(ethanol, methylamine, costs, budget: 1000)
  Console.print("{comparison.bounds()}")
  for change in comparison.alignment().edits { Console.print("{change}") }
}
```

It prints the distance and the edits. A distance that isn't exact yet would be shown as a range, such as "4 to 6".

```text
exactly 6
remove edge 1-2 (single)
relabel node 1 (C to N)
remove node 2 (O)
```

Prices are whole numbers from 0 to 2^32 - 1, so scale fractions up. They can depend on the labels, and they needn't be the same in both directions. No node or edge is edited twice, so a chain of cheap relabelings doesn't undercut a dear one. To forbid a change, give it a very high price.

## The budget
A budget is a number of steps. Every comparison begins with a **first assignment**, which matches nodes by their neighborhoods and is made even with a budget of 0. After that, each step either works on the lower bound, by branch and bound, or looks for cheaper edits, by annealing. Two molecules of 15 atoms take about 2,000 steps to become exact, and two of 20 take about 33,000.

If an answer isn't exact, call `refine` to give it more budget. It carries on where it stopped, and the bounds only get tighter. For a time limit, call it with small budgets until your time is up.

The same input and budget give the same answer, however you split the budget among calls, so long as you change a limit or turn a comparison around at the same step. Graphs that are equal but had their edges added in another order count as other input, and may get other bounds until the distance is exact.

## Searching a collection
`rank` finds the graphs that are nearest to a query, and `select` finds all those that are within a limit of it. Every graph gets its first assignment, and then only those that are still in doubt share the budget.

A graph is **within** a limit once its upper bound is at most that, **beyond** it once its lower bound is above that, and **open** until then. That usually takes far fewer steps than finding the distance.

```stet
import me/graphdistance { Costs, Graph, compare, rank, select }

fn main() {
  ethanol = Graph(:undirected, ["C", "C", "O"], [(0, 1, "single"), (1, 2, "single")])
  ether = Graph(:undirected, ["C", "O", "C"], [(0, 1, "single"), (1, 2, "single")])
  ethanal = Graph(:undirected, ["C", "C", "O"], [(0, 1, "single"), (1, 2, "double")])
  methylamine = Graph(:undirected, ["C", "N"], [(0, 1, "single")])
  shelf: List<Graph> = [methylamine, ether, ethanal]

  ranking = rank(ethanol, shelf, Costs {}, count: 1, budget: 1000)
  Console.print(if ranking.is_exact() { "Nearest:" } else { "Best guess:" })
  for found in ranking.nearest() { Console.print("{found.index}: {found.bounds}") }

  var selection = select(ethanol, shelf, Costs {}, limit: 1, budget: 1000)
  for found in selection.within() { Console.print("Within 1: {found.index}") }
  for found in selection.open() { Console.print("Still open: {found.index}") }

  selection.set_limit(2)
  _ = selection.refine(1000)
  Console.print("Within 2: {selection.within().map(found => found.index)}")

  // A ranking can have a limit too, and so can one pair.
  close = rank(ethanol, shelf, Costs {}, count: 3, budget: 1000, limit: 2)
  Console.print(if close.is_exact() { "Nearest within 2:" } else { "Best guess:" })
  Console.print("{close.nearest().map(found => found.index)}")

  var comparison = compare(ethanol, ether, Costs {}, budget: 0)
  _ = comparison.refine_toward(limit: 1, budget: 1000)
  Console.print("Ether is {comparison.verdict(limit: 1).name} 1")
}
```

```text
Nearest:
2: exactly 1
Within 1: 2
Within 2: [1, 2]
Nearest within 2:
[2, 1]
Ether is beyond 1
```

A limit is any `Int` from 0 up, at your own prices. Until an answer is exact, a graph that it doesn't list may still be close enough. demo/main.stet is a longer example.

## Turning a comparison around
To get the edits that go the other way, turn a comparison around. That gives a new one, from the second graph to the first at the same prices, which starts from the work already done. It takes no budget and can't fail, and the original stays as it was.

```stet
import me/graphdistance { Costs, Graph, compare }

fn main() {
  before = Graph(:directed, ["order", "pay", "ship"], [(0, 1, "next"), (1, 2, "next")])
  after = Graph(:directed, ["pay", "order"], [(1, 0, "next")])
  forward = compare(before, after, Costs {}, budget: 100)

  var back = forward.turned_around()
  _ = back.refine(100)  // This spends nothing here, but some prices leave more to find.
  Console.print("{back.bounds()}")
  for change in back.alignment().edits { Console.print("{change}") }
}
```

```text
exactly 2
add node 2 (ship)
add edge 0-2 (next)
```

## Calls
A **correspondence** says which node of the second graph each node of the first becomes, if any. It costs what the edits that follow from it cost.

| Call | What it does |
|-|-|
| `Graph(direction, nodes, edges)` | Builds a `:directed` or `:undirected` graph, with nodes numbered from 0. `add_node` and `add_edge` extend it. Loops are allowed, and parallel edges aren't, so a double bond or a second door goes in the edge's label. |
| `Costs { nodes, edges }` | Each is a `Prices`, with `add`, `remove` and `relabel`, which are 1 by default. `add_by_label`, `remove_by_label` and `relabel_by_labels` override them for some labels. The last is keyed by `(from, to)`, so list both orders if you mean both. |
| `compare(first, second, costs, budget)` | Returns a `Comparison`. It fails if just one of the graphs is directed. |
| `comparison.bounds()` | `lower`, `upper` and `is_exact()`. |
| `comparison.costs` | All of your prices, as a `Frozen<Costs>`. Read it or pass it as a `Costs`, but write `comparison.costs.value` to compare it with one or to edit a copy. |
| `comparison.verdict(limit)` | `:within`, `:beyond` or `:open`, without spending budget. `bounds.verdict(limit)` says the same of any bounds. |
| `comparison.refine_toward(limit, budget)` | Carries on until the first step that settles the limit, and returns the steps that it spent. |
| `comparison.alignment()` | The best `correspondence` so far, the second graph's `added` nodes, and the `edits`. |
| `comparison.turned_around()` | A new `Comparison` from the second graph to the first, without spending budget. Its edits use the node numbers of the graph that's now first. |
| `alignment.cost(costs)`, `alignment.turns(first, second)` | What the edits cost, and whether they give the second graph with its nodes matched as the alignment says. |
| `rank(query, collection, costs, count, budget, limit)` | Returns a `Ranking` of the `count` graphs that are cheapest to turn the query into, or of them all if there are fewer. `limit` is optional. With one, it lists only graphs that are within it, so there may be fewer or none. |
| `ranking.nearest()` | Each one's `index` and `bounds`, nearest first. |
| `ranking.is_exact()` | Whether those are proved to be the right graphs in the right order, with a tie going to the lower index. That can happen before their distances are exact. If it lists fewer than `count`, every other graph has to be beyond the limit. |
| `select(query, collection, costs, limit, budget)` | Returns a `Selection` of all the graphs that it costs at most `limit` to turn the query into. The open ones take turns with the budget. |
| `selection.within()`, `selection.open()` | Each one's `index` and `bounds`, in order of index. |
| `selection.is_exact()` | Whether none is open. The distances needn't be exact. |
| `selection.set_limit(limit)` | Raises or lowers `selection.limit`, without spending budget. The lists follow at once, and every graph keeps its bounds and its progress. |
| `bounds(index)`, `comparison(index)` | In a ranking or a selection, any graph's bounds, or a copy of its `Comparison`, for its edits, a closer distance or the way back. |
| `refine(budget)` | Carries on a comparison, a ranking or a selection, and returns the steps that it spent. |
| `apply(graph, edits)` | Returns the edited graph. With an alignment's edits, that's the second graph with its nodes in the first one's order, and the added ones last. |

## What is proved, and what is only tested
These promises are proved, for graphs of any size and any prices:
1. **The edits are right.** They turn the first graph into the second, and cost exactly the upper bound.
2. **The bounds are true.** No correspondence costs less than the lower bound. That no other list of edits is cheaper is only tested.
3. **An answer says only what the bounds prove.** A distance is exact just when its bounds meet, and a graph is called within a limit or beyond it only when it is. An exact ranking has the nearest graphs in the right order, and an exact selection leaves none out.
4. **The budget is kept.** No call takes more steps than you gave it, or loosens a bound.

It's only tested that a call doesn't panic, and that enough budget makes any answer exact. Nothing about speed or memory is proved, and a small pair may take millions of steps.

### What else is proved
- `compare`, `rank`, `select` and `comparison(index)` answer for the graphs and prices that you passed. The first three fail just when the directions are mixed.
- A call spends less than its budget only if its answer is exact, or for `refine_toward` if the limit is settled. It spends nothing on an answer that's settled already.
- A ranking lists the `count` graphs with the least upper bounds, leaving out any that aren't known to be within its limit. If it's exact and lists fewer, all the others are beyond the limit. It spends no step on a graph that's known to be beyond the limit, or behind `count` others.
- A selection lists just the graphs that are known to be within, and just those that are open, in order of index. It spends steps only on open graphs, and `set_limit` takes none and loses no work.
- `turned_around` takes no step, and gives a comparison of which all these promises hold. It matches the same nodes unless it has a cheaper correspondence, and its bounds are no looser than a new comparison's with a budget of 0.
- Turning around loosens neither bound if every edit costs the same as the one that undoes it, and with no prices by label the bounds get no further apart. Turning around twice in a row loosens neither, at any prices.
- `apply` makes just the edits that it's given, or fails at the first that doesn't fit. `turns` is true just when the edits give the second graph, with its nodes matched as the alignment says.

The laws are in proved.stet. To rely on the bounds in a claim of your own, write `Pair { first, second, costs }.has_bounds(bounds)`.

The proofs cover the calls that return. Indexes, overflow and that the bounds don't cross are checked at run time. The proofs take the distance to be the least that any correspondence costs, and go by two definitions: what a correspondence costs (src/distances.stet), and what a list of edits does (src/replays.stet). They share the code that looks up a label's price and an edit's, which is only tested.

### What else is only tested
- **The definitions.** They agree with a separate model, which tries every correspondence of graphs of five or six nodes, and prices known ones on molecules of 20 to 40 atoms. Made-up lists of edits never cost less than the lower bound, on graphs of up to 40 nodes with one price for each kind of edit. With prices by label, a list that edits one part twice can be cheaper.
- **How the budget is shared.** Splitting it changes nothing, the graphs in doubt take turns even as a limit changes, and `refine_toward` stops at the very first step that settles its limit.
- **Turning around.** Prices for labels that neither graph has don't matter to it, and steps between two turns lose nothing. At prices that are the same both ways, searches that are turned around halfway finish in fewer steps than new ones, in total over drawn molecules.
- **How well the search does.** Two changes among 10 to 16 like parts are settled in 5,000 steps. With a change forbidden, 7 drawn pairs of molecules in 8 come within four ordinary edits of what a modest price gives. The order of two graphs that differ in size doesn't matter at prices that are the same both ways. The lower bound keeps rising when prices differ widely.
- **Time and memory.** Ranking all of 100,000 molecules takes at most three times as long as comparing each pair. A comparison fits in the memory that's given below, and no call on it copies a table of prices.

## Limits
### Speed
However many graphs you ask for, a ranking takes about as long as their first assignments and its steps do.

Steps take longer on larger and denser graphs. These figures are from bench/main.stet, on one core, with random graphs and every change costing 1. Those for pairs are means of ten.

| Input | Steps | Time | Bounds |
|-|-|-|-|
| Two molecules of 15 atoms | 2,100 | 12 ms | exact |
| Two of 20 | 33,000 | 0.3 s | exact |
| Two of 50 | 1,000 | 60 ms | 18 to 43 |
| Two dense graphs of 25 nodes | 1,000 | 0.4 s | 76 to 204 |
| A molecule of 100 atoms, and a shuffled copy with 5 changes | 60 | 12 ms | exact |
| The nearest 10 of 100,000 molecules, ten of which are close | 600,000 | 7 s | exact ranking |
| All of those 100,000 that are within 6 | 17,000 | 4 s | exact selection |

A limit that's very near a hard pair's distance can take as long to settle as the distance does. When prices differ widely, a rare pair spends thousands of steps on one round of the search, while its lower bound stands still.

### Memory
Memory has a limit that depends on the graphs, and not on the budget. A comparison's tables have two parts:
- One grows with the square of the number of nodes. It's about 100 MB for two chains of 2,000, and up to 500 bytes for each two nodes of dense graphs.
- The other takes 8 bytes, times the first graph's kinds of link, times the second's. In an undirected graph, each edge label is one kind. In a directed one, a kind is the labels that join two nodes in both directions. So with L edge labels and N nodes there are up to (L + 1)² kinds, but at most about N², and **this part can grow with the fourth power of either.** That takes many pairs of nodes with an edge each way: if there are none, there are at most 2L + 1 kinds. A directed graph of 100 nodes that are all joined both ways, by 100 labels, has 9,900 kinds, and takes 800 MB and some seconds to compare with itself.

A comparison may keep another set of tables for each price that's over three times the next lower one, and a copy or a turned comparison has its own. A ranking or a selection has one graph's tables at a time. It also keeps its place in each graph that it has refined, which adds about 7 KB for a molecule of 30 atoms.

Your price tables may be as large as you like. `compare`, `rank` and `select` each take them over, which copies them if you go on using yours, and a ranking or a selection makes one more copy. All the comparisons that come from that call share it, so taking, keeping, copying and turning them around cost nothing for prices that their graphs don't use. To compare many graphs at one large table, use a ranking or a selection, and not a `compare` for each.

### Forbidding a change
To forbid a change, give it a very high price, such as 1,000,000. You needn't guess how high is too high: if the best edits avoid that change, you'll mostly get edits about as good as a modest price would give for the same budget. The annealing steers by modest prices in place of those that are far above the rest, but the bounds and the edits' cost are always at your own. A change that can't be avoided is made, and paid in full.

These limits remain:
- It's a search, so a pair may come out a few ordinary edits worse than with a modest price, or better.
- If the change applies to most of a graph's edges, as removing a single bond does, then just avoiding it is hard. A small budget may return edits that pay for it needlessly. If the upper bound reaches your price and the lower bound doesn't, that's still open, so `refine`.
- Prices of many different sizes share the budget, so the cheapest edits improve more slowly. Prices that climb by steps of three times or less, such as 1, 3, 9 and 27, all count as ordinary, and get no such help.

### Repeated parts
Parts are alike if they can swap places without changing what any correspondence costs, as parallel branches or like rooms off one hall can. The search tries those in one order only, in both graphs, however they're numbered or nested. So putting a step into one of 12 like branches is settled in 50 steps, and one of 100 in 370. Parts that only look alike, because a label or an edge somewhere in them differs, are still told apart.

These kinds of repetition remain slow:
- **Many changes among like parts.** Each one multiplies the work. Putting a step into three of those 12 branches takes 2,000 steps, and into six takes 120,000.
- **Like parts against a graph that has none like them,** such as stages of parallel jobs against a long chain. Like any two graphs that are far apart, those may take millions of steps.
- **Parts that nearly match, in both graphs.** If each differs a little from the rest, but suits the other graph about as well, they're tried in every order. That includes parts that differ only in an edge's label, even if your prices treat those labels alike.
- **Repeats that can't swap places in pairs,** such as the nodes around a directed ring, which can only rotate. Each such ring multiplies the work by up to its size. Finding a swap is also a guess, which may miss one between parts that are very regular inside.

### Which graph goes first
You needn't guess. The search works from the graph with fewer nodes, or if they have as many, from the one with fewer edges. So at prices that are the same both ways, either order takes the same steps to the same bounds.

These limits remain:
- The rule isn't the best for every pair, and a pair that it suits badly is slow both ways. A workflow of 22 jobs in stages is settled in 60,000 steps against a chain of 22 with a few shortcuts, but against one of 23 it's still open after 2 million.
- If the graphs have as many nodes and as many edges, as two trees of one size do, it works from the first, or from a collection's query. One order may then take a hundred times the steps of the other. If such a pair is slow, try it swapped, and turn the answer around.

### The way back
A comparison that's been turned around matches the same nodes, unless it has a cheaper correspondence, and its bounds are never looser than a new comparison's with a budget of 0. A directed edge keeps its direction. What else it keeps depends on your prices for the labels in the two graphs:
- If they're the same both ways, it keeps both bounds.
- If only `add` and `remove` differ, with no prices by label, the way back may have another distance. But the bounds are no further apart, so an exact distance stays exact.
- If prices by label differ by direction, as when you forbid removing a bond but not adding it, the way back is another problem. The lower bound usually starts again from the first assignment's, so an exact distance may be open, and take about as long to settle as a new comparison would.

Turning around twice loses neither bound, at any prices. The round of search that was under way is dropped, and a late round may be most of the steps so far. So if you want both distances exact, refine first and then turn around.
