# graphdistance
A Stet package that measures how far apart two small labeled graphs are: the least that it costs to turn one into the other by adding, removing and relabeling nodes and edges. Finding that can take very long, so you give it a budget, and get a lower bound, an upper bound and edits that cost the upper bound. It also finds the graphs in a collection that are nearest to a query, or within a limit of it.

Add it with `stet add DIR me/graphdistance`, where DIR is this folder.

```stet
import me/graphdistance { Costs, Graph, Prices, compare, rank }

fn main() {
  ethanol = Graph(:undirected, ["C", "C", "O"], [(0, 1, "single"), (1, 2, "single")])
  ethanal = Graph(:undirected, ["C", "C", "O"], [(0, 1, "single"), (1, 2, "double")])
  methylamine = Graph(:undirected, ["C", "N"], [(0, 1, "single")])
  costs = Costs { nodes: Prices { add: 2, remove: 2, relabel: 3 } }

  comparison = compare(ethanol, methylamine, costs, budget: 1000)
  Console.print("{comparison.bounds()}")  // exactly 6
  for change in comparison.alignment().edits { Console.print("{change}") }

  ranking = rank(ethanol, [methylamine, ethanal], costs, count: 1, budget: 1000)
  Console.print(if ranking.is_exact() { "Nearest:" } else { "Best guess:" })
  for found in ranking.nearest() { Console.print("{found.index}: {found.bounds}") }  // 1: exactly 1
}
```

demo/main.stet is a longer example.

## Searching within a limit
To learn what's close enough, give a limit on the distance. That usually takes far fewer steps than finding the distance. A graph is **within** the limit once its upper bound is at most that, **beyond** it once its lower bound is above that, and **open** until then.

```stet
import me/graphdistance { Costs, Graph, compare, rank, select }

fn main() {
  ethanol = Graph(:undirected, ["C", "C", "O"], [(0, 1, "single"), (1, 2, "single")])
  ether = Graph(:undirected, ["C", "O", "C"], [(0, 1, "single"), (1, 2, "single")])
  ethanal = Graph(:undirected, ["C", "C", "O"], [(0, 1, "single"), (1, 2, "double")])
  methylamine = Graph(:undirected, ["C", "N"], [(0, 1, "single")])
  shelf: List<Graph> = [methylamine, ether, ethanal]

  var comparison = compare(ethanol, ether, Costs {}, budget: 0)
  _ = comparison.refine_toward(limit: 1, budget: 1000)
  Console.print(comparison.verdict(limit: 1).name)  // beyond

  var selection = select(ethanol, shelf, Costs {}, limit: 1, budget: 1000)
  for found in selection.within() { Console.print("Within 1: {found.index}") }  // 2
  for found in selection.open() { Console.print("Still open: {found.index}") }  // There are none.

  selection.set_limit(2)
  _ = selection.refine(1000)
  Console.print("Within 2: {selection.within().map(found => found.index)}")  // [1, 2]

  ranking = rank(ethanol, shelf, Costs {}, count: 3, budget: 1000, limit: 2)
  Console.print(if ranking.is_exact() { "Nearest within 2:" } else { "Best guess:" })
  Console.print("{ranking.nearest().map(found => found.index)}")  // [2, 1]
}
```

A limit is any `Int` from 0 up, at your own prices. Until an answer is exact, a graph that it doesn't list may still be close enough. A limit that's very near a hard pair's distance can take as long to settle as the distance does.

## Turning a comparison around
To get the edits that go the other way, turn a comparison around. That gives a new one, from the second graph to the first at the same prices, which starts from the work already done. It takes no budget and can't fail, and the original stays as it was.

```stet
import me/graphdistance { Costs, Graph, compare }

fn main() {
  before = Graph(:directed, ["order", "pay", "ship"], [(0, 1, "next"), (1, 2, "next")])
  after = Graph(:directed, ["pay", "order"], [(1, 0, "next")])
  forward = compare(before, after, Costs {}, budget: 100)

  var back = forward.turned_around()
  _ = back.refine(100)  // This spends nothing here, but some prices leave more to find.
  Console.print("{back.bounds()}")  // exactly 2
  for change in back.alignment().edits { Console.print("{change}") }
}
```

It matches the same nodes, unless it has a cheaper correspondence, and its bounds are never looser than a new comparison's with a budget of 0. A directed edge keeps its direction. What else it keeps depends on your prices for the labels in the two graphs:
- If they're the same both ways, it keeps both bounds.
- If only `add` and `remove` differ, with no prices by label, the way back may have another distance. But the bounds are no further apart, so an exact distance stays exact.
- If prices by label differ by direction, as when you forbid removing a bond but not adding it, the way back is another problem. The lower bound usually starts again from the first assignment's, so an exact distance may be open, and take about as long to settle as a new comparison would.

Turning around twice loses neither bound, at any prices. The round of search that was under way is dropped, and a late round may be most of the steps so far. So if you want both distances exact, refine first and then turn around.

## Calls
| Call | What it does |
|-|-|
| `Graph(direction, nodes, edges)` | Builds a `:directed` or `:undirected` graph, with nodes numbered from 0. `add_node` and `add_edge` extend it. Loops are allowed, and parallel edges aren't. |
| `Costs { nodes, edges }` | Each is a `Prices`, with `add`, `remove` and `relabel`, which are 1 by default. `add_by_label`, `remove_by_label` and `relabel_by_labels` override them for some labels. The last is keyed by `(from, to)`, so list both orders if you mean both. |
| `compare(first, second, costs, budget)` | Returns a `Comparison`. It fails if just one of the graphs is directed. |
| `comparison.bounds()` | `lower`, `upper` and `is_exact()`. |
| `comparison.costs` | All of your prices, as a `Frozen<Costs>`. Read it or pass it as a `Costs`, but write `comparison.costs.value` to compare it with one or to edit a copy. |
| `comparison.verdict(limit)` | `:within`, `:beyond` or `:open`, without spending budget. `bounds.verdict(limit)` says the same of any bounds. |
| `comparison.refine_toward(limit, budget)` | Carries on until the first step that settles the limit, and returns the steps that it spent. |
| `comparison.alignment()` | The best `correspondence` so far, the second graph's `added` nodes, and the `edits`. |
| `comparison.turned_around()` | A new `Comparison` from the second graph to the first, without spending budget. Its edits use the node numbers of the graph that's now first. |
| `alignment.cost(costs)`, `alignment.turns(first, second)` | What the edits cost, and whether they give the second graph with its nodes matched as the alignment says. |
| `rank(query, collection, costs, count, budget, limit)` | Returns a `Ranking` of the `count` graphs that are cheapest to turn the query into. `limit` is optional. With one, it lists only graphs that are within it, so there may be fewer or none. |
| `ranking.nearest()` | Each one's `index` and `bounds`, nearest first. |
| `ranking.is_exact()` | Whether those are proved to be the right graphs in the right order, with a tie going to the lower index. That can happen before their distances are exact. If it lists fewer than `count`, every other graph has to be beyond the limit. |
| `select(query, collection, costs, limit, budget)` | Returns a `Selection` of all the graphs that it costs at most `limit` to turn the query into. The open ones take turns with the budget. |
| `selection.within()`, `selection.open()` | Each one's `index` and `bounds`, in order of index. |
| `selection.is_exact()` | Whether none is open. The distances needn't be exact. |
| `selection.set_limit(limit)` | Raises or lowers `selection.limit`, without spending budget. The lists follow at once, and every graph keeps its bounds and its progress. |
| `bounds(index)`, `comparison(index)` | In a ranking or a selection, any graph's bounds, or a copy of its `Comparison`, for its edits, a closer distance or the way back. |
| `refine(budget)` | Carries on a comparison, a ranking or a selection, and returns the steps that it spent. |
| `apply(graph, edits)` | Returns the edited graph. With an alignment's edits, that's the second graph with its nodes in the first one's order, and the added ones last. |

Costs are whole numbers from 0 to 2^32 - 1, so scale fractions up. They needn't be the same in both directions. No node or edge is edited twice, so a chain of cheap relabelings doesn't undercut a dear one.

## Forbidding a change
Give it a very high price, such as 1,000,000. You needn't guess how high is too high: if the best edits avoid that change, you'll mostly get edits about as good as a modest price would give for the same budget. The annealing steers by modest prices in place of those that are far above the rest, but the bounds and the edits' cost are always at your own. A change that can't be avoided is made, and paid in full.

These limits remain:
- It's a search, so a pair may come out a few ordinary edits worse than with a modest price, or better.
- If the change applies to most of a graph's edges, as removing a single bond does, then just avoiding it is hard. A small budget may return edits that pay for it needlessly. If the upper bound reaches your price and the lower bound doesn't, that's still open, so `refine`.
- Prices of many different sizes share the budget, so the cheapest edits improve more slowly. Prices that climb by steps of three times or less, such as 1, 3, 9 and 27, all count as ordinary, and get no such help.

## Repeated parts
Parts are interchangeable if they can trade places without changing what any correspondence costs, as parallel branches or like rooms off one hall can. The search tries those in one order only, in both graphs, however they're numbered or nested. So putting a step into one of 12 like branches is settled in 50 steps, and one of 100 in 370. Parts that only look alike, because a label or an edge somewhere in them differs, are still told apart.

These kinds of repetition remain slow:
- **Many changes among like parts.** Each one multiplies the work. Putting a step into three of those 12 branches takes 2,000 steps, and into six takes 120,000.
- **Like parts against a graph that has none like them,** such as stages of parallel jobs against a long chain. Like any two graphs that are far apart, those may take millions of steps.
- **Parts that nearly match, in both graphs.** If each differs a little from the rest, but suits the other graph about as well, they're tried in every order. That includes parts that differ only in an edge's label, even if your prices treat those labels alike.
- **Repeats that can't trade places in pairs,** such as the nodes around a directed ring, which can only rotate. Each such ring multiplies the work by up to its size. Finding a trade is also a guess, which may miss one between parts that are very regular inside.

## Which graph goes first
You needn't guess. The search works from the graph with fewer nodes, or if they have as many, from the one with fewer edges. So at prices that are the same both ways, either order takes the same steps to the same bounds.

These limits remain:
- The rule isn't the best for every pair, and a pair that it suits badly is slow both ways. A workflow of 22 jobs in stages is settled in 60,000 steps against a chain of 22 with a few shortcuts, but against one of 23 it's still open after 2 million.
- If the graphs have as many nodes and as many edges, as two trees of one size do, it works from the first, or from a collection's query. One order may then take a hundred times the steps of the other. If such a pair is slow, try it swapped, and turn the answer around.

## The budget
The first assignment, which matches nodes by their neighborhoods, is made even with a budget of 0. After that, each step either bounds one partial correspondence, by branch and bound, or tries a batch of swaps, by annealing. The same input and budget give the same answer, however the budget between changes of limit, or before and after turning around, is split among calls. Graphs that are equal but had their edges added in another order count as other input, and may get other bounds until the distance is exact. For a time limit, call `refine` with small budgets until your time is up.

Memory has a limit that depends on the graphs, and not on the budget. A comparison's tables have two parts:
- One grows with the square of the number of nodes. It's about 100 MB for two chains of 2,000, and up to 500 bytes for each two nodes of dense graphs.
- The other takes 8 bytes, times the first graph's kinds of link, times the second's. In an undirected graph, each edge label is one kind. In a directed one, a kind is the labels that join two nodes in both directions. So with L edge labels and N nodes there are up to (L + 1)² kinds, but at most about N², and **this part can grow with the fourth power of either.** That takes many pairs of nodes with an edge each way: if there are none, there are at most 2L + 1 kinds. A directed graph of 100 nodes that are all joined both ways, by 100 labels, has 9,900 kinds, and takes 800 MB and some seconds to compare with itself.

A comparison may keep another set of tables for each price that's over three times the next lower one, and a copy or a turned comparison has its own. A ranking or a selection has one graph's tables at a time. It also keeps its place in each graph that it has refined, which adds about 7 KB for a molecule of 30 atoms.

Your price tables may be as large as you like. `compare`, `rank` and `select` each take them over, which copies them if you go on using yours, and a ranking or a selection makes one more copy. All the comparisons that come from that call share it, so taking, keeping, copying and turning them around cost nothing for prices that their graphs don't use. To compare many graphs at one large table, use a ranking or a selection, and not a `compare` for each.

However many graphs you ask for, a ranking takes about as long as their first assignments and its steps do.

Steps take longer on larger and denser graphs. These figures are from bench/main.stet, on one core, with random graphs and every change costing 1. Those for pairs are means of ten.

| Input | Steps | Time | Bounds |
|-|-|-|-|
| Two molecules of 15 atoms | 2,100 | 12 ms | exact |
| Two of 20 | 33,000 | 0.3 s | exact |
| Two of 50 | 1,000 | 60 ms | 18 to 43 |
| Two dense graphs of 25 nodes | 1,000 | 0.4 s | 76 to 204 |
| A molecule of 100 atoms, and a shuffled copy with 5 changes | 60 | 12 ms | exact |
| The nearest 10 of 100,000 molecules, ten of which are close | 600,000 | 7 s | exact ranking |
| All of those 100,000 that are within 6 | 17,000 | 4 s | exact selection |

## How sure it is
A **correspondence** says which node of the second graph each node of the first becomes, if any, and it costs what the edits that follow from it cost. In the proofs, the **distance** is the least that any correspondence costs. That no other list of edits is cheaper is only tested.

**Proved,** for graphs of any size and any costs:
- The distance is never below a lower bound, and some correspondence costs exactly the upper bound. That holds wherever you read the bounds, including `nearest()`.
- The edits from `alignment()` turn the first graph into the second, and cost exactly the upper bound.
- `apply` makes just the edits that it's given, or fails at the first that doesn't fit. `turns` is true just when the edits give the second graph, with its nodes matched as the alignment says.
- A distance is called exact just when its bounds meet, and within a limit or beyond it only when that's true.
- An exact ranking has the graphs that are truly nearest, in order (proved.stet). Any other has those with the least upper bounds.
- A ranking lists `count` graphs, or all that there are. With a limit, it lists only those that are already known to be within. If that's fewer than `count` and the ranking is exact, all the others are truly beyond.
- A selection lists just the graphs that are known to be within, and just those that are open, in order of index. It's exact just when none is open, and then it lists every graph that's truly within.
- `compare`, `rank`, `select` and `comparison(index)` answer for the graphs and costs that you passed. The first three fail just when the directions are mixed.
- No call loosens a bound, or takes more steps than its budget. It takes fewer only if its answer is exact, or for `refine_toward` if the limit is settled. Refining what's already exact or settled takes no step.
- A ranking never spends a step on a graph once it's beyond the limit, or the bounds show that `count` others are nearer. A selection spends steps only on open graphs.
- `set_limit` takes no step, and leaves every graph's bounds and search as they were.
- `turned_around` takes no step, and gives a comparison of the swapped graphs at the same prices, of which all of the above holds. It matches the same nodes unless it has a cheaper correspondence, and its bounds are no looser than those of `compare` with a budget of 0.
- Turning around loosens neither bound if every edit costs the same as the one that undoes it. With no prices by label, the bounds may move but get no further apart. Turning around twice in a row loosens neither, at any prices (proved.stet).

To rely on the bounds in a claim of your own, write `Pair { first, second, costs }.has_bounds(bounds)`.

**Where the proofs stop:**
- They cover the calls that return. They don't rule out a panic: indexes, overflow and that the bounds don't cross are checked at run time.
- They go by two definitions: what a correspondence costs (src/distances.stet), and what a list of edits does (src/replays.stet). The claims share the code that looks up a label's price and an edit's, which is only tested.
- They count steps, and not time or memory, and don't say how many steps it takes to tighten a bound. A small pair may take millions.

**Only tested:**
- That no list of edits is cheaper than the cheapest correspondence. The lower bound is compared with made-up lists, on graphs of up to 40 nodes, with one price for each kind of edit. With prices by label, a list that edits one part twice can be cheaper.
- That those definitions agree with a separate model, which tries every correspondence of graphs of five or six nodes, and replays and prices the edits. On molecules of 20 to 40 atoms, it prices correspondences that are known beforehand.
- That the calls don't panic, that enough budget makes any answer exact, that the graphs in doubt take turns even as a limit changes, and that splitting a budget changes nothing.
- That `refine_toward` stops at the very first step that settles its limit.
- That prices for labels that neither graph has don't matter to turning around, and that steps between two turns lose nothing.
- That a search that's turned around halfway, at prices that are the same both ways, finishes in fewer steps than a new one. That's in total over drawn molecules, and not for every pair.
- That interchangeable parts don't multiply the work. On drawn graphs with 10 to 16 of them, two changes have to be settled in 5,000 steps. That skipping their other orders keeps the bounds true is proved.
- That the order of two graphs that differ in size doesn't change the steps or the bounds, at prices that are the same both ways.
- That ranking all of 100,000 molecules takes at most three times as long as comparing each pair, and that no call on a comparison copies a table of prices.
- That a comparison fits in the memory that's given above.
- That a high price gives about as good edits as a modest one. On drawn molecules of 20 to 35 atoms, with one or two changes forbidden, at least 7 pairs in 8 have to come within four ordinary edits of it.
- That the lower bound keeps rising when prices differ widely. How far each round of the search looks ahead is a guess, and a rare pair still spends thousands of steps on one round.
