// Price tables that are far larger than the graphs that they're used on.

import tasks { Limits }
import ../graphdistance { Bounds, Costs, Graph, Prices, select }

// Eight tasks in a row, from this one on.
fn chain(start: Size) -> Graph {
  var made = Graph(:directed)
  for at in 0..8 {
    _ = made.add_node("task{(start + at) % 1000}")
    if at > 0 { made.add_edge(at - 1, at, "next") }
  }

  made
}

// A price for relabeling each of so many tasks to each other.
fn relabeling_table(labels: Size) -> Prices {
  var prices = Prices {}
  for a in 0..labels {
    for b in 0..labels {
      prices.relabel_by_labels[("task{a}", "task{b}")] = u32(1 + (a + b) % 3)
    }
  }

  prices
}

test "with a million prices, 2,000 comparisons are read, turned around and kept in 200 MB" {
  set_time_limit(120s)
  costs = Costs { nodes: relabeling_table(1000) }
  selection = select(chain(0), List.filled_by(2000, start => chain(start)), costs, 100, 1000)
  expect selection.within().size == 2000

  kept = tasks.isolated(limits: Limits { memory: 200_000_000 }, () => {
    all = selection.within().map(found => selection.comparison(found.index))
    expect all.all(there => there.alignment().cost(costs) == there.bounds().upper)
    (all + all.map(there => there.turned_around())).size
  })

  expect kept == 4000

  var comparison = selection.comparison(1)
  _ = comparison.refine(1000)
  expect comparison.bounds() == Bounds { lower: 4, upper: 4 }
  expect comparison.costs.nodes.to_relabel("task500", "task501") == 3
}
