// Price tables that are far larger than the graphs that they're used on.

import random
import tasks { Limits }
import ../graphdistance { Bounds, Comparison, Costs, Graph, Prices, compare, rank, select }
import ./checks { exactly }
import ./drugs
import ./samples

// Eight tasks in a row, from this one on.
fn tasks_from(start: Size) -> Graph {
  labels = List.filled_by(8, at => "task{(start + at) % 1000}")
  samples.chain(:directed, labels.map(label => label[..]), "next")
}

// A price for relabeling each of so many tasks to each other.
fn relabeling_table(labels: Size) -> Prices {
  var prices = Prices {}
  for a in 0..labels {
    for b in 0..labels {
      prices.relabel_by_labels[("task{a}", "task{b}")] = u32(1 + (a + b) % 3)
    }
  }

  prices
}

test "with a million prices, 2,000 comparisons are read, turned around and kept in 200 MB" {
  set_time_limit(120s)
  costs = Costs { nodes: relabeling_table(1000) }
  collection = List.filled_by(2000, start => tasks_from(start))
  selection = select(tasks_from(0), collection, costs, 100, 1000)
  expect selection.within().size == 2000

  kept = tasks.isolated(limits: Limits { memory: 200_000_000 }, () => {
    all = selection.within().map(found => selection.comparison(found.index))
    expect all.all(there => there.alignment().cost(costs) == there.bounds().upper)
    (all + all.map(there => there.turned_around())).size
  })

  expect kept == 4000

  var comparison = selection.comparison(1)
  _ = comparison.refine(1000)
  expect comparison.bounds() == exactly(4)
  expect comparison.costs.nodes.to_relabel("task500", "task501") == 3
}

// Adds to each table about 2 MB of prices, for labels that no sample has.
fn padded(take prices: Prices) -> Prices {
  for at in 0..30_000 {
    prices.add_by_label["unused {at}"] = 7
    prices.remove_by_label["unused {at}"] = 7
    prices.relabel_by_labels[("a", "unused {at}")] = 7
  }

  prices
}

// Does all that a caller can with a comparison, and returns the bounds that it ends with.
fn put_to_use(comparison: Comparison) -> Bounds {
  var other = copy comparison
  _ = other.refine(20)
  other = other.turned_around()
  _ = other.refine_toward(other.bounds().lower, 20)
  expect other.alignment().cost(other.costs) == other.bounds().upper
  other.turned_around().bounds()
}

test "once prices are handed over, no call needs room for a copy of one of their tables" {
  set_time_limit(120s)
  var rng = random.new(each(0..6))
  samples.Pair { first, second, costs: few } = samples.pair(edit rng, 6)
  many = Costs { nodes: padded(few.nodes), edges: padded(few.edges) }
  comparison = compare(first, second, many, 0)
  ranking = rank(first, [second], many, 1, 0)
  selection = select(first, [second], many, 0, 0)

  expected = put_to_use(compare(first, second, few, 0))
  tasks.isolated(limits: Limits { memory: 500_000 }, () => {
    expect put_to_use(comparison) == expected
    expect put_to_use(ranking.comparison(0)) == expected
    expect put_to_use(selection.comparison(0)) == expected
  })

  // It still has them all, and a collection's are read as ever.
  expect selection.comparison(0).turned_around().costs.edges == many.edges
  expect ranking.costs == many and selection.costs == many
}

test "editing a copy of a comparison's prices changes nothing else" {
  methylamine = drugs.small_collection()[0]
  selection = select(drugs.ethanol(), [methylamine], Costs {}, limit: 5, budget: 100)
  comparison = selection.comparison(0)
  expect comparison.bounds() == exactly(3)

  var dearer = copy comparison.costs.value
  dearer.nodes.relabel = 10
  expect compare(drugs.ethanol(), methylamine, dearer, 100).bounds() == exactly(6)
  expect comparison.turned_around().bounds() == exactly(3)
  expect selection.costs.nodes.relabel == 1 and selection.comparison(0).costs.nodes.relabel == 1
}
