// A very high price is how a caller forbids a change.

import ../graphdistance { Comparison, Cost, Costs, Graph, Prices, compare, rank }
import ./drugs
import ./model

fn keeping_double_bonds(price: Cost) -> Costs {
  Costs { edges: Prices { remove_by_label: Map.of_pairs([("double", price)]) } }
}

// What the model says that the edits cost at these prices. They have to give the second graph.
fn cost_of_edits(comparison: Comparison, costs: Costs) -> Int {
  found = comparison.alignment()
  partners = found.correspondence + found.added.map(node => some(node))
  model.replay(comparison.first, comparison.second, costs, found.edits, partners)
}

test "however much it costs to remove a double bond, a small budget finds good edits" {
  costs = keeping_double_bonds(each(1000, 1_000_000, 4_294_967_295))
  comparison = compare(drugs.sildenafil(), drugs.imatinib(), costs, 2000)
  expect comparison.bounds().upper <= 38
  expect cost_of_edits(comparison, costs) == comparison.bounds().upper
}

test "the lower bound goes on rising while double bonds are kept" {
  set_time_limit(120s)
  costs = keeping_double_bonds(1_000_000)
  var comparison = compare(drugs.sildenafil(), drugs.imatinib(), costs, 2000)
  _ = comparison.refine(18_000)

  known: List<Size?> = [
    6, 5, 4, 3, 2, 1, 0, 28, 27, 26, 25, 30, 29, 31, 8, 9, 10, 11, 20, 21, 24, 23, 22, 35, 36, 34,
    16, 15, 14, 13, 12, 19, 18,
  ]
  expect model.cost_of(comparison.first, comparison.second, costs, known) == 34
  expect 26 <= comparison.bounds().lower <= 34
}

test "a small budget finds good edits when double bonds may be neither added nor removed" {
  var costs = keeping_double_bonds(1_000_000)
  costs.edges.add_by_label["double"] = 1_000_000
  comparison = compare(drugs.ciprofloxacin(), drugs.gefitinib(), costs, 2000)
  expect comparison.bounds().upper <= 33
  expect cost_of_edits(comparison, costs) == comparison.bounds().upper
}

test "a high price doesn't mislead a ranking" {
  collection: List<Graph> = [drugs.imatinib(), drugs.gefitinib()]
  ranking = rank(drugs.ciprofloxacin(), collection, keeping_double_bonds(1_000_000), 1, 4000)
  expect ranking.nearest().map(found => found.index) == [1]
  expect ranking.is_exact()
}

test "a high price that can't be avoided is paid in full" {
  carbonyl = Graph(:undirected, ["C", "O"], [(0, 1, "double")])
  comparison = compare(carbonyl, Graph(:undirected, ["C"]), keeping_double_bonds(1_000_000), 100)
  expect comparison.bounds().is_exact() and comparison.bounds().upper == 1_000_001
}
