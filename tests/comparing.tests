import random
import ../graphdistance { Bounds, Comparison, Costs, Graph, MixedDirections, Prices, compare }
import ./model
import ./samples

// Expects the edits to give the second graph, at the cost of the upper bound.
fn expect_sound_edits(comparison: Comparison) {
  found = comparison.alignment()
  partners = found.correspondence + found.added.map(node => some(node))
  cost = model.replay(comparison.first, comparison.second, comparison.costs, found.edits, partners)
  expect cost == comparison.bounds().upper
}

test "ethanol is one edit from ethylamine" {
  ethanol = Graph(:undirected, ["C", "C", "O"], [(0, 1, "-"), (1, 2, "-")])
  ethylamine = Graph(:undirected, ["N", "C", "C"], [(0, 1, "-"), (1, 2, "-")])
  comparison = compare(ethanol, ethylamine, Costs {})
  expect "{comparison.bounds()}" == "exactly 1"
  expect comparison.alignment().correspondence == [2, 1, 0]
  expect comparison.alignment().edits == [:relabel_node(2, "O", "N")]
}

test "an empty graph is as far from another as it costs to add or remove that one" {
  empty = Graph(:directed)
  other = Graph(:directed, ["a", "b"], [(0, 1, "x"), (1, 1, "x")])
  costs = Costs { nodes: Prices { add: 1, remove: 10 }, edges: Prices { add: 100, remove: 1000 } }
  expect compare(empty, empty, costs).bounds() == Bounds { lower: 0, upper: 0 }
  expect compare(empty, other, costs).bounds() == Bounds { lower: 202, upper: 202 }
  expect compare(other, empty, costs).bounds() == Bounds { lower: 2020, upper: 2020 }
}

test "a directed graph isn't compared with an undirected one" {
  expect compare(Graph(:directed), Graph(:undirected), Costs {}) fails MixedDirections {}
}

test "the first bounds hold the true distance" (seed: u32) {
  var rng = random.new(seed)
  samples.Pair { first, second, costs } = samples.pair(edit rng, 5)
  comparison = compare(first, second, costs)
  expect comparison.bounds().lower
    <= model.distance(first, second, costs)
    <= comparison.bounds().upper
  expect_sound_edits(comparison)
}
