import ../graphdistance { Bounds, Comparison, Costs, Graph, compare }
import ./model

// Expects the edits to give the second graph, at the cost of the upper bound.
pub fn expect_sound_edits(comparison: Comparison) {
  found = comparison.alignment()
  partners = found.correspondence + found.added.map(node => some(node))
  cost = model.replay(comparison.first, comparison.second, comparison.costs, found.edits, partners)
  expect cost == comparison.bounds().upper
  expect found.turns(comparison.first, comparison.second)
}

// Expects a budget of a million to find this distance, at prices of 1, whichever graph is first.
pub fn expect_distance_both_ways(a: Graph, b: Graph, distance: Size) {
  for comparison in [compare(a, b, Costs {}, 1_000_000), compare(b, a, Costs {}, 1_000_000)] {
    expect comparison.bounds() == Bounds { lower: distance, upper: distance }
    expect_sound_edits(comparison)
  }
}
