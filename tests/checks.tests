// What many tests ask of the package's answers.

import ../graphdistance { Bounds, Comparison, Costs, Graph, Match, compare }
import ./model

pub fn exactly(distance: Size) -> Bounds { Bounds { lower: distance, upper: distance } }

pub fn indexes(all: [Match]) -> List<Size> { all.map(found => found.index) }

// Expects the edits to give the second graph, and them and their correspondence to cost the upper
// bound.
pub fn expect_sound_edits(comparison: Comparison) {
  Comparison { first, second, costs, .. } = comparison
  found = comparison.alignment()
  expect found.turns(first, second)
  expect model.replay(first, second, costs, found) == comparison.bounds().upper
  expect model.cost_of(first, second, costs, found.correspondence) == comparison.bounds().upper
}

// Expects the budget to find this distance, at prices of 1, whichever graph is first.
pub fn expect_distance_both_ways(a: Graph, b: Graph, distance: Size, budget: Size = 1_000_000) {
  for comparison in [compare(a, b, Costs {}, budget), compare(b, a, Costs {}, budget)] {
    expect comparison.bounds() == exactly(distance)
    expect_sound_edits(comparison)
  }
}
