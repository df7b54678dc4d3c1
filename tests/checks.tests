import ../graphdistance { Comparison }
import ./model

// Expects the edits to give the second graph, at the cost of the upper bound.
pub fn expect_sound_edits(comparison: Comparison) {
  found = comparison.alignment()
  partners = found.correspondence + found.added.map(node => some(node))
  cost = model.replay(comparison.first, comparison.second, comparison.costs, found.edits, partners)
  expect cost == comparison.bounds().upper
  expect found.turns(comparison.first, comparison.second)
}
