// Graphs of a user's size, which the model can't try every correspondence of. It can still price
// one, and no lower bound may be above that price.

import random
import ../graphdistance { Costs, compare, rank }
import ./checks { exactly, expect_sound_edits }
import ./model
import ./samples

test "a molecule is exactly 0 from a renumbered copy of itself" {
  var rng = random.new(each(0..12))
  molecule = samples.molecule(edit rng, rng.between(30, 60))
  renumbered = samples.variant(edit rng, molecule, 0).graph
  expect compare(molecule, renumbered, Costs {}, 10_000).bounds() == exactly(0)
}

test "the lower bound is never above the changes that made a variant" (seed: u32) {
  var rng = random.new(seed)
  original = if rng.chance(0.75) {
    samples.molecule(edit rng, rng.between(20, 40))
  } else {
    samples.graph(edit rng, samples.any_direction(edit rng), rng.between(8, 14))
  }

  variant = samples.variant(edit rng, original, rng.below(8))
  costs = samples.costs(edit rng)
  comparison = compare(original, variant.graph, costs, 100)
  expect comparison.bounds().lower <= model.cost_of(original, variant.graph, costs, variant.numbers)
  expect_sound_edits(comparison)
}

test "a molecule's renumbered copy is nearest, ahead of its close variants" {
  var rng = random.new(each(0..4))
  query = samples.molecule(edit rng, 37)
  variants = List.filled_by(6, index => samples.variant(edit rng, query, 5 - index))
  ranking = rank(query, variants.map(variant => variant.graph), Costs {}, 1, 10_000)
  expect ranking.is_exact() and ranking.nearest()[0].index == 5
  for index, variant in variants {
    bounds = ranking.bounds(index)
    expect bounds.lower <= model.cost_of(query, variant.graph, Costs {}, variant.numbers)
    comparison = ranking.comparison(index)
    expect comparison.bounds() == bounds
    expect_sound_edits(comparison)
  }
}

// The search takes far more than this budget to find the cheaper correspondence, so a long pass
// that dropped its branches would rule it out, and no later find would show the mistake.
test "passes of thousands of steps don't rule out edits that they haven't found" {
  var rng = random.new(16)
  first = samples.molecule(edit rng, 28)
  second = samples.molecule(edit rng, 37)
  cheaper: List<Size?> = [
    6, 3, 7, 4, 1, 24, 21, 12, 18, 15, 11, 16, 8, 17, 9, 29, 20, 30, 31, 23, 26, 32, 25, 28, 33, 27,
    34, 35,
  ]
  bounds = compare(first, second, Costs {}, 15_000).bounds()
  expect bounds.lower <= model.cost_of(first, second, Costs {}, cheaper) < bounds.upper
}
