import random
import /tests/model
import /tests/samples

test "no two rows ever share a column" (seed: u32) {
  var rng = random.new(seed), walk = Walk()
  sample = samples.pair(edit rng, 7)
  problem = Problem(sample.first, sample.second, sample.costs)
  unmatched = List<Size?>.filled(problem.rows.size, none)
  for _ in 0..30 {
    walk.step(problem, unmatched)
    for column, owner in walk.owners {
      expect owner == walk.partners.find(column)
      expect walk.partners.count(partner => partner == column) <= 1
    }
  }
}

test "a move's gain is the change in cost" (seed: u32) {
  var rng = random.new(seed), walk = Walk()
  sample = samples.pair(edit rng, 4)
  problem = Problem(sample.first, sample.second, sample.costs)
  walk.start_round(problem, List<Size?>.filled(problem.rows.size, none))
  for partners in model.correspondences(problem.rows.size, problem.columns.size) {
    var cost = problem.cost(walk.partners)
    for row, partner in partners { cost -= walk.reassign(problem, row, partner) }
    expect cost == problem.cost(partners)
  }
}
