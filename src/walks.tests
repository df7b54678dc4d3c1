import random
import ./costs { Costs, Prices }
import ./graphs { Graph }
import ./tiers { tiers_of }
import /tests/model
import /tests/samples

test "no two rows ever share a column" (seed: u32) {
  var rng = random.new(seed), walk = Walk()
  sample = samples.pair(edit rng, 7)
  problem = Problem(sample.first, sample.second, sample.costs)
  tiers = tiers_of(sample.first, sample.second, sample.costs)
  unmatched = List<Size?>.filled(problem.rows.size, none)
  for _ in 0..30 {
    walk.step(problem, tiers, unmatched, problem.rebuild_cost)
    for column, owner in walk.owners {
      expect owner == walk.partners.find(column)
      expect walk.partners.count(partner => partner == column) <= 1
    }
  }
}

test "a move's gain is the change in cost" (seed: u32) {
  var rng = random.new(seed), walk = Walk()
  sample = samples.pair(edit rng, 4)
  problem = Problem(sample.first, sample.second, sample.costs)
  walk.start_round(problem, [], List<Size?>.filled(problem.rows.size, none), problem.rebuild_cost)
  for partners in model.correspondences(problem.rows.size, problem.columns.size) {
    var cost = problem.cost(walk.partners)
    for row, partner in partners { cost -= walk.reassign(problem, row, partner) }
    expect cost == problem.cost(partners)
  }
}

test "rounds take turns at each level of prices that there's room to save" {
  bond = Graph(:undirected, ["C", "C"], [(0, 1, "-")])
  tiers = tiers_of(bond, bond, Costs { edges: Prices { add: 100, remove: 10_000 } })
  expect [0, 2, 1].map(level => next_level(level, tiers, 10_000)) == [2, 1, 0]
  expect [0, 2, 1].map(level => next_level(level, tiers, 9999)) == [1, 1, 0]
  expect [0, 2, 1].map(level => next_level(level, tiers, 99)) == [0, 0, 0]
}
