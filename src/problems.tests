import random
import /tests/model
import /tests/samples

test "the tables give every correspondence the model's cost" (seed: u32) {
  var rng = random.new(seed)
  samples.Pair { first, second, costs: prices } = samples.pair(edit rng, 4)
  problem = Problem(first, second, prices)
  expect problem.rows.size <= problem.columns.size
  for partners in model.correspondences(problem.rows.size, problem.columns.size) {
    cost = problem.cost(partners)
    expect cost == model.cost_of(first, second, prices, problem.correspondence(partners))
    expect (problem.rebuild_cost - cost) % problem.unit == 0
  }
}
