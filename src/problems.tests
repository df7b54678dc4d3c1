import random
import /tests/model
import /tests/samples

test "the tables give every correspondence the model's cost" (seed: u32) {
  var rng = random.new(seed)
  samples.Pair { first, second, costs: prices } = samples.pair(edit rng, 4)
  problem = Problem(first, second, prices)
  expect problem.rows.size <= problem.columns.size
  for partners in model.correspondences(problem.rows.size, problem.columns.size) {
    cost = problem.cost(partners)
    expect cost == model.cost_of(first, second, prices, problem.correspondence(partners))
    expect (problem.rebuild_cost - cost) % problem.unit == 0
  }
}

test "twins have the same label, the same loop and the same links" {
  small = Graph(:directed, ["H"], [(0, 0, "-")])
  labels: List<Str> = ["C", "H", "H", "O", "H", "H", "H"]
  edges: List<(Int, Int, Str)> = [
    (0, 1, "-"),
    (0, 2, "-"),
    (0, 3, "-"),
    (4, 0, "-"),
    (0, 5, "-"),
    (0, 6, "-"),
    (6, 6, "-"),
  ]
  expect Problem(small, Graph(:directed, labels, edges), Costs {}).earlier_twins
    == [none, none, 1, none, none, 2, none]

  one_way = Graph(:directed, ["H", "H"], [(0, 1, "-")])
  both_ways = Graph(:directed, ["H", "H"], [(0, 1, "-"), (1, 0, "-")])
  expect Problem(small, one_way, Costs {}).earlier_twins == [none, none]
  expect Problem(small, both_ways, Costs {}).earlier_twins == [none, 0]
}
