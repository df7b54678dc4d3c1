import random
import /tests/model
import /tests/samples

// In a whole search the walk often finds the distance first, which would hide a branch that was
// wrongly dropped. Here the passes have to find it themselves.
test "the passes alone close in on the true distance" (seed: u32) {
  var rng = random.new(seed), relaxation = Relaxation()
  direction = samples.any_direction(edit rng)
  first = samples.graph(edit rng, direction, rng.between(4, 6))
  second = samples.graph(edit rng, direction, rng.between(4, 5))
  costs = samples.costs(edit rng)
  distance = model.distance(first, second, costs)

  problem = Problem(first, second, costs)
  var lower = 0, upper = problem.rebuild_cost, pass = Pass(lower, upper)
  for _ in 0..10_000 {
    pass.visit(problem, edit relaxation)
    upper = min(upper, problem.cost(relaxation.partners))
    lower = pass.expand(problem, relaxation, upper) else continue
    expect lower <= distance
    if lower == upper { break }
  }

  expect lower == distance and upper == distance
}
