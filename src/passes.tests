import random
import ./pair_tables { PairTables }
import ./searches { Search }
import /tests/model
import /tests/samples

// In a whole search the walk often finds the distance first, which would hide a branch that was
// wrongly dropped. Here the passes have to find it themselves.
fn expect_passes_to_find(problem: Problem, distance: Int, steps: Size) {
  var relaxation = Relaxation(), lower = 0, upper = problem.rebuild_cost, pass = Pass(lower, upper)
  for _ in 0..steps {
    pass.visit(problem, edit relaxation)
    upper = min(upper, problem.cost(relaxation.partners))
    lower = pass.expand(problem, relaxation, upper) else continue
    expect lower <= distance
    if lower == upper { break }
  }

  expect lower == distance and upper == distance
}

test "the passes alone close in on the true distance" (seed: u32) {
  var rng = random.new(seed)
  direction = samples.any_direction(edit rng)
  first = samples.graph(edit rng, direction, rng.between(4, 6))
  second = samples.graph(edit rng, direction, rng.between(4, 5))
  costs = samples.costs(edit rng)
  expect_passes_to_find(Problem(first, second, costs), model.distance(first, second, costs), 10_000)
}

// Tries every branch that might cost less than `upper`, and knows nothing of mirrors.
fn cheapest_completion(problem: Problem, choices: [Choice], upper: Int) -> Int {
  var relaxation = Relaxation()
  relaxation.solve(problem, choices)
  var least = min(upper, problem.cost(relaxation.partners))
  if relaxation.bound(problem) >= least { return least }
  for branch in relaxation.branches(problem, least) {
    if branch.bound < least {
      least = cheapest_completion(problem, choices + [branch.choice], least)
    }
  }

  least
}

fn expect_passes_to_tell_parts_apart(seed: u32) {
  var rng = random.new(seed)
  part = samples.graph(edit rng, samples.any_direction(edit rng), rng.between(2, 3))
  var pair = List.filled_by(2, _ => samples.like_parts(edit rng, part, rng.between(2, 3)))
  for edit graph in pair {
    for _ in 0..rng.below(3) { graph = samples.with_edge_changed(edit rng, graph) }
    graph = samples.variant(edit rng, graph, rng.below(2)).graph
  }

  problem = Problem(pair[0], pair[1], samples.costs(edit rng))
  expect_passes_to_find(problem, cheapest_completion(problem, [], problem.rebuild_cost), 1_000_000)
}

test "the passes tell like parts from those that only look alike, at any prices" (seed: u32) {
  expect_passes_to_tell_parts_apart(seed)
}

test "so they do on a pair whose prices are far apart, which takes over 10,000 steps" {
  expect_passes_to_tell_parts_apart(2825627019)
}

// The lower bound after so many steps of passes that never look past the bound that they start at.
fn one_bound_at_a_time(problem: Problem, steps: Size) -> Int {
  var relaxation = Relaxation(), lower = 0, upper = problem.rebuild_cost, pass = Pass(lower, upper)
  for _ in 0..steps {
    pass.visit(problem, edit relaxation)
    upper = min(upper, problem.cost(relaxation.partners))
    lower = pass.expand(problem, relaxation, upper) else continue
    pass = Pass(lower, upper)
  }

  lower
}

// Looking further ahead is a gamble, so this is a standard to meet and not a law for every seed.
test "whatever the mix of prices, a search keeps up with passes that take one bound at a time" {
  set_time_limit(120s)
  var rng = random.new(each(0..30)), relaxation = Relaxation()
  costs = samples.molecule_costs(edit rng, each(1, 100), 0.2)
  first = samples.molecule(edit rng, rng.between(20, 30))
  second = samples.molecule(edit rng, rng.between(20, 30))
  tables = PairTables(first, second, costs)
  goal = one_bound_at_a_time(tables.problem, 100)

  var search = Search(tables.problem, edit relaxation)
  while search.bounds.lower < goal and search.steps < 5000 { search.step(tables, edit relaxation) }

  expect search.bounds.lower >= goal
}

// With such prices nearly every branch has a bound of its own, and so would need a pass of its own.
test "prices with many digits don't make a search crawl" {
  var rng = random.new(each(0..10)), relaxation = Relaxation()
  costs = samples.molecule_costs(edit rng, each(1000, 100_000_000), 0.0)
  first = samples.molecule(edit rng, 12)
  second = samples.molecule(edit rng, 12)
  tables = PairTables(first, second, costs)
  var search = Search(tables.problem, edit relaxation)
  while not search.bounds.is_exact() and search.steps < 5000 {
    search.step(tables, edit relaxation)
  }

  expect search.bounds.is_exact()
}
