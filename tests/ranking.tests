import random { Rng }
import ../graphdistance { Bounds, Costs, Graph, Limit, MixedDirections, Ranking, rank, select }
import ./checks { exactly, indexes }
import ./drugs
import ./model
import ./samples

test "at every step the bounds hold, an exact ranking is right, and only a contender is refined" (
  seed: u32,
) {
  var rng = random.new(seed)
  samples.Library { query, collection, costs } = samples.library(edit rng, 4)
  count = rng.below(5)
  distances = collection.map(graph => model.distance(query, graph, costs))
  limit: Limit? = each(none, samples.limit_near(edit rng, distances))
  farthest = limit else Int.max_value()
  all = List.filled_by(distances.size, index => Size(index))
  close_enough = all.filter(index => distances[index] <= farthest)
  expected = copy close_enough.sorted_by(index => distances[index]).first_items(count)

  var ranking = rank(query, collection, costs, count, 0, limit)
  for _ in 0..10_000 {
    before = all.map(index => ranking.bounds(index))
    expect all.all(index => before[index].lower <= distances[index] <= before[index].upper)
    within = all.filter(index => before[index].upper <= farthest)
    expect indexes(ranking.nearest())
      == within.sorted_by(index => before[index].upper).first_items(count)
    if ranking.is_exact() { break }
    expect ranking.refine(1) == 1

    for index, earlier in before {
      now = ranking.bounds(index)
      expect now.lower >= earlier.lower and now.upper <= earlier.upper
      surely_nearer = all.count(other => (before[other].upper, other) < (earlier.lower, index))
      expect now == earlier or surely_nearer < count and earlier.lower <= farthest
    }
  }

  expect ranking.is_exact() and indexes(ranking.nearest()) == expected
  expect ranking.refine(1000) == 0
  for index in all {
    var comparison = ranking.comparison(index)
    expect comparison.alignment().cost(ranking.costs) == ranking.bounds(index).upper
    _ = comparison.refine(10_000)
    expect comparison.bounds() == exactly(distances[index])
  }
}

test "a budget gives the same ranking however it's split" (seed: u32, budgets: [u8; 3]) {
  var rng = random.new(seed)
  samples.Library { query, collection, costs } = samples.library(edit rng, 8)
  count = rng.below(5)
  guesses = collection.map(graph => graphdistance.compare(query, graph, costs, 10).bounds().lower)
  limit: Limit? = each(none, samples.limit_near(edit rng, guesses))
  var in_parts = rank(query, collection, costs, count, 0, limit)
  var at_once = copy in_parts, spent = 0
  for budget in budgets { spent += in_parts.refine(budget) }
  expect at_once.refine(budgets.sum(budget => Int(budget))) == spent
  expect in_parts.nearest() == at_once.nearest()
  from_scratch = rank(query, collection, costs, count, spent, limit)
  expect from_scratch.nearest() == at_once.nearest()
  for index in 0..at_once.collection.size { expect in_parts.bounds(index) == at_once.bounds(index) }
}

test "graphs that take many turns end in the order of their exact distances" {
  var rng = random.new(2)
  query = samples.tree(edit rng, 13)
  collection = List.filled_by(12, _ => samples.tree(edit rng, 13))
  ranking = rank(query, collection, Costs {}, 4, 1_000_000)
  distances =
    collection.map(graph => graphdistance.compare(query, graph, Costs {}, 1_000_000).bounds())
  expect ranking.is_exact() and distances.all(bounds => bounds.is_exact())
  expect indexes(ranking.nearest())
    == List.filled_by(12, index => Size(index)).sorted_by(index => distances[index].upper)[..4]
}

test "hard graphs that can't be nearest get no budget, and a hard contender doesn't starve the rest" {
  var rng = random.new(3)
  query = samples.tree(edit rng, 40)
  collection: List<Graph> = [
    samples.tree(edit rng, 150),
    samples.tree(edit rng, 40),
    samples.tree(edit rng, 40),
  ]
  var ranking = rank(query, collection, Costs {}, 1, 0)
  before = List.filled_by(3, index => ranking.bounds(index))
  expect ranking.refine(200) == 200 and not ranking.is_exact()
  expect ranking.bounds(0) == before[0] and not before[0].is_exact()
  expect ranking.bounds(1).upper < before[1].upper and ranking.bounds(2).upper < before[2].upper
}

test "a ranking can be exact while its distances aren't" {
  var rng = random.new(4)
  query = samples.tree(edit rng, 30)
  var ranking =
    rank(query, [samples.tree(edit rng, 100), samples.tree(edit rng, 30)], Costs {}, 9, 0)
  expect ranking.is_exact() and indexes(ranking.nearest()) == [1, 0] and ranking.refine(1000) == 0
  expect ranking.nearest().all(found => not found.bounds.is_exact())
}

test "one directed graph in an undirected collection is refused" {
  expect rank(
    Graph(:undirected),
    [Graph(:undirected), Graph(:directed)],
    Costs {},
    1,
    0,
  ) fails MixedDirections {}
}

test "a limit cuts short the ranking of the small collection" {
  two = rank(drugs.ethanol(), drugs.small_collection(), Costs {}, count: 2, budget: 100, limit: 1)
  expect indexes(two.nearest()) == [2, 1] and two.is_exact()
  five = rank(drugs.ethanol(), drugs.small_collection(), Costs {}, count: 5, budget: 100, limit: 2)
  expect indexes(five.nearest()) == [2, 1, 4, 3] and five.is_exact()
}

fn carbons(count: Size) -> Graph {
  samples.chain(:undirected, List.filled(count, "C"), "single")
}

test "of 100 chains, a ranking and a selection list the same 41 within a limit" {
  collection = List.filled_by(100, index => carbons(1 + 37 * index % 100))
  ranking = rank(carbons(50), collection, Costs {}, count: 100, budget: 100_000, limit: 40)
  nearest = ranking.nearest()
  expect ranking.is_exact() and nearest.size == 41
  ends = nearest[..5] + nearest[39..]
  expect indexes(ends) == [77, 4, 50, 23, 31, 17, 37]
  expect ends.map(found => found.bounds) == [0, 2, 2, 4, 4, 40, 40].map(far => exactly(far))

  within = indexes(select(carbons(50), collection, Costs {}, limit: 40, budget: 100_000).within())
  expect within == indexes(nearest).sorted() and within[..4] == [1, 4, 7, 9]
}

fn nearest_to_ciprofloxacin(budget: Size, limit: Limit?) -> Ranking {
  collection: List<Graph> = [drugs.sildenafil(), drugs.imatinib(), drugs.gefitinib()]
  rank(drugs.ciprofloxacin(), collection, Costs {}, 1, budget, limit)
}

test "a ranking is exact once every graph is beyond its limit" {
  ranking = nearest_to_ciprofloxacin(budget: 1000, limit: 22)
  expect ranking.nearest().is_empty() and ranking.is_exact()
  expect ranking.bounds(1) == Bounds { lower: 34, upper: 78 }
}

test "without the limit, that ranking takes over 80 times the budget" {
  set_time_limit(300s)
  var ranking = nearest_to_ciprofloxacin(budget: 80_000, limit: none)
  expect not ranking.is_exact()
  _ = ranking.refine(20_000)
  expect ranking.is_exact() and indexes(ranking.nearest()) == [2]
}

test "with a limit, an empty collection's ranking is exact, and a directed graph is refused" {
  empty = rank(drugs.ethanol(), [], Costs {}, count: 3, budget: 100, limit: each(0, 5))
  expect empty.nearest().is_empty() and empty.is_exact()

  mixed = drugs.small_collection() + [Graph(:directed)]
  expect rank(drugs.ethanol(), mixed, Costs {}, 3, 100, limit: 0) fails MixedDirections {}
}
