// Ranks large collections, which has to take at most three times as long as comparing each pair
// until it's exact, and has to give the same order. It's a script, since a test's clock is
// simulated.

import ../graphdistance { Costs, Graph, Limit, compare, rank }
import ../tests/samples { chain }

const size = 100_000
const budget = 100_000_000
const atoms: List<Text> = ["C", "N", "O"]

// It has 5 to 10 atoms, which spell a number in base 3.
fn molecule(index: Size) -> Graph {
  labels = List.filled_by(5 + index % 6, at => atoms[index / 6 / 3.pow(at) % 3][..])
  chain(:undirected, labels, "single")
}

// Each two molecules get three loops that cost 100 times their number to add. So few
// distances are near each other, and most graphs' places are known before their distances are.
fn far_apart(take molecules: List<Graph>) -> (List<Graph>, Costs) {
  var costs = Costs {}
  for index, edit graph in molecules {
    for node, unit in [1, 40, 1600] {
      worth = index / 2 / unit % 40 * unit
      graph.add_edge(node, node, "{worth}")
      costs.edges.add_by_label["{worth}"] = u32(100 * worth)
    }
  }

  (molecules, costs)
}

// Returns the ranking's indexes.
fn timed(
  name: Str,
  collection: [Graph],
  costs: Costs,
  budget_per_call: Size,
  limit: Limit? = none,
) -> List<Size> {
  query = chain(:undirected, ["C", "C", "N", "C", "C", "O", "C", "C"], "single")
  start = Clock.monotonic()
  distances = collection.map(graph => compare(copy query, graph, copy costs, budget).bounds().upper)
  compared = Clock.monotonic()
  var ranking = rank(query, collection, costs, size, 0, limit)
  while not ranking.is_exact() { _ = ranking.refine(budget_per_call) }
  found = ranking.nearest().map(each => each.index)
  (by_pairs, by_ranking) = (compared - start, Clock.monotonic() - compared)
  Console.print("{name}: {by_ranking.ms()} ms, and {by_pairs.ms()} ms by pairs")

  expected = List
    .filled_by(collection.size, index => Size(index))
    .filter(index => distances[index] <= (limit else Int.max_value()))
    .sorted_by(index => distances[index])
  if found != expected { panic("the order is wrong") }
  if by_ranking > by_pairs * 3 { panic("the ranking is too slow") }
  found
}

fn main() {
  molecules = List.filled_by(size, index => molecule(index))
  nearest = timed("all", molecules, Costs {}, budget)
  if nearest[..8] != [1569, 2973, 40935, 42339, 80301, 81705, 57, 111] {
    panic("the nearest are wrong")
  }

  _ = timed("all within 6, in small calls", molecules, Costs {}, 20, limit: 6)
  (spread, prices) = far_apart(molecules)
  _ = timed("all, far apart", spread, prices, budget)
}
