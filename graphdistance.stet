// Measures the edit distance between two small labeled graphs: the least that it costs to turn one
// into the other by adding, removing and relabeling nodes and edges.

pub module

import ./src/alignments
import ./src/bounds
import ./src/comparisons
import ./src/costs as pricing
import ./src/distances
import ./src/edits
import ./src/graphs
import ./src/pools
import ./src/rankings
import ./src/replays
import ./src/selections

pub type Direction = graphs.Direction
pub type Graph = graphs.Graph
pub type GraphError = graphs.GraphError

pub type Cost = pricing.Cost
pub type Costs = pricing.Costs
pub type Prices = pricing.Prices

pub type Edit = edits.Edit
pub type InvalidEdit = edits.InvalidEdit

pub type Alignment = alignments.Alignment
pub type Bounds = bounds.Bounds
pub type Comparison = comparisons.Comparison
pub type MixedDirections = comparisons.MixedDirections

pub type Limit = bounds.Limit
pub type Verdict = bounds.Verdict

pub type Match = pools.Match
pub type Ranking = rankings.Ranking
pub type Selection = selections.Selection

// Two graphs and their costs, for claims about their distance.
pub type Pair = distances.Pair

// Bounds the cost of turning `first` into `second`, with up to `budget` steps of search after the
// first assignment. `refine` carries on from there.
pub fn compare(take first: Graph, take second: Graph, take costs: Costs, budget: Size) -> Comparison
    fails MixedDirections {
  claim fails == (first.direction != second.direction)

  // It's about the caller's graphs and costs, and its bounds are true of them.
  claim if succeeds { identical(result.pair(), Pair { first, second, costs }) }
  claim if succeeds { Pair { first, second, costs }.has_bounds(result.bounds()) }

  // It spends all of the budget unless the distance is exact, and never more.
  claim if succeeds {
    result.steps() == budget or result.steps() < budget and result.bounds().is_exact()
  }

  // With no budget, its bounds are those of the first assignment.
  claim if succeeds and budget == 0 and comparisons.start(first, second, costs) returns assigned {
    result.bounds() == assigned.bounds()
  }

  var comparison = comparisons.start(first, second, costs)
  _ = comparison.refine(budget)
  comparison
}

// Looks for the `count` graphs that are cheapest to turn `query` into. Each gets a first
// assignment, and then those that might be among the nearest share up to `budget` steps. `refine`
// carries on from there. With a `limit`, it lists only graphs that are known to be within it.
pub fn rank(
  take query: Graph,
  take collection: List<Graph>,
  take costs: Costs,
  count: Size,
  budget: Size,
  limit: Limit? = none,
) -> Ranking fails MixedDirections {
  claim fails == any graph in collection { graph.direction != query.direction }

  // It's about the caller's graphs and costs, and each graph's bounds are true of it.
  claim if succeeds { result.is_about(query, collection, costs) }
  claim if succeeds {
    every index, graph in collection {
      Pair { first: query, second: graph, costs }.has_bounds(result.bounds(index))
    }
  }

  claim if succeeds {
    result.places() == min(count, collection.size) and result.limit() == limit
  }

  claim if succeeds and limit is none { result.nearest().size == min(count, collection.size) }

  // It spends all of the budget unless the ranking is exact, and never more.
  claim if succeeds {
    result.steps() == budget or result.steps() < budget and result.is_exact()
  }

  var ranking = rankings.start(query, collection, costs, count, limit)
  _ = ranking.refine(budget)
  ranking
}

// Looks for all the graphs that it costs at most `limit` to turn `query` into. Each gets a first
// assignment, and then those that are still open share up to `budget` steps. `refine` carries on
// from there.
pub fn select(
  take query: Graph,
  take collection: List<Graph>,
  take costs: Costs,
  limit: Limit,
  budget: Size,
) -> Selection fails MixedDirections {
  claim fails == any graph in collection { graph.direction != query.direction }

  // It's about the caller's graphs, costs and limit, and each graph's bounds are true of it.
  claim if succeeds {
    result.is_about(query, collection, costs) and result.limit == limit
  }

  claim if succeeds {
    every index, graph in collection {
      Pair { first: query, second: graph, costs }.has_bounds(result.bounds(index))
    }
  }

  // It spends all of the budget unless the selection is exact, and never more.
  claim if succeeds {
    result.steps() == budget or result.steps() < budget and result.is_exact()
  }

  var selection = selections.start(query, collection, costs, limit)
  _ = selection.refine(budget)
  selection
}

// Returns the edited graph. Its nodes keep their order, and are renumbered to close the gaps that
// removed nodes leave.
pub fn apply(graph: Graph, changes: [Edit]) -> Graph fails InvalidEdit {
  claim succeeds == replays.replay(graph, changes).did_all_fit
  claim if succeeds { replays.replay(graph, changes).closes_up_to(result) }
  claim if fails InvalidEdit { position } { replays.is_first_misfit(graph, changes, position) }

  edits.apply(graph, changes)
}
