// The graphs of a collection that are nearest to a query.

import ./bounds { Bounds, Limit }
import ./comparisons { Comparison, MixedDirections }
import ./costs { Costs }
import ./distances { Pair }
import ./graphs { Graph }
import ./pools { Match, Pool }
import ./standings { Standings }

pub type Ranking {
  pub readonly query: Graph,
  pub readonly collection: List<Graph>,
  pub readonly costs: Costs,  // The pool has its own, so that callers can have these unfrozen.
  pool: Pool,
  standings: Standings,
}
  claim @pool.is_about(@query, @collection, @costs) and @pool.serves(@standings)

pub fn start(
  take query: Graph,
  take collection: List<Graph>,
  take costs: Costs,
  count: Size,
  limit: Limit?,
) -> Ranking fails MixedDirections {
  claim fails == any graph in collection { graph.direction != query.direction }
  claim if succeeds {
    result.is_about(query, collection, costs) and result.steps() == 0
  }

  claim if succeeds {
    result.places() == min(count, old collection.size) and result.limit() == limit
  }

  pool = pools.start(query, collection, costs)
  Ranking { query, collection, costs, standings: Standings(pool.bounds(), count, limit), pool }
}

// The graphs with the least upper bounds, nearest first, of those that are within any limit.
// They're only a best guess unless `is_exact`.
pub fn Ranking.nearest(self) -> List<Match> {
  claim every found in result {
    found.index < @collection.size
      and found.bounds == @bounds(found.index)
      and @pair(found.index).has_bounds(found.bounds)
  }

  // Only graphs that are within the limit are listed, and none is left out while there's room.
  claim every found in result { @allows(found.bounds.upper) }
  claim result.size <= @places()
  claim if @limit() is none { result.size == @places() }
  claim result.size == @places() or every other in 0..@collection.size {
    not @allows(@bounds(other).upper) or any found in result { found.index == other }
  }

  // Each one has the least upper bound of the graphs that aren't listed before it. This spells out
  // the order without `Score`, so that it checks that too.
  claim result.all_distinct(found => found.index)
  claim every place, found in result {
    every other in 0..@collection.size {
      (found.bounds.upper, found.index) <= (@bounds(other).upper, other)
        or any earlier in 0..place { result[earlier].index == other }
    }
  }

  @standings.listed().map(index => Match { index, bounds: @bounds(index) })
}

// Whether the bounds prove that `nearest` has the right graphs in the right order, with a tie going
// to the lower index. That may be proved before their distances are. If it lists fewer than were
// asked for, all the others have to be beyond the limit.
pub fn Ranking.is_exact(self) -> Bool {
  claim result == @standings.is_exact() by { standings.exact_unless_in_doubt(@standings) }

  @pool.has_settled(@standings)
}

pub fn Ranking.bounds(self, index: Size) -> Bounds {
  require index < @collection.size
  claim @pair(index).has_bounds(result)

  @standings.bounds[index]
}

// Returns a copy of the query's comparison with one graph, which has the edits and can be refined
// further.
pub fn Ranking.comparison(self, index: Size) -> Comparison {
  require index < @collection.size
  claim identical(result.pair(), @pair(index)) and result.bounds() == @bounds(index)

  @pool.comparison(@query, @collection, index)
}

// Searches for up to `budget` more steps in all, and returns how many it took, which is fewer only
// if the ranking is now exact.
pub fn Ranking.refine(edit self, budget: Size) -> Size {
  claim @is_tighter_than(old self)
  claim result == @steps() - (old self).steps() and result <= budget
  claim result == budget or @is_exact()
  claim if (old self).is_exact() { result == 0 }

  // A graph gets no budget if the bounds already show that it's beyond the limit, or that as many
  // as were asked for are nearer.
  claim every index in 0..@collection.size {
    if (old self).standings.is_ruled_out(index) {
      @pool.steps_on(index) == (old @pool).steps_on(index)
    }
  } by {
    // The pool spends only on graphs that are in doubt.
    standings.ruled_out_is_not_in_doubt(old @standings, index)
  }

  claim terminates

  @pool.refine(@query, @collection, edit @standings, budget)
}

// How much budget has been spent in all.
pub spec fn Ranking.steps(self) -> Int { @pool.steps() }

// The most graphs that it may list.
pub spec fn Ranking.places(self) -> Int { @standings.places }

pub spec fn Ranking.limit(self) -> Limit? { @standings.limit }

// Whether a graph at this distance is close enough to be listed.
pub spec fn Ranking.allows(self, distance: Int) -> Bool {
  if @limit() is some(limit) { distance <= limit } else { true }
}

// It's about the same graphs, count and limit, and no graph's bounds are looser.
pub spec fn Ranking.is_tighter_than(self, before: Ranking) -> Bool {
  @pool.is_tighter_than(before.pool) and @places() == before.places() and @limit() == before.limit()
}

pub spec fn Ranking.is_about(self, query: Graph, collection: [Graph], costs: Costs) -> Bool {
  @pool.is_about(query, collection, costs)
}

pub spec fn Ranking.pair(self, index: Int) -> Pair {
  require 0 <= index < @collection.size

  @pool.pair(index)
}
