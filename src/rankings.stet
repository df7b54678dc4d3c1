// The graphs of a collection that are nearest to a query.

import ./bounds { Bounds, Limit }
import ./comparisons { Comparison, MixedDirections }
import ./costs { Costs }
import ./distances { Pair }
import ./graphs { Graph }
import ./pools { Match, Pool }
import ./standings { Standings }

pub type Ranking {
  pub readonly query: Graph,
  pub readonly collection: List<Graph>,
  pub readonly costs: Costs,  // The pool has its own, so that callers can have these unfrozen.
  pool: Pool,
  standings: Standings,
}
  claim @pool.is_right_for(@query, @collection) and identical(@pool.costs.value, @costs)
  claim @standings.bounds.size == @collection.size
  claim every index, search in @pool.searches { search.bounds == @standings.bounds[index] }
  // No graph that's in doubt leaves the queue, and no other has the turn.
  claim every index in 0..@collection.size {
    if @standings.doubts(index) { @pool.is_waiting(index) } else { not @pool.has_turn(index) }
  }

pub fn start(
  take query: Graph,
  take collection: List<Graph>,
  take costs: Costs,
  count: Size,
  limit: Limit?,
) -> Ranking fails MixedDirections {
  claim fails == any graph in collection { graph.direction != query.direction }
  claim if succeeds {
    result.is_about(query, collection, costs) and result.steps() == 0
  }

  claim if succeeds {
    result.places() == min(count, old collection.size) and result.limit() == limit
  }

  pool = pools.start(query, collection, costs)
  table = Standings(pool.searches.map(search => search.bounds), count, limit)
  Ranking { query, collection, costs, pool, standings: table }
}

// The graphs with the least upper bounds, nearest first, of those that are within any limit.
// They're only a best guess unless `is_exact`.
pub fn Ranking.nearest(self) -> List<Match> {
  claim every found in result {
    found.index < @collection.size
      and found.bounds == @bounds(found.index)
      and @pair(found.index).has_bounds(found.bounds)
  }

  // Only graphs that are within the limit are listed, and none is left out while there's room.
  claim every found in result { @allows(found.bounds.upper) }
  claim result.size <= @places()
  claim if @limit() is none { result.size == @places() }
  claim result.size == @places() or every other in 0..@collection.size {
    not @allows(@bounds(other).upper) or any found in result { found.index == other }
  }

  // Each one has the least upper bound of the graphs that aren't listed before it.
  claim result.all_distinct(found => found.index)
  claim every place, found in result {
    every other in 0..@collection.size {
      (found.bounds.upper, found.index) <= (@bounds(other).upper, other)
        or any earlier in 0..place { result[earlier].index == other }
    }
  }

  @standings.listed().map(index => Match { index, bounds: @bounds(index) })
}

// Whether the bounds prove that `nearest` has the right graphs in the right order, with a tie going
// to the lower index. That may be proved before their distances are. If it lists fewer than were
// asked for, all the others have to be beyond the limit.
pub fn Ranking.is_exact(self) -> Bool {
  claim result == @standings.is_exact() by { standings.exact_unless_in_doubt(@standings) }

  not @pool.has_waiting(index => @standings.is_in_doubt(index))
}

pub fn Ranking.bounds(self, index: Size) -> Bounds {
  require index < @collection.size
  claim @pair(index).has_bounds(result)

  @standings.bounds[index]
}

// Returns a copy of the query's comparison with one graph, which has the edits and can be refined
// further.
pub fn Ranking.comparison(self, index: Size) -> Comparison {
  require index < @collection.size
  claim identical(result.pair(), @pair(index)) and result.bounds() == @bounds(index)

  @pool.comparison(@query, @collection, index)
}

// Searches for up to `budget` more steps in all, and returns how many it took, which is fewer only
// if the ranking is now exact.
pub fn Ranking.refine(edit self, budget: Size) -> Size {
  claim @is_tighter_than(old self)
  claim result == @steps() - (old self).steps() and result <= budget
  claim result == budget or @is_exact()
  claim if (old self).is_exact() { result == 0 }

  // A graph gets no budget if the bounds already show that it's beyond the limit, or that as many
  // as were asked for are nearer.
  claim every index in 0..@collection.size {
    if (old self).standings.is_ruled_out(index) { @steps_on(index) == (old self).steps_on(index) }
  } by {
    standings.ruled_out_is_not_in_doubt(old @standings, index)
  }

  claim terminates

  proof standings.exact_unless_in_doubt(@standings)
  var spent: Size = 0
  while spent < budget {
    decreases budget - spent
    invariant @has_spent_on_doubts(old self)

    if not @step() { break }
    spent += 1
  }

  spent
}

// Spends one step on a graph that's in doubt, and returns false if there's none.
fn Ranking.step(edit self) -> Bool {
  claim @is_tighter_than(old self) and @steps() == (old self).steps() + Int(result)
  claim result or @is_exact()
  claim @has_spent_on_doubts(old self)

  // So a graph that's ruled out partway through a call of `refine` gets no more of its budget.
  claim every index in 0..@collection.size {
    if (old self).standings.is_ruled_out(index) { @steps_on(index) == (old self).steps_on(index) }
  }

  index =
    @pool.step(@query, @collection, (next, _) => @standings.is_in_doubt(next)) else return false

  tighter = @pool.searches[index].bounds
  if tighter != @standings.bounds[index] {
    @standings.tighten(index, tighter)
    if not @standings.is_in_doubt(index) { @pool.end_turn() }
  }

  true
}

// How much budget has been spent in all.
pub spec fn Ranking.steps(self) -> Int { @pool.steps() }

// The most graphs that it may list.
pub spec fn Ranking.places(self) -> Int { @standings.places }

pub spec fn Ranking.limit(self) -> Limit? { @standings.limit }

// Whether a graph at this distance is close enough to be listed.
pub spec fn Ranking.allows(self, distance: Int) -> Bool {
  if @limit() is some(limit) { distance <= limit } else { true }
}

spec fn Ranking.steps_on(self, index: Int) -> Int { @pool.steps_on(index) }

// A graph that wasn't in doubt still isn't, and has had no more steps.
spec fn Ranking.has_spent_on_doubts(self, before: Ranking) -> Bool {
  every index in 0..@collection.size {
    before.standings.doubts(index)
      or not @standings.doubts(index) and @steps_on(index) == before.steps_on(index)
  }
}

// It's about the same graphs, count and limit, and no graph's bounds are looser.
pub spec fn Ranking.is_tighter_than(self, before: Ranking) -> Bool {
  @is_about(before.query, before.collection, before.costs)
    and @places() == before.places()
    and @limit() == before.limit()
    and every index in 0..@collection.size { @bounds(index).is_within(before.bounds(index)) }
}

pub spec fn Ranking.is_about(self, query: Graph, collection: [Graph], costs: Costs) -> Bool {
  identical(@query, query) and identical(@collection, collection) and identical(@costs, costs)
}

pub spec fn Ranking.pair(self, index: Int) -> Pair {
  require 0 <= index < @collection.size

  Pair { first: @query, second: @collection[index], costs: @costs }
}
