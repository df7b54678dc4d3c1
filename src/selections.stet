// The graphs of a collection that are within a limit of a query.

import ./bounds { Bounds, Limit, Verdict }
import ./comparisons { Comparison, MixedDirections }
import ./costs { Costs }
import ./distances { Pair }
import ./goals { Goal }
import ./graphs { Graph }
import ./pools { Match, Pool }

pub type Selection {
  pub readonly query: Graph,
  pub readonly collection: List<Graph>,
  pub readonly costs: Costs,  // The pool has its own, so that callers can have these unfrozen.
  pub readonly limit: Limit,
  pool: Pool,
  cutoff: Cutoff,
}
  claim @pool.is_about(@query, @collection, @costs) and @pool.serves(@cutoff)
  claim @cutoff.limit == @limit

// The goal of knowing which side of the limit each graph is on.
type Cutoff { bounds: List<Bounds>, limit: Limit }

Cutoff is Goal {
  fn wants_budget(self, index: Size) -> Bool { @bounds[index].verdict(@limit) == :open }
  fn learn(edit self, index: Size, tighter: Bounds) { @bounds[index] = tighter }
  fn known(self) -> [Bounds] { @bounds }
  spec fn asks_the_same_as(self, other: Cutoff) -> Bool { @limit == other.limit }
}

pub fn start(
  take query: Graph,
  take collection: List<Graph>,
  take costs: Costs,
  limit: Limit,
) -> Selection fails MixedDirections {
  claim fails == any graph in collection { graph.direction != query.direction }
  claim if succeeds {
    result.is_about(query, collection, costs) and result.limit == limit and result.steps() == 0
  }

  pool = pools.start(query, collection, costs)
  Selection {
    query,
    collection,
    costs,
    limit,
    cutoff: Cutoff { bounds: pool.bounds(), limit },
    pool,
  }
}

// The graphs that are known to be within the limit, in order of index. Some that are still `open`
// may be within it too.
pub fn Selection.within(self) -> List<Match> {
  claim @lists(result, :within)

  @matches(:within)
}

// The graphs that aren't yet known to be within the limit or beyond it, in order of index.
pub fn Selection.open(self) -> List<Match> {
  claim @lists(result, :open)

  @matches(:open)
}

fn Selection.matches(self, wanted: Verdict) -> List<Match> {
  claim @lists(result, wanted)

  var found = List<Match>()
  for index in 0..@collection.size {
    if @verdict(index) == wanted { found.push(Match { index, bounds: @bounds(index) }) }
  }

  found
}

// Whether no graph is open, so that `within` leaves none out. Their distances needn't be exact.
pub fn Selection.is_exact(self) -> Bool {
  claim result == every index in 0..@collection.size { @verdict(index) != :open }

  @pool.has_settled(@cutoff)
}

pub fn Selection.bounds(self, index: Size) -> Bounds {
  require index < @collection.size
  claim @pair(index).has_bounds(result)

  @cutoff.bounds[index]
}

fn Selection.verdict(self, index: Size) -> Verdict {
  require index < @collection.size

  @bounds(index).verdict(@limit)
}

// Returns a copy of the query's comparison with one graph, which has the edits and can be refined
// further.
pub fn Selection.comparison(self, index: Size) -> Comparison {
  require index < @collection.size
  claim identical(result.pair(), @pair(index)) and result.bounds() == @bounds(index)

  @pool.comparison(@query, @collection, index)
}

// Searches for up to `budget` more steps in all, and returns how many it took, which is fewer only
// if the selection is now exact.
pub fn Selection.refine(edit self, budget: Size) -> Size {
  claim @is_tighter_than(old self)
  claim result == @steps() - (old self).steps() and result <= budget
  claim result == budget or @is_exact()
  claim if (old self).is_exact() { result == 0 }
  claim @has_spent_on_open_graphs(old self)
  claim terminates

  @pool.refine(@query, @collection, edit @cutoff, budget)
}

// Raises or lowers the limit, and spends no budget. Every graph keeps its bounds and its progress,
// and one that was settled may be open again.
pub fn Selection.set_limit(edit self, limit: Limit) {
  claim @limit == limit and @is_about(old @query, old @collection, old @costs)
  claim @steps() == (old self).steps() and identical(@pool.searches, old @pool.searches)
  claim every index in 0..@collection.size { @bounds(index) == (old self).bounds(index) }

  if limit == @limit { return }
  @pool.reconsider()
  @cutoff.limit = limit
  @limit = limit
}

// How much budget has been spent in all.
pub spec fn Selection.steps(self) -> Int { @pool.steps() }

// A graph that was within or beyond has had no more steps, and has the same bounds.
pub spec fn Selection.has_spent_on_open_graphs(self, before: Selection) -> Bool {
  @collection.size == before.collection.size and every index in 0..@collection.size {
    before.verdict(index) == :open
      or @pool.steps_on(index) == before.pool.steps_on(index)
        and @bounds(index) == before.bounds(index)
  }
}

// It's about the same graphs and limit, and no graph's bounds are looser.
pub spec fn Selection.is_tighter_than(self, before: Selection) -> Bool {
  @pool.is_tighter_than(before.pool) and @limit == before.limit
}

// These are just the graphs that have this verdict, with their bounds, in order of index.
pub spec fn Selection.lists(self, all: [Match], wanted: Verdict) -> Bool {
  (every found in all {
    found.index < @collection.size
      and found.bounds == @bounds(found.index)
      and found.bounds.verdict(@limit) == wanted
  })
    and (every index in 0..@collection.size {
      @verdict(index) != wanted or any found in all { found.index == index }
    })
    and every at in 1..all.size { all[at - 1].index < all[at].index }
}

pub spec fn Selection.is_about(self, query: Graph, collection: [Graph], costs: Costs) -> Bool {
  @pool.is_about(query, collection, costs)
}

pub spec fn Selection.pair(self, index: Int) -> Pair {
  require 0 <= index < @collection.size

  @pool.pair(index)
}
