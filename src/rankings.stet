// The graphs of a collection that are nearest to a query.

import ./bounds { Bounds }
import ./comparisons { Comparison, MixedDirections }
import ./costs { Costs }
import ./distances { Pair }
import ./graphs { Graph }
import ./problems { Problem }
import ./relaxations { Relaxation }
import ./searches { Search }
import ./standings { Standings }
import ./tiers { Tier, tiers_of }

// The graphs that are in doubt take turns of this many steps, so that a hard one can't starve the
// rest. It's enough to make building a graph's tables a small part of its turn.
const turn_steps = 64

// A graph's index in the collection, and the bounds on its distance from the query.
pub data Match { index: Size, bounds: Bounds }

pub type Ranking {
  pub readonly query: Graph,
  pub readonly collection: List<Graph>,
  pub readonly costs: Costs,
  searches: List<Search>,
  standings: Standings,
  waiting: Deque<Size>,  // The graph whose turn it is stays at the front.
  turn: Turn? = none,
  relaxation: Relaxation,
}
  claim @searches.size == @collection.size and @standings.bounds.size == @collection.size
  claim every index, search in @searches { search.bounds == @standings.bounds[index] }
  // No graph that's in doubt leaves the queue, and no other has the turn.
  claim every index in 0..@collection.size {
    not @standings.doubts(index) or @waiting.items().has(index)
  }
  claim if @turn is some(turn) { has_turn(@standings, @waiting, turn.index) }
  // Each graph's search suits the tables that are built anew for its turn, and has true bounds.
  claim every graph in @collection { graph.direction == @query.direction }
  claim every index, search in @searches {
    search.is_right_for(Problem(@query, @collection[index], @costs))
  }
  claim if @turn is some(turn) { @has_problem(turn.index, turn.problem) }
  claim every index, search in @searches {
    Pair { first: @query, second: @collection[index], costs: @costs }.has_bounds(search.bounds)
  }

// Only the graph that's being refined has its tables in memory.
type Turn { index: Size, problem: Problem, tiers: List<Tier>, steps_left: Size }
  where steps_left > 0

pub fn start(
  take query: Graph,
  take collection: List<Graph>,
  take costs: Costs,
  count: Size,
) -> Ranking fails MixedDirections {
  claim fails == any graph in collection { graph.direction != query.direction }
  claim if succeeds {
    result.is_about(query, collection, costs) and result.steps() == 0
  }

  claim if succeeds { result.nearest().size == min(count, old collection.size) }

  if collection.any(graph => graph.direction != query.direction) { fail MixedDirections {} }

  var relaxation = Relaxation(), all = List<Search>()
  for done, graph in collection {
    invariant all.size == done

    problem = Problem(query, graph, costs)
    search = Search(problem, edit relaxation)
    proof searches.bounds_are_true(search, problem, Pair { first: query, second: graph, costs })
    all.push(search)
  }

  table = Standings(all.map(search => search.bounds), count)
  waiting = first_queue(table.bounds)
  Ranking { query, collection, costs, searches: all, standings: table, waiting, relaxation }
}

// The likeliest graphs go first, since their upper bounds rule others out.
fn first_queue(all: [Bounds]) -> Deque<Size> {
  claim every index in 0..all.size { result.items().has(index) }

  var order = List.filled_by(all.size, index => Size(index)), waiting = Deque<Size>()
  order.sort_by_int(index => all[index].lower)
  for at, index in order {
    invariant waiting.items() == order[..at]

    waiting.push_back(index)
  }

  waiting
}

// The graphs with the least upper bounds, nearest first. They're only a best guess unless
// `is_exact`.
pub fn Ranking.nearest(self) -> List<Match> {
  claim every found in result {
    found.index < @collection.size
      and found.bounds == @bounds(found.index)
      and @pair(found.index).has_bounds(found.bounds)
  }

  // Each one has the least upper bound of the graphs that aren't listed before it.
  claim result.all_distinct(found => found.index)
  claim every place, found in result {
    every other in 0..@collection.size {
      (found.bounds.upper, found.index) <= (@bounds(other).upper, other)
        or any earlier in 0..place { result[earlier].index == other }
    }
  }

  @standings.leaders.map(index => Match { index, bounds: @bounds(index) })
}

// Whether the bounds prove that `nearest` has the right graphs in the right order, with a tie going
// to the lower index. That may be proved before their distances are.
pub fn Ranking.is_exact(self) -> Bool { @standings.is_exact() }

pub fn Ranking.bounds(self, index: Size) -> Bounds {
  require index < @collection.size
  claim @pair(index).has_bounds(result)

  @standings.bounds[index]
}

// Returns a copy of the query's comparison with one graph, which has the edits and can be refined
// further.
pub fn Ranking.comparison(self, index: Size) -> Comparison {
  require index < @collection.size
  claim identical(result.pair(), @pair(index)) and result.bounds() == @bounds(index)

  comparisons.resume(@query, @collection[index], @costs, @searches[index])
}

// Searches for up to `budget` more steps in all, and returns how many it took, which is fewer only
// if the ranking is now exact.
pub fn Ranking.refine(edit self, budget: Size) -> Size {
  claim @is_tighter_than(old self)
  claim result == @steps() - (old self).steps() and result <= budget
  claim result == budget or @is_exact()
  claim if (old self).is_exact() { result == 0 }

  // A graph gets no budget if the bounds already show that as many as were asked for are nearer.
  claim every index in 0..@collection.size {
    if (old self).standings.is_ruled_out(index) { @steps_on(index) == (old self).steps_on(index) }
  } by {
    standings.ruled_out_is_not_in_doubt(old @standings, index)
  }

  claim terminates

  proof standings.exact_unless_in_doubt(@standings)
  var spent: Size = 0
  while spent < budget {
    decreases budget - spent
    invariant @has_spent_on_doubts(old self)

    turn = @turn.take() else { @next_turn() else break }
    spent += @take_turn(turn, budget - spent)
  }

  spent
}

fn Ranking.next_turn(edit self) -> Turn? {
  claim if result is some(turn) { has_turn(@standings, @waiting, turn.index) } else { @is_exact() }
  claim if result is some(turn) { @has_problem(turn.index, turn.problem) }

  while @waiting.first() is some(index) {
    decreases @waiting.size

    if @standings.is_in_doubt(index) {
      return Turn {
        index,
        problem: Problem(@query, @collection[index], @costs),
        tiers: tiers_of(@query, @collection[index], @costs),
        steps_left: turn_steps,
      }
    }

    _ = @waiting.pop_front()
  }

  none
}

// Refines one graph until it's no longer in doubt, or its turn or the budget runs out.
fn Ranking.take_turn(edit self, take turn: Turn, budget: Size) -> Size {
  proved require budget > 0, @turn is none, has_turn(@standings, @waiting, turn.index)
  proved require @has_problem(turn.index, turn.problem)
  claim @is_tighter_than(old self)
  claim result == @steps() - (old self).steps() and 0 < result <= budget
  claim @has_spent_on_doubts(old self)

  index = turn.index
  steps = min(budget, turn.steps_left)
  for step in 0..steps {
    // The graph is still in doubt at each step, and no other has been refined.
    invariant has_turn(@standings, @waiting, index)
    invariant @has_spent_on_doubts(old self)

    before = @standings.bounds[index]
    @step(index, turn.problem, turn.tiers)
    if @standings.bounds[index] != before and not @standings.is_in_doubt(index) {
      _ = @waiting.pop_front()
      return step + 1
    }
  }

  if steps == turn.steps_left {
    _ = @waiting.pop_front()
    @waiting.push_back(index)
  } else {
    turn.steps_left -= steps
    @turn = turn
  }

  steps
}

// This is the only place where a ranking spends its budget.
fn Ranking.step(edit self, index: Size, problem: Problem, tiers: [Tier]) {
  proved require @turn is none, has_turn(@standings, @waiting, index)
  proved require @has_problem(index, problem)
  claim @is_tighter_than(old self) and @steps() == (old self).steps() + 1
  claim @has_spent_on_doubts(old self)

  @searches[index].step(problem, tiers, edit @relaxation)
  proof searches.bounds_are_true(@searches[index], problem, (old self).pair(index))
  if @searches[index].bounds != @standings.bounds[index] {
    @standings.tighten(index, @searches[index].bounds)
  }
}

// How much budget has been spent in all.
pub spec fn Ranking.steps(self) -> Int { @searches.sum(search => search.steps) }

spec fn Ranking.steps_on(self, index: Int) -> Int { @searches.get(index)?.steps else 0 }

// A graph that wasn't in doubt still isn't, and has had no more steps.
spec fn Ranking.has_spent_on_doubts(self, before: Ranking) -> Bool {
  every index in 0..@collection.size {
    before.standings.doubts(index)
      or not @standings.doubts(index) and @steps_on(index) == before.steps_on(index)
  }
}

// It's about the same graphs, no graph's bounds are looser, and as many are listed.
pub spec fn Ranking.is_tighter_than(self, before: Ranking) -> Bool {
  @is_about(before.query, before.collection, before.costs)
    and @standings.leaders.size == before.standings.leaders.size
    and every index in 0..@collection.size { @bounds(index).is_within(before.bounds(index)) }
}

pub spec fn Ranking.is_about(self, query: Graph, collection: [Graph], costs: Costs) -> Bool {
  identical(@query, query) and identical(@collection, collection) and identical(@costs, costs)
}

pub spec fn Ranking.pair(self, index: Int) -> Pair {
  require 0 <= index < @collection.size

  Pair { first: @query, second: @collection[index], costs: @costs }
}

// These are the tables for the graph at this index.
spec fn Ranking.has_problem(self, index: Int, problem: Problem) -> Bool {
  @collection.get(index) is some(graph)
    and graph.direction == @query.direction
    and problem.is_for(@query, graph, @costs)
    and identical(problem, Problem(@query, graph, @costs))
}

spec fn has_turn(table: Standings, waiting: Deque<Size>, index: Size) -> Bool {
  waiting.items().first() == index and table.doubts(index) and not table.is_ruled_out(index)
}
