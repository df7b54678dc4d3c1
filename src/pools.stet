// A search for each graph of a collection, and the turns in which they share a budget. The pool's
// owner keeps the graphs, and says which graphs still want budget.

import ./bounds { Bounds }
import ./comparisons { Comparison, MixedDirections }
import ./costs { Costs }
import ./distances { Pair }
import ./graphs { Graph }
import ./pair_tables { PairTables }
import ./problems { Problem }
import ./relaxations { Relaxation }
import ./searches { Search }

// The graphs take turns of this many steps, so that a hard one can't starve the rest. It's enough
// to make building a graph's tables a small part of its turn.
const turn_steps = 64

// A graph's index in the collection, and the bounds on its distance from the query.
pub data Match { index: Size, bounds: Bounds }

pub type Pool {
  pub readonly costs: Frozen<Costs>,  // The comparisons that are taken from the pool share these.
  pub readonly searches: List<Search>,
  waiting: Deque<Size>,          // A graph goes to the back as its turn begins.
  passed_over: List<Size> = [],  // These reached the front, in this order, and wanted no budget.
  turn: Turn? = none,
  relaxation: Relaxation,
}
  claim every index in @waiting.items() { index < @searches.size }
  claim every index in @passed_over { index < @searches.size }
  claim every index in 0..@searches.size { @waiting.items().has(index) or @passed_over.has(index) }
  claim if @turn is some(turn) { turn.index < @searches.size }

// Only the graph that's being refined has its tables in memory.
type Turn { index: Size, tables: PairTables, steps_left: Size } where steps_left > 0

// Makes each graph's first assignment.
pub fn start(query: Graph, collection: [Graph], costs: Costs) -> Pool fails MixedDirections {
  claim fails == any graph in collection { graph.direction != query.direction }
  claim if succeeds {
    result.is_right_for(query, collection)
      and identical(result.costs.value, costs)
      and result.steps() == 0
  }

  claim if succeeds {
    every index in 0..collection.size { result.is_waiting(index) and not result.has_turn(index) }
  }

  if collection.any(graph => graph.direction != query.direction) { fail MixedDirections {} }

  var relaxation = Relaxation(), all = List<Search>()
  for done, graph in collection {
    invariant all.size == done

    problem = Problem(query, graph, costs)
    search = Search(problem, edit relaxation)
    proof searches.bounds_are_true(search, problem, Pair { first: query, second: graph, costs })
    all.push(search)
  }

  waiting = first_queue(all.map(search => search.bounds))
  Pool { costs: Frozen.of(costs), searches: all, waiting, relaxation }
}

// The likeliest graphs go first, since their upper bounds rule others out.
fn first_queue(all: [Bounds]) -> Deque<Size> {
  claim every index in 0..all.size { result.items().has(index) }
  claim every index in result.items() { index < all.size }

  var order = List.filled_by(all.size, index => Size(index)), waiting = Deque<Size>()
  order.sort_by_int(index => all[index].lower)
  for at, index in order {
    invariant waiting.items() == order[..at]

    waiting.push_back(index)
  }

  waiting
}

// Returns a copy of the query's comparison with one graph.
internal fn Pool.comparison(self, query: Graph, collection: [Graph], index: Size) -> Comparison {
  proved require @is_right_for(query, collection), index < collection.size
  claim identical(result.pair(), Pair { first: query, second: collection[index], costs: @costs })
  claim result.bounds() == @searches[index].bounds

  comparisons.resume(query, collection[index], @costs, @searches[index])
}

// Spends one step on the graph whose turn it is, and returns its index, or none if no graph wants
// budget. `wants_budget` is only asked between turns, so call `end_turn` if this step changes its
// answer.
internal fn Pool.step(
  edit self,
  query: Graph,
  collection: [Graph],
  wants_budget: pure fn(Size, Bounds) -> Bool,
) -> Size? {
  proved require @is_right_for(query, collection)
  claim @is_right_for(query, collection) and identical(@costs, old @costs)
  claim @steps() == (old self).steps() + Int(result is not none)

  // The step goes to a graph that wants it or is in its turn, and no other graph's search changes.
  claim if result is some(index) {
    index < collection.size
      and @searches[index].bounds.is_within((old @searches)[index].bounds)
      and ((old self).has_turn(index) or wants_budget(index, (old @searches)[index].bounds))
  }

  claim every index in 0..collection.size {
    result == index or identical(@searches[index], (old @searches)[index]) and not @has_turn(index)
  }

  // A graph that wants budget stays in the queue, and then some graph gets the step.
  claim every index, search in old @searches {
    if (old self).is_waiting(index) and wants_budget(index, search.bounds) {
      @is_waiting(index) and result is not none
    }
  }

  turn = @turn.take() else try @next_turn(query, collection, wants_budget)
  index = turn.index
  @searches[index].step(turn.tables, edit @relaxation)
  spec pair = Pair { first: query, second: collection[index], costs: @costs }
  proof searches.bounds_are_true(@searches[index], turn.tables.problem, pair)
  if turn.steps_left > 1 { @turn = Turn { ..turn, steps_left: turn.steps_left - 1 } }
  index
}

// Whether any graph in the queue wants budget. Those that don't are soon passed over, so this
// seldom asks about many.
internal fn Pool.has_waiting(self, wants_budget: pure fn(Size) -> Bool) -> Bool {
  claim result == any index in @waiting.items() { wants_budget(index) }

  @waiting.any(index => wants_budget(index))
}

pub fn Pool.end_turn(edit self) { @turn = none }

// Has every graph asked again whether it wants budget. Those that were passed over have waited
// longest, so they go in front, and no pattern of calls can keep one from its turn.
pub fn Pool.reconsider(edit self) {
  claim identical(@searches, old @searches)
  claim every index in 0..@searches.size { @is_waiting(index) and not @has_turn(index) }

  @end_turn()
  while @passed_over.pop() is some(index) { @waiting.push_front(index) }
}

// The next turn goes to the graph that has waited longest, of those that want budget.
fn Pool.next_turn(
  edit self,
  query: Graph,
  collection: [Graph],
  wants_budget: pure fn(Size, Bounds) -> Bool,
) -> Turn? {
  while @waiting.pop_front() is some(index) {
    decreases @waiting.size

    if wants_budget(index, @searches[index].bounds) {
      @waiting.push_back(index)
      tables = PairTables(query, collection[index], @costs)
      return Turn { index, tables, steps_left: turn_steps }
    }

    @passed_over.push(index)
  }

  none
}

// How much budget has been spent in all.
pub spec fn Pool.steps(self) -> Int { @searches.sum(search => search.steps) }

pub spec fn Pool.steps_on(self, index: Int) -> Int { @searches.get(index)?.steps else 0 }

pub spec fn Pool.is_waiting(self, index: Int) -> Bool { @waiting.items().has(index) }

pub spec fn Pool.has_turn(self, index: Int) -> Bool { @turn is some(turn) and turn.index == index }

// Each graph's search suits the tables that are built anew for its turn, and has true bounds.
pub spec fn Pool.is_right_for(self, query: Graph, collection: [Graph]) -> Bool {
  @searches.size == collection.size
    and (every index, graph in collection {
      graph.direction == query.direction
        and @searches[index].is_right_for(Problem(query, graph, @costs))
        and Pair { first: query, second: graph, costs: @costs }.has_bounds(@searches[index].bounds)
    })
    and if @turn is some(turn) {
      turn.tables.problem.is_for(query, collection[turn.index], @costs)
        and identical(turn.tables.problem, Problem(query, collection[turn.index], @costs))
    }
}
