// A search for each graph of a collection, and the turns in which they share a budget until a goal
// is settled.

import ./bounds { Bounds }
import ./comparisons { Comparison, MixedDirections }
import ./costs { Costs }
import ./distances { Pair }
import ./goals { Goal }
import ./graphs { Graph }
import ./pair_tables { PairTables }
import ./problems { Problem }
import ./relaxations { Relaxation }
import ./searches { Search }

// The graphs take turns of this many steps, so that a hard one can't starve the rest. It's enough
// to make building a graph's tables a small part of its turn.
const turn_steps = 64

// A graph's index in the collection, and the bounds on its distance from the query.
pub data Match { index: Size, bounds: Bounds }

pub type Pool {
  graphs: Graphs,
  costs: Frozen<Costs>,  // The comparisons that are taken from the pool share these.
  pub readonly searches: List<Search>,
  waiting: Deque<Size>,          // A graph goes to the back as its turn begins.
  passed_over: List<Size> = [],  // These reached the front, in this order, and wanted no budget.
  turn: Turn? = none,
  relaxation: Relaxation,
}
  claim are_right_for(@searches, @graphs.query, @graphs.collection, @costs)
  claim every index in @waiting.items() { index < @searches.size }
  claim every index in @passed_over { index < @searches.size }
  claim every index in 0..@searches.size { @waiting.items().has(index) or @passed_over.has(index) }
  claim if @turn is some(turn) { @has_tables_for(turn) }

// Only claims can read these. The pool's owner has the graphs as public fields, and a copy would
// double their memory, so it lends them to the two calls that need them.
type Graphs { query: ProofOnly<Graph>, collection: ProofOnly<List<Graph>> }

fn Graphs.new(query: Graph, collection: [Graph]) -> Graphs {
  Graphs { query: proof_only(query), collection: proof_only(collection) }
}

// Only the graph that's being refined has its tables in memory.
type Turn { index: Size, tables: PairTables, steps_left: Size } where steps_left > 0

// Makes each graph's first assignment.
pub fn start(query: Graph, collection: [Graph], costs: Costs) -> Pool fails MixedDirections {
  claim fails == any graph in collection { graph.direction != query.direction }
  claim if succeeds {
    result.is_about(query, collection, costs)
      and result.steps() == 0
      and result.is_open_to_any_goal()
  }

  if collection.any(graph => graph.direction != query.direction) { fail MixedDirections {} }

  var relaxation = Relaxation(), all = List<Search>()
  for graph in collection {
    problem = Problem(query, graph, costs)
    search = Search(problem, edit relaxation)
    proof searches.bounds_are_true(search, problem, Pair { first: query, second: graph, costs })
    all.push(search)
  }

  Pool {
    graphs: Graphs(query, collection),
    costs: Frozen.of(costs),
    waiting: first_queue(all.map(search => search.bounds)),
    searches: all,
    relaxation,
  }
}

// The likeliest graphs go first, since their upper bounds rule others out.
fn first_queue(all: [Bounds]) -> Deque<Size> {
  claim every index in 0..all.size { result.items().has(index) }
  claim every index in result.items() { index < all.size }

  var order = List.filled_by(all.size, index => Size(index)), waiting = Deque<Size>()
  order.sort_by_int(index => all[index].lower)
  for at, index in order {
    invariant waiting.items() == order[..at]

    waiting.push_back(index)
  }

  waiting
}

pub fn Pool.bounds(self) -> List<Bounds> { @searches.map(search => search.bounds) }

// Returns a copy of the query's comparison with one graph.
internal fn Pool.comparison(self, query: Graph, collection: [Graph], index: Size) -> Comparison {
  proved require @has_graphs(query, collection), index < collection.size
  claim identical(result.pair(), @pair(index)) and result.bounds() == @searches[index].bounds

  tables = PairTables(query, collection[index], @costs)
  comparisons.resume(query, collection[index], @costs, tables, @searches[index])
}

// Whether no graph wants budget. Those that don't are soon passed over, so this seldom asks about
// many.
internal fn Pool.has_settled(self, goal: any Goal) -> Bool {
  proved require @serves(goal)
  claim result == every index in 0..@searches.size { not goal.wants_budget(index) }

  not @waiting.any(index => goal.wants_budget(index))
}

// Searches for up to `budget` more steps in all, and returns how many it took, which is fewer only
// if the goal is now settled.
internal fn Pool.refine<G: Goal>(
  edit self,
  query: Graph,
  collection: [Graph],
  edit goal: G,
  budget: Size,
) -> Size {
  proved require @has_graphs(query, collection), @serves(goal)
  claim @serves(goal) and @follows_from(old self, goal, old goal)
  claim result == @steps() - (old self).steps() and result <= budget
  claim result == budget or @has_settled(goal)
  claim if (old self).has_settled(old goal) { result == 0 }
  claim terminates

  var spent: Size = 0
  while spent < budget {
    decreases budget - spent
    invariant @serves(goal) and @follows_from(old self, goal, old goal)

    turn = @turn.take() else @next_turn(query, collection, goal) else break
    @step(turn, edit goal)
    spent += 1
  }

  spent
}

// Spends one step of a turn, which ends early if its graph wants no more.
fn Pool.step<G: Goal>(edit self, take turn: Turn, edit goal: G) {
  proved require @serves(goal), @turn is none, @has_tables_for(turn), goal.wants_budget(turn.index)
  claim @serves(goal) and @steps() == (old self).steps() + 1

  // So a graph that's settled partway through a call of `refine` gets no more of its budget.
  claim @follows_from(old self, goal, old goal)

  index = turn.index
  spec pair = @pair(index)
  before = @searches[index].bounds
  @searches[index].step(turn.tables, edit @relaxation)
  proof searches.bounds_are_true(@searches[index], turn.tables.problem, pair)

  after = @searches[index].bounds
  if after != before {
    goal.learn(index, after)
    if not goal.wants_budget(index) { return }
  }

  if turn.steps_left > 1 { @turn = Turn { ..turn, steps_left: turn.steps_left - 1 } }
}

// The next turn goes to the graph that has waited longest, of those that want budget.
fn Pool.next_turn(edit self, query: Graph, collection: [Graph], goal: any Goal) -> Turn? {
  proved require @has_graphs(query, collection), @serves(goal)
  claim @serves(goal)
  claim if result is some(turn) {
    @has_tables_for(turn) and goal.wants_budget(turn.index)
  } else {
    @has_settled(goal)
  }

  while @waiting.pop_front() is some(index) {
    decreases @waiting.size

    if goal.wants_budget(index) {
      @waiting.push_back(index)
      tables = PairTables(query, collection[index], @costs)
      return Turn { index, tables, steps_left: turn_steps }
    }

    @passed_over.push(index)
  }

  none
}

// Has every graph asked again whether it wants budget, so that the goal may change. Those that were
// passed over have waited longest, so they go in front, and no pattern of calls can keep one from
// its turn.
pub fn Pool.reconsider(edit self) {
  claim identical(@searches, old @searches) and @is_open_to_any_goal()

  @turn = none
  while @passed_over.pop() is some(index) { @waiting.push_front(index) }
}

// How much budget has been spent in all.
pub spec fn Pool.steps(self) -> Int { @searches.sum(search => search.steps) }

pub spec fn Pool.steps_on(self, index: Int) -> Int { @searches.get(index)?.steps else 0 }

pub spec fn Pool.is_about(self, query: Graph, collection: [Graph], costs: Costs) -> Bool {
  @has_graphs(query, collection) and identical(@costs.value, costs)
}

pub spec fn Pool.has_graphs(self, query: Graph, collection: [Graph]) -> Bool {
  identical(@graphs.query, query) and identical(@graphs.collection, collection)
}

pub spec fn Pool.pair(self, index: Int) -> Pair {
  require 0 <= index < @graphs.collection.size

  Pair { first: @graphs.query, second: @graphs.collection[index], costs: @costs }
}

// It's about the same graphs, and no graph's bounds are looser.
pub spec fn Pool.is_tighter_than(self, before: Pool) -> Bool {
  @is_about(before.graphs.query, before.graphs.collection, before.costs)
    and every index, search in @searches { search.bounds.is_within(before.searches[index].bounds) }
}

// The goal knows each graph's bounds. No graph that it wants budget for has left the queue, and no
// other has the turn.
pub spec fn Pool.serves(self, goal: any Goal) -> Bool {
  goal.known().size == @searches.size
    and (every index, search in @searches {
      goal.known()[index] == search.bounds
        and if goal.wants_budget(index) { @waiting.items().has(index) }
    })
    and if @turn is some(turn) { goal.wants_budget(turn.index) }
}

// Every graph is in the queue and none has the turn.
pub spec fn Pool.is_open_to_any_goal(self) -> Bool {
  @turn is none and every index in 0..@searches.size { @waiting.items().has(index) }
}

// Steps only tighten the bounds. A graph that wanted no budget still wants none, and has had none.
pub spec fn Pool.follows_from<G: Goal>(self, before: Pool, goal: G, earlier_goal: G) -> Bool {
  @is_tighter_than(before)
    and goal.asks_the_same_as(earlier_goal)
    and every index, search in @searches {
      earlier_goal.wants_budget(index)
        or not goal.wants_budget(index) and identical(search, before.searches[index])
    }
}

spec fn Pool.has_tables_for(self, turn: Turn) -> Bool {
  turn.index < @graphs.collection.size
    and turn.tables.problem.is_for(@graphs.query, @graphs.collection[turn.index], @costs)
    and identical(
      turn.tables.problem,
      Problem(@graphs.query, @graphs.collection[turn.index], @costs),
    )
}

// Each graph's search suits the tables that are built anew for its turn, and has true bounds.
spec fn are_right_for(all: [Search], query: Graph, collection: [Graph], costs: Costs) -> Bool {
  all.size == collection.size and every index, graph in collection {
    graph.direction == query.direction
      and all[index].is_right_for(Problem(query, graph, costs))
      and Pair { first: query, second: graph, costs }.has_bounds(all[index].bounds)
  }
}
