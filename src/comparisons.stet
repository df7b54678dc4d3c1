// The distance between two graphs.

import ./alignments { Alignment }
import ./bounds { Bounds, Limit, Verdict }
import ./correspondences { are_inverse, inverse }
import ./costs { Costs }
import ./distances { Pair }
import ./graphs { Graph }
import ./pair_tables { PairTables }
import ./problems { Problem }
import ./relaxations { Relaxation }
import ./savings
import ./searches { Findings, Search }

// No edit turns a directed graph into an undirected one, or the other way around.
pub data MixedDirections {}

pub MixedDirections is Shown {
  fn text(self) -> Text { "a directed graph can't be compared with an undirected one" }
}

pub type Comparison {
  pub readonly first: Graph,
  pub readonly second: Graph,
  // The tables may be far larger than the graphs, so all that's made from this shares them.
  pub readonly costs: Frozen<Costs>,
  tables: PairTables,
  search: Search,
  relaxation: Relaxation,
  // What the comparison that this was turned around from had found. If prices differ by direction,
  // that may be more than this one could tell it back.
  turned_from: Findings? = none,
}
  claim @tables.problem.is_for(@first, @second, @costs) and @search.is_right_for(@tables.problem)
  claim if @turned_from is some(earlier) { earlier.are_right_for(@pair().turned_around()) }

pub fn start(take first: Graph, take second: Graph, take costs: Costs) -> Comparison
    fails MixedDirections {
  claim fails == (first.direction != second.direction)
  claim if succeeds {
    identical(result.pair(), Pair { first, second, costs }) and result.steps() == 0
  }

  if first.direction != second.direction { fail MixedDirections {} }
  assign(first, second, Frozen.of(costs))
}

// Makes the first assignment.
fn assign(take first: Graph, take second: Graph, take costs: Frozen<Costs>) -> Comparison {
  require first.direction == second.direction
  claim identical(result.pair(), Pair { first, second, costs }) and result.steps() == 0

  tables = PairTables(first, second, costs)
  var relaxation = Relaxation()
  search = Search(tables.problem, edit relaxation)
  Comparison { first, second, costs, tables, search, relaxation }
}

// Carries on a search that was begun for these graphs and costs. If this were `pub`, every program
// that imports the package would have to prove its condition again, and so the whole search.
internal fn resume(
  take first: Graph,
  take second: Graph,
  take costs: Frozen<Costs>,
  take tables: PairTables,
  take search: Search,
) -> Comparison {
  proved require tables.problem.is_for(first, second, costs), search.is_right_for(tables.problem)

  Comparison { first, second, costs, tables, search, relaxation: Relaxation() }
}

pub fn Comparison.bounds(self) -> Bounds {
  // No correspondence costs less than the lower bound, and one costs exactly the upper bound.
  claim @pair().has_bounds(result) by {
    searches.bounds_are_true(@search, @tables.problem, @pair())
  }

  @search.bounds
}

// Searches for up to `budget` more steps, and returns how many it took, which is fewer only if the
// distance is now exact.
pub fn Comparison.refine(edit self, budget: Size) -> Size {
  claim identical(@pair(), (old self).pair())
  claim @bounds().is_within((old self).bounds())
  claim result == @steps() - (old self).steps() and result <= budget
  claim result == budget or @bounds().is_exact()
  claim if (old self).bounds().is_exact() { result == 0 }

  var spent: Size = 0
  while spent < budget and not @search.bounds.is_exact() {
    @search.step(@tables, edit @relaxation)
    spent += 1
  }

  spent
}

// Says whether the distance is known to be within the limit or beyond it, and spends no budget.
pub fn Comparison.verdict(self, limit: Limit) -> Verdict {
  claim result == @bounds().verdict(limit)

  @search.bounds.verdict(limit)
}

// Searches for up to `budget` more steps, and returns how many it took. It stops at the first step
// that shows the distance to be within the limit or beyond it.
pub fn Comparison.refine_toward(edit self, limit: Limit, budget: Size) -> Size {
  claim identical(@pair(), (old self).pair())
  claim @bounds().is_within((old self).bounds())
  claim result == @steps() - (old self).steps() and result <= budget
  claim result == budget or @verdict(limit) != :open
  claim if (old self).verdict(limit) != :open { result == 0 }

  var spent: Size = 0
  while spent < budget and @verdict(limit) == :open {
    @search.step(@tables, edit @relaxation)
    spent += 1
  }

  spent
}

// Returns the best correspondence so far, and its edits, which cost `bounds().upper`.
pub fn Comparison.alignment(self) -> Alignment {
  // The edits turn the first graph into the second, and cost exactly the upper bound.
  claim result.gives(@first, @second) and alignments.total(result.edits, @costs) == @bounds().upper

  claim result.correspondence == @correspondence()

  // So a caller who checks them finds the same.
  claim if result.turns(@first, @second) returns does_turn { does_turn }
  claim if result.cost(@costs) returns total { total == @bounds().upper }

  alignments.align(@first, @second, @costs, @correspondence())
}

// Returns the comparison from the second graph to the first, at the same prices, and spends no
// budget. It matches the same nodes, unless it has a cheaper correspondence.
pub fn Comparison.turned_around(self) -> Comparison {
  spec pair = @pair().turned_around()
  claim identical(result.pair(), pair) and result.steps() == 0

  // It knows all that a new comparison would, and all that the one that this came from did.
  claim if start(@second, @first, @costs) returns anew { result.bounds().is_within(anew.bounds()) }
  claim if @bounds_turned_from() is some(earlier) { result.bounds().is_within(earlier) }
  claim result.bounds_turned_from() == @bounds()

  claim are_inverse(@correspondence(), result.correspondence())
    or result.bounds().upper < pair.cost(inverse(@correspondence(), @second.nodes.size))

  // If every two parts save the same both ways, each bound just moves by what rebuilding costs.
  spec shift = savings.shift(@pair())
  claim if savings.never_gains_by_turning(@pair()) {
    result.bounds().lower >= @bounds().lower + shift
  }

  claim if savings.never_gains_by_turning(pair) { result.bounds().upper <= @bounds().upper + shift }

  var back = assign(@second, @first, @costs)
  if @turned_from is some(earlier) { back.recall(earlier) }
  back.match_as(self)
  back.bound_by(self)
  proof searches.findings_outlast_tables(@search, @tables.problem, @pair())
  Comparison { ..back, turned_from: @search.findings() }
}

// Takes both bounds from an earlier search in the same direction.
fn Comparison.recall(edit self, earlier: Findings) {
  proved require earlier.are_right_for(@pair())
  claim @has_learned_for_free(old self) and @bounds().is_within(earlier.bounds)

  @search.take_best(@tables.problem, earlier.best, earlier.patience)
  @search.take_lower(earlier.bounds.lower, earlier.pace)
}

// Matches the same nodes as the comparison in the other direction, unless that's dearer.
fn Comparison.match_as(edit self, there: Comparison) {
  proved require identical(@pair(), there.pair().turned_around())
  claim @has_learned_for_free(old self)
  claim are_inverse(there.correspondence(), @correspondence())
    or @bounds().upper < @pair().cost(inverse(there.correspondence(), @first.nodes.size))
  claim if savings.never_gains_by_turning(@pair()) {
    @bounds().upper <= there.bounds().upper + savings.shift(there.pair())
  }

  matched = inverse(there.correspondence(), @first.nodes.size)
  partners = @tables.problem.partners(matched)
  proof problems.price_is_cost(@tables.problem, @pair(), partners, matched)
  proof if savings.never_gains_by_turning(@pair()) {
    savings.way_back_saves_no_more(@pair(), matched, there.correspondence())
  }

  @search.take_best(@tables.problem, partners, there.search.patience)
}

// Prices may differ by direction, so the other direction's lower bound needn't be true of this one.
// But it caps what any correspondence saves, where matching two parts saves what it costs to remove
// one and add the other, less the relabeling. If no two labels save more here than there, that cap
// stands, and the bound just moves by the difference in what it costs to rebuild the graph.
fn Comparison.bound_by(edit self, there: Comparison) {
  proved require identical(@pair(), there.pair().turned_around())
  claim @has_learned_for_free(old self)
  claim @bounds().upper == (old self).bounds().upper and @search.best == (old self).search.best
  claim if savings.never_gains_by_turning(there.pair()) {
    @bounds().lower >= there.bounds().lower + savings.shift(there.pair())
  }

  if not savings.are_no_greater_back(there.first, there.second, @costs) { return }
  most_saved = there.tables.problem.rebuild_cost - there.bounds().lower
  lower = @tables.problem.rebuild_cost - most_saved
  proof savings.floor_turns_around(there.pair(), there.bounds().lower)
  proof searches.floor_is_true(@tables.problem, @pair(), lower)
  @search.take_lower(lower, there.search.pace())
}

// The best correspondence so far, without its edits.
internal fn Comparison.correspondence(self) -> List<Size?> {
  claim @tables.problem.restates(@search.best, result)
  claim @pair().allows(result) and @pair().cost(result) == @bounds().upper

  correspondence = @tables.problem.correspondence(@search.best)
  proof problems.price_is_cost(@tables.problem, @pair(), @search.best, correspondence)
  correspondence
}

pub spec fn Comparison.pair(self) -> Pair { Pair { first: @first, second: @second, costs: @costs } }

// How much budget has been spent in all.
pub spec fn Comparison.steps(self) -> Int { @search.steps }

pub spec fn Comparison.bounds_turned_from(self) -> Bounds? { @turned_from?.bounds }

// It's about the same pair and knows no less, but has spent no step.
spec fn Comparison.has_learned_for_free(self, before: Comparison) -> Bool {
  identical(@pair(), before.pair())
    and @steps() == before.steps()
    and @bounds().is_within(before.bounds())
}
