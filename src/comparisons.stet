// The distance between two graphs.

import ./alignments { Alignment }
import ./bounds { Bounds, Limit, Verdict }
import ./correspondences { inverse }
import ./costs { Costs }
import ./distances { Pair }
import ./graphs { Graph }
import ./problems { Problem }
import ./relaxations { Relaxation }
import ./savings
import ./searches { Search }
import ./tiers { Tier, tiers_of }

// No edit turns a directed graph into an undirected one, or the other way around.
pub data MixedDirections {}

pub MixedDirections is Shown {
  fn text(self) -> Text { "a directed graph can't be compared with an undirected one" }
}

pub type Comparison {
  pub readonly first: Graph,
  pub readonly second: Graph,
  pub readonly costs: Costs,
  problem: Problem,
  tiers: List<Tier>,
  search: Search,
  relaxation: Relaxation,
  // The search that this was turned around from. If prices differ by direction, it may know more
  // about its own direction than this one can.
  turned_from: Search? = none,
}
  claim @problem.is_for(@first, @second, @costs) and @search.is_right_for(@problem)

pub fn start(take first: Graph, take second: Graph, take costs: Costs) -> Comparison
    fails MixedDirections {
  claim fails == (first.direction != second.direction)
  claim if succeeds {
    identical(result.pair(), Pair { first, second, costs }) and result.steps() == 0
  }

  if first.direction != second.direction { fail MixedDirections {} }
  assign(first, second, costs)
}

// Makes the first assignment.
fn assign(take first: Graph, take second: Graph, take costs: Costs) -> Comparison {
  require first.direction == second.direction

  problem = Problem(first, second, costs)
  tiers = tiers_of(first, second, costs)
  var relaxation = Relaxation()
  search = Search(problem, edit relaxation)
  Comparison { first, second, costs, problem, tiers, search, relaxation }
}

// Carries on a search that was begun for these graphs and costs. If this were `pub`, every program
// that imports the package would have to prove its condition again, and so the whole search.
internal fn resume(
  take first: Graph,
  take second: Graph,
  take costs: Costs,
  take search: Search,
) -> Comparison {
  proved require first.direction == second.direction,
    search.is_right_for(Problem(first, second, costs))

  problem = Problem(first, second, costs)
  tiers = tiers_of(first, second, costs)
  Comparison { first, second, costs, problem, tiers, search, relaxation: Relaxation() }
}

pub fn Comparison.bounds(self) -> Bounds {
  // No correspondence costs less than the lower bound, and one costs exactly the upper bound.
  claim @pair().has_bounds(result) by { searches.bounds_are_true(@search, @problem, @pair()) }

  @search.bounds
}

// Searches for up to `budget` more steps, and returns how many it took, which is fewer only if the
// distance is now exact.
pub fn Comparison.refine(edit self, budget: Size) -> Size {
  claim identical(@pair(), (old self).pair())
  claim @bounds().is_within((old self).bounds())
  claim result == @steps() - (old self).steps() and result <= budget
  claim result == budget or @bounds().is_exact()
  claim if (old self).bounds().is_exact() { result == 0 }

  var spent: Size = 0
  while spent < budget and not @search.bounds.is_exact() {
    @search.step(@problem, @tiers, edit @relaxation)
    spent += 1
  }

  spent
}

// Says whether the distance is known to be within the limit or beyond it, and spends no budget.
pub fn Comparison.verdict(self, limit: Limit) -> Verdict {
  claim result == @bounds().verdict(limit)

  @search.bounds.verdict(limit)
}

// Searches for up to `budget` more steps, and returns how many it took. It stops at the first step
// that shows the distance to be within the limit or beyond it.
pub fn Comparison.refine_toward(edit self, limit: Limit, budget: Size) -> Size {
  claim identical(@pair(), (old self).pair())
  claim @bounds().is_within((old self).bounds())
  claim result == @steps() - (old self).steps() and result <= budget
  claim result == budget or @verdict(limit) != :open
  claim if (old self).verdict(limit) != :open { result == 0 }

  var spent: Size = 0
  while spent < budget and @verdict(limit) == :open {
    @search.step(@problem, @tiers, edit @relaxation)
    spent += 1
  }

  spent
}

// Returns the best correspondence so far, and its edits, which cost `bounds().upper`.
pub fn Comparison.alignment(self) -> Alignment {
  // The edits turn the first graph into the second, and cost exactly the upper bound.
  claim result.gives(@first, @second) and alignments.total(result.edits, @costs) == @bounds().upper

  // So a caller who checks them finds the same.
  claim if result.turns(@first, @second) returns does_turn { does_turn }
  claim if result.cost(@costs) returns total { total == @bounds().upper }

  correspondence = @problem.correspondence(@search.best)
  proof problems.price_is_cost(@problem, @pair(), @search.best, correspondence)
  alignments.align(@first, @second, @costs, correspondence)
}

// Returns the comparison from the second graph to the first, at the same prices, and spends no
// budget. It matches the same nodes, unless it has a cheaper correspondence.
pub fn Comparison.turned_around(self) -> Comparison {
  var back = assign(@second, @first, @costs)
  back.turned_from = @search
  if @turned_from is some(earlier) {
    back.search.take_best(back.problem, earlier, earlier.best)
    back.search.take_lower(earlier, earlier.bounds.lower)
  }

  matched = inverse(@problem.correspondence(@search.best), @second.nodes.size)
  back.search.take_best(back.problem, @search, back.problem.partners(matched))

  // Prices may differ by direction, so a lower bound needn't be true of the way back. But it limits
  // what any correspondence saves, and that limit stands if no part saves more there.
  if savings.are_no_greater_back(@first, @second, @costs) {
    most_saved = @problem.rebuild_cost - @search.bounds.lower
    back.search.take_lower(@search, back.problem.rebuild_cost - most_saved)
  }

  back
}

pub spec fn Comparison.pair(self) -> Pair { Pair { first: @first, second: @second, costs: @costs } }

// How much budget has been spent in all.
pub spec fn Comparison.steps(self) -> Int { @search.steps }
