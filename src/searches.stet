// The search for one pair's distance. Its tables and scratch space are passed in, so that a
// collection can afford a search for each of its graphs.

import ./bounds { Bounds }
import ./choices { is_floor }
import ./distances { Pair }
import ./paces { Pace }
import ./pair_tables { PairTables }
import ./passes { Pass }
import ./problems { Problem }
import ./relaxations { Relaxation }
import ./walks { Walk }

// One step in so many is the walk's, and the rest are branch and bound's. The walk gets fewer once
// the upper bound has stood for a long time, since it's then probably the distance.
const eager_walk_period = 4
const idle_walk_period = 32
const least_patience = 256

pub type Search {
  pub readonly bounds: Bounds,
  pub readonly best: List<Size?>,  // The rows' partners that cost `bounds.upper`.
  pass: Pass,
  walk: Walk = Walk(),
  pub readonly steps: Int = 0,
  pub readonly patience: Int = least_patience,  // The last step at which the walk is eager.
}

// What a search has learned about its pair, which a new search of that pair can start from.
pub data Findings { bounds: Bounds, best: List<Size?>, patience: Int, pace: Pace }

// Starts from the assignment of all the nodes' neighborhoods.
pub fn Search.new(problem: Problem, edit relaxation: Relaxation) -> Search {
  claim result.is_right_for(problem) and result.steps == 0

  relaxation.solve(problem, [])
  best = relaxation.partners
  first = Bounds { lower: relaxation.bound(problem), upper: problem.cost(best) }
  Search { bounds: first, best, pass: Pass(first.lower, first.upper) }
}

// Spends one unit of budget.
pub fn Search.step(edit self, tables: PairTables, edit relaxation: Relaxation) {
  claim @bounds.is_within(old @bounds) and @steps == old @steps + 1
  claim if (old self).is_right_for(tables.problem) { @is_right_for(tables.problem) }

  period = if @is_idle() { idle_walk_period } else { eager_walk_period }
  if @steps % period == 0 { @wander(tables) } else { @branch(tables.problem, edit relaxation) }
  @steps += 1
}

fn Search.is_idle(self) -> Bool { @steps > @patience }

fn Search.wander(edit self, tables: PairTables) {
  @walk.step(tables.problem, tables.tiers, @best, @bounds.upper - @bounds.lower)
  @offer(tables.problem, @walk.partners)
}

fn Search.branch(edit self, problem: Problem, edit relaxation: Relaxation) {
  @pass.visit(problem, edit relaxation)
  @offer(problem, relaxation.partners)
  if @pass.expand(problem, relaxation, @bounds.upper) is some(lower) and lower > @bounds.lower {
    @bounds = Bounds { ..@bounds, lower }
  }
}

// Keeps a correspondence if it's the cheapest so far.
fn Search.offer(edit self, problem: Problem, partners: [Size?]) {
  cost = problem.cost(partners)
  if cost >= @bounds.upper { return }
  @bounds = Bounds { ..@bounds, upper: cost }
  @best = partners
  @patience = max(@patience, least_patience + 8 * @steps)
}

pub fn Search.pace(self) -> Pace { @pass.pace }

pub fn Search.findings(self) -> Findings {
  Findings { bounds: @bounds, best: @best, patience: @patience, pace: @pace() }
}

// Keeps a correspondence that was found elsewhere, unless it has a cheaper one. The walk gets the
// patience that it had there, or it would give up almost at once.
pub fn Search.take_best(edit self, problem: Problem, partners: [Size?], patience: Int) {
  claim @bounds.is_within(old @bounds) and @steps == old @steps

  spec is_sound = (old self).is_right_for(problem) and problem.allows(partners)
  claim if is_sound { @is_right_for(problem) }
  claim if is_sound { @best == partners or @bounds.upper < problem.price(partners) }

  if problem.cost(partners) == @bounds.upper { @best = partners } else { @offer(problem, partners) }
  @patience = patience
}

// Keeps a lower bound that was found elsewhere, unless it has a higher one. The pace that reached
// it comes too, since learning that again from long passes would cost more than starting anew.
pub fn Search.take_lower(edit self, lower: Int, pace: Pace) {
  claim @bounds == Bounds { ..old @bounds, lower: max(lower, old @bounds.lower) }
  claim @best == old @best and @steps == old @steps
  claim every problem: Problem {
    if (old self).is_right_for(problem) and is_floor(problem, [], lower) { @is_right_for(problem) }
  }

  if lower < @bounds.lower { return }
  @bounds = Bounds { ..@bounds, lower }
  @pass = Pass(lower, @bounds.upper, pace)
}

// The bounds are true of this problem, and the search can carry on with it.
pub spec fn Search.is_right_for(self, problem: Problem) -> Bool {
  opaque

  are_true(problem, @bounds, @best)
    and @pass.is_ready(problem, @bounds.upper)
    and @walk.suits(problem)
}

// They're true of any tables for this pair.
pub spec fn Findings.are_right_for(self, pair: Pair) -> Bool {
  every problem: Problem {
    if problem.is_for(pair.first, pair.second, pair.costs) { are_true(problem, @bounds, @best) }
  }
}

// Nothing costs less than the lower bound, and the best correspondence costs the upper bound.
spec fn are_true(problem: Problem, known: Bounds, best: [Size?]) -> Bool {
  is_floor(problem, [], known.lower) and problem.allows(best) and problem.price(best) == known.upper
}

pub proof fn findings_outlast_tables(search: Search, own: Problem, pair: Pair) {
  require own.is_for(pair.first, pair.second, pair.costs), search.is_right_for(own)
  claim search.findings().are_right_for(pair)

  bounds_are_true(search, own, pair)
  prove every problem: Problem {
    if problem.is_for(pair.first, pair.second, pair.costs) {
      are_true(problem, search.bounds, search.best)
    }
  } by {
    problems.prices_agree(own, problem, pair, search.best)
  }
}

// Bounds that are true of the tables are true of the graphs.
pub proof fn bounds_are_true(search: Search, problem: Problem, pair: Pair) {
  require problem.is_for(pair.first, pair.second, pair.costs), search.is_right_for(problem)
  claim pair.has_bounds(search.bounds)

  problems.each_price_is_a_cost(problem, pair, search.best)
  prove every restated: List<Size?> {
    if pair.allows(restated) { pair.cost(restated) >= search.bounds.lower }
  } by {
    problems.each_cost_is_a_price(problem, pair, restated)
  }
}

// A lower bound that's true of the graphs is true of the tables.
pub proof fn floor_is_true(problem: Problem, pair: Pair, least: Int) {
  require problem.is_for(pair.first, pair.second, pair.costs), pair.costs_at_least(least)
  claim is_floor(problem, [], least)

  prove every partners: List<Size?> {
    if problem.allows(partners) { problem.price(partners) >= least }
  } by {
    problems.each_price_is_a_cost(problem, pair, partners)
  }
}
