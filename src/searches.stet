// The search for one pair's distance. Its tables and scratch space are passed in, so that a
// collection can afford a search for each of its graphs.

import ./bounds { Bounds }
import ./passes { Pass }
import ./problems { Problem }
import ./relaxations { Relaxation }
import ./walks { Walk }

// One step in so many is the walk's, and the rest are branch and bound's. The walk gets fewer once
// the upper bound has stood for a long time, since it's then probably the distance.
const eager_walk_period = 4
const idle_walk_period = 32
const least_patience = 256

pub type Search {
  pub readonly bounds: Bounds,
  pub readonly best: List<Size?>,  // The rows' partners that cost `bounds.upper`.
  pass: Pass,
  walk: Walk = Walk(),
  pub readonly steps: Int = 0,
  improved_at: Int = 0,  // The step that found `best`.
}

// Starts from the assignment of all the nodes' neighborhoods.
pub fn Search.new(problem: Problem, edit relaxation: Relaxation) -> Search {
  relaxation.solve(problem, [])
  best = relaxation.partners
  first = Bounds { lower: relaxation.bound(problem), upper: problem.cost(best) }
  Search { bounds: first, best, pass: Pass(first.lower, first.upper) }
}

// Spends one unit of budget.
pub fn Search.step(edit self, problem: Problem, edit relaxation: Relaxation) {
  claim @bounds.is_within(old @bounds) and @steps == old @steps + 1

  is_idle = @steps > least_patience + 8 * @improved_at
  period = if is_idle { idle_walk_period } else { eager_walk_period }
  if @steps % period == 0 { @wander(problem) } else { @branch(problem, edit relaxation) }
  @steps += 1
}

fn Search.wander(edit self, problem: Problem) {
  @walk.step(problem, @best)
  @offer(problem, @walk.partners)
}

fn Search.branch(edit self, problem: Problem, edit relaxation: Relaxation) {
  @pass.visit(problem, edit relaxation)
  @offer(problem, relaxation.partners)
  if @pass.expand(problem, relaxation, @bounds.upper) is some(lower) and lower > @bounds.lower {
    @bounds = Bounds { ..@bounds, lower }
  }
}

// Keeps a correspondence if it's the cheapest so far.
fn Search.offer(edit self, problem: Problem, partners: [Size?]) {
  cost = problem.cost(partners)
  if cost >= @bounds.upper { return }
  @bounds = Bounds { ..@bounds, upper: cost }
  @best = partners
  @improved_at = @steps
}
