// The search for one pair's distance. Its tables and scratch space are passed in, so that a
// collection can afford a search for each of its graphs.

import ./bounds { Bounds }
import ./passes { Pass }
import ./problems { Problem }
import ./relaxations { Relaxation }

pub type Search {
  pub readonly bounds: Bounds,
  pub readonly best: List<Size?>,  // The rows' partners that cost `bounds.upper`.
  pass: Pass,
}

// Starts from the assignment of all the nodes' neighborhoods.
pub fn Search.new(problem: Problem, edit relaxation: Relaxation) -> Search {
  relaxation.solve(problem, [])
  best = relaxation.partners
  first = Bounds { lower: relaxation.bound(problem), upper: problem.cost(best) }
  Search { bounds: first, best, pass: Pass(first.lower, first.upper) }
}

// Spends one unit of budget.
pub fn Search.step(edit self, problem: Problem, edit relaxation: Relaxation) {
  @pass.visit(problem, edit relaxation)
  @offer(problem, relaxation.partners)
  if @pass.expand(problem, relaxation, @bounds.upper) is some(lower) and lower > @bounds.lower {
    @bounds = Bounds { ..@bounds, lower }
  }
}

// Keeps a correspondence if it's the cheapest so far.
fn Search.offer(edit self, problem: Problem, partners: [Size?]) {
  cost = problem.cost(partners)
  if cost >= @bounds.upper { return }
  @bounds = Bounds { ..@bounds, upper: cost }
  @best = partners
}
