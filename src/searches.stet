// The search for one pair's distance. Its tables and scratch space are passed in, so that a
// collection can afford a search for each of its graphs.

import ./bounds { Bounds }
import ./problems { Problem }
import ./relaxations { Relaxation }

pub type Search {
  pub readonly bounds: Bounds,
  pub readonly best: List<Size?>,  // The rows' partners that cost `bounds.upper`.
}

// Starts from the assignment of all the nodes' neighborhoods.
pub fn Search.new(problem: Problem, edit relaxation: Relaxation) -> Search {
  relaxation.solve(problem, [])
  best = relaxation.partners
  Search { bounds: Bounds { lower: relaxation.bound(problem), upper: problem.cost(best) }, best }
}
