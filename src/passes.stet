// Raises the lower bound by branch and bound, in passes that each go deeper than the last.
//
// A pass searches depth first through the branches whose bounds are within its threshold, and only
// counts the others. When it ends, nothing that it hasn't seen can cost less than the least of
// those. A best-first search would repeat less, but would fill memory as the budget grew.

import ./choices { Choice }
import ./problems { Problem }
import ./relaxations { Branch, Relaxation }

const bucket_count = 32

pub type Pass {
  threshold: Int,
  steps: Int = 0,
  path: List<Choice> = [],
  pending: List<Pending> = [],  // The next to be searched is last.
  // The branches that were over the threshold are counted by how far over.
  bucket_width: Int,
  deferred: [Int; bucket_count] = [0; bucket_count],
  least_deferred: Int,  // This is never above the upper bound that the pass began with.
}

// A branch, which follows the first `depth` choices of the path.
type Pending { depth: Size, branch: Branch }

pub fn Pass.new(threshold: Int, upper: Int) -> Pass {
  Pass {
    threshold,
    bucket_width: max(upper - threshold, 1).ceil_div(bucket_count),
    least_deferred: upper,
  }
}

// Solves the relaxation for the pass's next branch. A call of `expand` has to follow.
pub fn Pass.visit(edit self, problem: Problem, edit relaxation: Relaxation) {
  if @pending.pop() is some(next) {
    @path.truncate(next.depth)
    @path.push(next.branch.choice)
  }

  relaxation.solve(problem, @path)
  @steps += 1
}

// Splits the branch that was just visited. `upper` has to count the completion that was found
// there.
//
// If that ends the pass, it begins the next, and returns a bound that no correspondence is under.
pub fn Pass.expand(edit self, problem: Problem, relaxation: Relaxation, upper: Int) -> Int? {
  if @admit(relaxation.bound(problem), upper) {
    start = @pending.size
    for branch in relaxation.branches(problem, min(upper, @threshold + problem.unit)) {
      if @admit(branch.bound, upper) { @pending.push(Pending { depth: @path.size, branch }) }
    }

    @pending[start..].sort_by(each => -each.branch.bound)
  }

  while @pending.last() is some(next) and next.branch.bound >= upper { _ = @pending.pop() }
  if not @pending.is_empty() { return none }

  lower = min(@least_deferred, upper)
  self = Pass(max(@next_threshold(), lower), upper)
  lower
}

// Says whether a branch is searched in this pass, and counts it if it's left for a later one.
fn Pass.admit(edit self, bound: Int, upper: Int) -> Bool {
  if bound >= upper { return false }
  if bound <= @threshold { return true }
  @deferred[(bound - @threshold - 1) / @bucket_width] += 1
  @least_deferred = min(@least_deferred, bound)
  false
}

// Lets in enough branches to double the work, so that the repeats cost no more than the last pass.
fn Pass.next_threshold(self) -> Int {
  var admitted = 0, threshold = @threshold
  for count in @deferred {
    admitted += count
    threshold += @bucket_width
    if admitted >= @steps { break }
  }

  threshold
}
