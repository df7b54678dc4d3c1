// Raises the lower bound by branch and bound, in passes that each go deeper than the last.
//
// A pass searches depth first through the branches whose bounds are within its threshold, and puts
// off the others. When it ends, nothing that it hasn't seen can cost less than the least of
// those. A best-first search would repeat less, but would fill memory as the budget grew.

import ./choices { Choice, is_floor }
import ./paces { Pace }
import ./problems { Problem }
import ./relaxations { Branch, Relaxation }

pub type Pass {
  threshold: Int,
  steps: Int = 0,
  path: List<Choice> = [],
  pending: List<Pending> = [],  // The next to be searched is last.
  least_deferred: Int,          // This is never above the upper bound that the pass began with.
  pub readonly pace: Pace,
}

// A branch, which follows the first `depth` choices of the path.
type Pending { depth: Size, branch: Branch }

pub fn Pass.new(lower: Int, upper: Int, pace: Pace = Pace()) -> Pass {
  claim result.is_at_start()

  Pass { threshold: lower + pace.margin, least_deferred: upper, pace }
}

// Solves the relaxation for the pass's next branch. A call of `expand` has to follow.
pub fn Pass.visit(edit self, problem: Problem, edit relaxation: Relaxation) {
  claim every upper: Int {
    if (old self).is_ready(problem, upper) {
      @is_visiting(problem, relaxation, upper) and problem.allows(relaxation.partners)
    }
  }

  if @pending.pop() is some(next) {
    proof unfold next.branch.is_sound(problem, @before(next))
    @path.truncate(next.depth)
    @path.push(next.branch.choice)
    prove if (old self).is_sound(problem) {
      every each in @pending { @before(each) == (old self).before(each) }
    }
  }

  relaxation.solve(problem, @path)
  @steps += 1
}

// Splits the branch that was just visited. `upper` has to count the completion that was found
// there.
//
// If that ends the pass, it begins the next, and returns a bound that no correspondence is under.
pub fn Pass.expand(edit self, problem: Problem, relaxation: Relaxation, upper: Int) -> Int? {
  spec was_visiting = (old self).is_visiting(problem, relaxation, upper)
  claim if was_visiting { @is_ready(problem, upper) }
  claim if was_visiting and result is some(lower) { is_floor(problem, [], lower) }

  @split(problem, relaxation, upper)
  while @pending.last() is some(next) and next.branch.bound >= upper {
    invariant if was_visiting { @is_sound(problem) and @misses_nothing(problem, upper) }

    proof if was_visiting {
      relaxations.below_branch(problem, @before(next), next.branch)
    }

    _ = @pending.pop()
  }

  if not @pending.is_empty() { return none }

  // With nothing pending, a cheapest correspondence is in a branch that was beaten or deferred.
  lower = min(@least_deferred, upper)
  @pace.end_pass(@steps)
  self = Pass(lower, upper, @pace)
  lower
}

fn Pass.split(edit self, problem: Problem, relaxation: Relaxation, upper: Int) {
  claim if (old self).is_visiting(problem, relaxation, upper) {
    @is_sound(problem) and @misses_nothing(problem, upper)
  }

  bound = relaxation.bound(problem)
  if @admit(bound, upper) {
    branches = relaxation.branches(problem, min(upper, @threshold + problem.unit))
    prove every branch in branches {
      if branch.is_sound(problem, @path) {
        every least: Int {
          least > branch.bound or is_floor(problem, @path + [branch.choice], least)
        }
      }
    }

    @push(branches, upper)
  }
}

// Adds the branches that are admitted, so that the most promising is searched first.
fn Pass.push(edit self, branches: [Branch], upper: Int) {
  claim @least_deferred <= old @least_deferred, (old @pending).is_prefix_of(@pending)
  claim @are_admitted(@pending[old @pending.size..], branches, upper)

  start = @pending.size
  for branch in branches {
    invariant @least_deferred <= old @least_deferred, (old @pending).is_prefix_of(@pending)

    if @admit(branch.bound, upper) { @pending.push(Pending { depth: @path.size, branch }) }
  }

  @pending[start..].sort_by(each => -each.branch.bound)
}

// Says whether a branch is searched in this pass, and notes its bound if it's left for a later one.
fn Pass.admit(edit self, bound: Int, upper: Int) -> Bool {
  if bound >= upper { return false }
  if bound <= @threshold { return true }
  @pace.observe(bound, @least_deferred)
  @least_deferred = min(@least_deferred, bound)
  false
}

pub spec fn Pass.is_at_start(self) -> Bool { @pending.is_empty() and @path.is_empty() }

// What's true between steps.
pub spec fn Pass.is_ready(self, problem: Problem, upper: Int) -> Bool {
  @is_at_start()
    or not @pending.is_empty() and @is_sound(problem) and @misses_nothing(problem, upper)
}

// What's true between `visit` and `expand`, when the path counts as one more pending branch.
pub spec fn Pass.is_visiting(self, problem: Problem, relaxation: Relaxation, upper: Int) -> Bool {
  relaxation.is_solved(problem, @path) and @is_sound(problem) and every least: Int {
    @accounts_for(problem, upper, least) or not is_floor(problem, @path, least)
  }
}

spec fn Pass.misses_nothing(self, problem: Problem, upper: Int) -> Bool {
  every least: Int { @accounts_for(problem, upper, least) }
}

// If some correspondence costs less than this, and it's too cheap to be among the branches that
// were beaten or deferred, then a pending branch has one that does.
spec fn Pass.accounts_for(self, problem: Problem, upper: Int, least: Int) -> Bool {
  is_floor(problem, [], least) or least > min(@least_deferred, upper) or any each in @pending {
    not is_floor(problem, @before(each) + [each.branch.choice], least)
  }
}

// Each pending branch has a true bound, and the path to it is kept until it's visited.
spec fn Pass.is_sound(self, problem: Problem) -> Bool {
  (every each in @pending {
    each.depth <= @path.size and each.branch.is_sound(problem, @before(each))
  })
    and every later in 0..@pending.size {
      every earlier in 0..later { @pending[earlier].depth <= @pending[later].depth }
    }
}

spec fn Pass.before(self, each: Pending) -> [Choice] { @path[..min(each.depth, @path.size)] }

// What's added is all of the branches, but for those that are beaten or deferred.
spec fn Pass.are_admitted(self, added: [Pending], branches: [Branch], upper: Int) -> Bool {
  (every each in added { each.depth == @path.size and branches.has(each.branch) })
    and every branch in branches {
      branch.bound >= min(@least_deferred, upper) or any each in added { each.branch == branch }
    }
}
