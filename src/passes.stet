// Raises the lower bound by branch and bound, in passes that each go deeper than the last.
//
// A pass searches depth first through the branches whose bounds are within its threshold, and puts
// off the others. When it ends, nothing that it hasn't seen can cost less than the least of
// those. A best-first search would repeat less, but would fill memory as the budget grew.
//
// A branch that mirrors one that the pass has finished is dropped, so that like parts aren't tried
// in every order.

import ./choices as choosing { Choice, is_floor }
import ./mirrors { Mirrors, stands_in }
import ./paces { Pace }
import ./problems { Problem }
import ./relaxations { Branch, Relaxation }

pub type Pass {
  threshold: Int,
  steps: Int = 0,
  path: List<Choice> = [],
  pending: List<Pending> = [],  // The next to be searched is last.
  finished: List<Finished> = [],
  mirrors: Mirrors? = none,  // These are worked out when they're first needed.
  least_deferred: Int,       // This is never above the upper bound that the pass began with.
  pub readonly pace: Pace,
}

// A branch, which follows the first `depth` choices of the path.
type Pending { depth: Size, branch: Branch }

// A branch off the path with nothing left in it to search, in this pass.
type Finished { depth: Size, choice: Choice }

pub fn Pass.new(lower: Int, upper: Int, pace: Pace = Pace()) -> Pass {
  claim result.is_at_start()

  Pass { threshold: lower + pace.margin, least_deferred: upper, pace }
}

// Solves the relaxation for the pass's next branch. A call of `expand` has to follow.
pub fn Pass.visit(edit self, problem: Problem, edit relaxation: Relaxation) {
  claim every upper: Int {
    if (old self).is_ready(problem, upper) {
      @is_visiting(problem, relaxation, upper) and problem.allows(relaxation.partners)
    }
  }

  if @pending.pop() is some(next) {
    proof unfold next.branch.is_sound(problem, @path_to(next.depth))
    @path.push(next.branch.choice)
    prove every depth in 0..@path.size { @path[..depth] == (old @path)[..depth] }
  }

  relaxation.solve(problem, @path)
  @steps += 1
}

// Splits the branch that was just visited. `upper` has to count the completion that was found
// there.
//
// If that ends the pass, it begins the next, and returns a bound that no correspondence is under.
pub fn Pass.expand(edit self, problem: Problem, relaxation: Relaxation, upper: Int) -> Int? {
  spec was_visiting = (old self).is_visiting(problem, relaxation, upper)
  claim if was_visiting { @is_ready(problem, upper) }
  claim if was_visiting and result is some(lower) { is_floor(problem, [], lower) }

  @split(problem, relaxation, upper)
  while @pending.last() is some(next) {
    invariant if was_visiting { @is_sound(problem) and @misses_nothing(problem, upper) }

    @go_back(next.depth)
    if next.branch.bound < upper and not @is_mirrored(problem, next.branch.choice) { return none }
    proof if was_visiting { relaxations.below_branch(problem, @path, next.branch) }
    proof choosing.floor_outlasts_choices(problem, @path, next.branch.choice)
    _ = @pending.pop()
  }

  // With nothing pending, a cheapest correspondence is in a branch that was beaten or deferred.
  lower = min(@least_deferred, upper)
  @pace.end_pass(@steps)
  self = Pass { ..Pass(lower, upper, @pace), mirrors: @mirrors.take() }
  lower
}

// Cuts the path back to this depth, and so finishes the branch that it took there.
fn Pass.go_back(edit self, depth: Size) {
  claim @pending == old @pending and @least_deferred == old @least_deferred
  claim @path.size == min(depth, old @path.size)
  claim every problem: Problem {
    every upper: Int {
      if (old self).is_sound(problem)
          and (old self).misses_nothing(problem, upper)
          and @pending.last()?.depth == depth {
        @is_sound(problem) and @misses_nothing(problem, upper)
      }
    }
  }

  choice = @path.get(depth) else return
  @finished.retain(each => each.depth <= depth)
  @finished.push(Finished { depth, choice })
  @path.truncate(depth)
  prove every earlier in 0..=depth { @path[..earlier] == (old @path)[..earlier] }
  prove @path + [choice] == (old @path)[..depth + 1]
}

// Whether all that could follow from adding this choice to the path mirrors a finished branch.
fn Pass.is_mirrored(edit self, problem: Problem, choice: Choice) -> Bool {
  claim identical(self, Pass { ..old self, mirrors: @mirrors })
  claim if result {
    any each in @finished {
      each.depth <= @path.size and stands_in(problem, @path[..each.depth], each.choice, choice)
    }
  }

  if @finished.is_empty() { return false }
  mirrors = @mirrors.take() else Mirrors(problem)
  found =
    @finished.any(each => mirrors.is_mirror(problem, @path[..each.depth], each.choice, choice))
  @mirrors = mirrors
  found
}

fn Pass.split(edit self, problem: Problem, relaxation: Relaxation, upper: Int) {
  claim if (old self).is_visiting(problem, relaxation, upper) {
    @is_sound(problem) and @misses_nothing(problem, upper)
  }

  bound = relaxation.bound(problem)
  if @admit(bound, upper) {
    branches = relaxation.branches(problem, min(upper, @threshold + problem.unit))
    prove every branch in branches {
      if branch.is_sound(problem, @path) {
        every least: Int {
          least > branch.bound or is_floor(problem, @path + [branch.choice], least)
        }
      }
    }

    @push(branches, upper)
  }
}

// Adds the branches that are admitted, so that the most promising is searched first.
fn Pass.push(edit self, branches: [Branch], upper: Int) {
  claim @least_deferred <= old @least_deferred, (old @pending).is_prefix_of(@pending)
  claim @are_admitted(@pending[old @pending.size..], branches, upper)

  start = @pending.size
  for branch in branches {
    invariant @least_deferred <= old @least_deferred, (old @pending).is_prefix_of(@pending)

    if @admit(branch.bound, upper) { @pending.push(Pending { depth: @path.size, branch }) }
  }

  @pending[start..].sort_by(each => -each.branch.bound)
}

// Says whether a branch is searched in this pass, and notes its bound if it's left for a later one.
fn Pass.admit(edit self, bound: Int, upper: Int) -> Bool {
  if bound >= upper { return false }
  if bound <= @threshold { return true }
  @pace.observe(bound, @least_deferred)
  @least_deferred = min(@least_deferred, bound)
  false
}

pub spec fn Pass.is_at_start(self) -> Bool {
  @pending.is_empty() and @path.is_empty() and @finished.is_empty()
}

// What's true between steps.
pub spec fn Pass.is_ready(self, problem: Problem, upper: Int) -> Bool {
  @is_at_start()
    or @pending.last()?.depth == @path.size
      and @is_sound(problem)
      and @misses_nothing(problem, upper)
}

// What's true between `visit` and `expand`, when the path counts as one more pending branch.
pub spec fn Pass.is_visiting(self, problem: Problem, relaxation: Relaxation, upper: Int) -> Bool {
  relaxation.is_solved(problem, @path)
    and @is_sound(problem)
    and @has_finished(problem, upper)
    and every least: Int {
      every depth in 0..=@path.size {
        @accounts_for(problem, upper, depth, least) or not is_floor(problem, @path, least)
      }
    }
}

spec fn Pass.misses_nothing(self, problem: Problem, upper: Int) -> Bool {
  @has_finished(problem, upper) and every least: Int {
    every depth in 0..=@path.size { @accounts_for(problem, upper, depth, least) }
  }
}

// If some correspondence that follows the path to this depth costs less than `least`, and it's too
// cheap to be among the branches that were beaten or deferred, then a pending branch from there on
// has one that does.
spec fn Pass.accounts_for(self, problem: Problem, upper: Int, depth: Size, least: Int) -> Bool {
  is_floor(problem, @path_to(depth), least)
    or least > min(@least_deferred, upper)
    or any each in @pending {
      each.depth >= depth
        and not is_floor(problem, @path_to(each.depth) + [each.branch.choice], least)
    }
}

// All that's in a finished branch is as dear as those that were beaten or deferred.
spec fn Pass.has_finished(self, problem: Problem, upper: Int) -> Bool {
  every each in @finished {
    each.depth <= @path.size and every least: Int {
      least > min(@least_deferred, upper)
        or is_floor(problem, @path_to(each.depth) + [each.choice], least)
    }
  }
}

// Each pending branch has a true bound, and the path to it is kept until it's visited.
spec fn Pass.is_sound(self, problem: Problem) -> Bool {
  (every each in @pending {
    each.depth <= @path.size and each.branch.is_sound(problem, @path_to(each.depth))
  })
    and every later in 0..@pending.size {
      every earlier in 0..later { @pending[earlier].depth <= @pending[later].depth }
    }
}

spec fn Pass.path_to(self, depth: Size) -> [Choice] { @path[..min(depth, @path.size)] }

// What's added is all of the branches, but for those that are beaten or deferred.
spec fn Pass.are_admitted(self, added: [Pending], branches: [Branch], upper: Int) -> Bool {
  (every each in added { each.depth == @path.size and branches.has(each.branch) })
    and every branch in branches {
      branch.bound >= min(@least_deferred, upper) or any each in added { each.branch == branch }
    }
}
