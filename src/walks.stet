// Lowers the upper bound by simulated annealing: a random walk among correspondences that grows
// less willing to make things worse. Branch and bound finds the best one in the end, but on all but
// the smallest graphs it spends its budget near the top of its tree.

import random { Rng }
import ./correspondences { are_inverse, inverse }
import ./problems { Problem }
import ./tiers { Tier }

// These were tuned on random molecules and dense graphs. Temperatures are in units of `Walk.scale`.
const hot = 0.25
const cold = 0.08
const first_round_steps = 8
const guided_share = 0.8
const real_share = 0.25  // So much of a tier's round, at its end, goes by the real prices.

// The walk cools in rounds. Each starts from the best correspondence and is longer than the last,
// so that it suits any budget without knowing it.
pub type Walk {
  pub readonly partners: List<Size?> = [],
  owners: List<Size?> = [],  // Each column's row.
  rng: Rng = random.new(0),  // The seed is fixed, so that answers repeat.
  level: Size = 0,           // This round's tier. The real prices come after the last one.
  scale: F64 = 0.0,
  round_steps: Size = 0,
  steps_left: Size = 0,
}

pub fn Walk.new() -> Walk { Walk {} }

// Tries about one move for each pair of a row and a column. No correspondence is cheaper than
// `best` by more than `room`.
pub fn Walk.step(edit self, problem: Problem, tiers: [Tier], best: [Size?], room: Int) {
  spec is_sound = (old self).suits(problem) and problem.allows(best)
  claim if is_sound { @suits(problem) and problem.allows(@partners) }

  if @steps_left == 0 { @start_round(problem, tiers, best, room) }
  @steps_left -= 1
  temperature = @scale * (cold + (hot - cold) * F64(@steps_left) / F64(@round_steps))

  // A modest price may be worth paying where the real one isn't, so the real ones end the round.
  if tiers.get(@level) is some(tier) and F64(@steps_left) > real_share * F64(@round_steps) {
    @sweep(tier.problem, temperature)
  } else {
    @sweep(problem, temperature)
  }
}

fn Walk.sweep(edit self, problem: Problem, temperature: F64) {
  claim @follows_from(old self)

  for _ in 0..problem.columns.size {
    for row in 0..problem.rows.size { @try_move(problem, row, @propose(problem, row), temperature) }
  }
}

fn Walk.start_round(edit self, problem: Problem, tiers: [Tier], best: [Size?], room: Int) {
  @round_steps = max(@round_steps + @round_steps / 2, first_round_steps)
  @steps_left = @round_steps
  @level = next_level(@level, tiers, room)
  @scale = typical_swing(if tiers.get(@level) is some(tier) { tier.problem } else { problem })
  @partners = best
  @owners = inverse(best, problem.columns.size)
}

// Rounds go down through the tiers, and then start again from the highest prices that there's still
// room to save. So once the bounds are closer than a dear price, it no longer heats the walk.
fn next_level(level: Size, tiers: [Tier], room: Int) -> Size {
  highest = tiers.count(tier => tier.least_cut_price <= room)
  if level == 0 { highest } else { min(level - 1, highest) }
}

// Roughly how much a move changes the cost: a link's saving, times the root of a node's links.
fn typical_swing(problem: Problem) -> F64 {
  var links = 0, savings = 0.0
  for neighbors in problem.rows.neighbors {
    links += neighbors.size
    for neighbor in neighbors { savings += F64(problem.best_link_saving(neighbor.kind)) }
  }

  if links == 0 {
    0.0
  } else {
    savings / F64(links) * (F64(links) / F64(problem.rows.size)).sqrt()
  }
}

// Picks a column for a row, or none. Most are next to a neighbor's column, where a link lines up.
fn Walk.propose(edit self, problem: Problem, row: Size) -> Size? {
  if @rng.chance(guided_share)
      and @rng.choice(problem.rows.neighbors[row]) is some(near_row)
      and @partners[near_row.node] is some(column)
      and @rng.choice(problem.columns.neighbors[column]) is some(near_column) {
    return near_column.node
  }

  column = @rng.below(problem.columns.size + 1)
  if column < problem.columns.size { column } else { none }
}

// Gives a row the target, and gives the target's row the column that this frees.
fn Walk.try_move(edit self, problem: Problem, row: Size, target: Size?, temperature: F64) {
  claim @follows_from(old self)

  source = @partners[row]
  if source == target { return }
  displaced = if target is some(column) { @owners[column] } else { none }

  var gain = @reassign(problem, row, target)
  if displaced is some(other) { gain += @reassign(problem, other, source) }

  if gain >= 0 or F64(gain) > temperature * @rng.float().ln() {
    if source is some(column) { @owners[column] = displaced }
    if target is some(column) { @owners[column] = row }
  } else {
    @partners[row] = source
    if displaced is some(other) { @partners[other] = target }
  }
}

// Changes a row's partner, and returns how much more is now saved. Halfway through a move two rows
// share a column, which is harmless, since a column has no link to itself.
fn Walk.reassign(edit self, problem: Problem, row: Size, partner: Size?) -> Int {
  before = replace(edit @partners[row], partner)
  @saving(problem, row, partner) - @saving(problem, row, before)
}

fn Walk.saving(self, problem: Problem, row: Size, partner: Size?) -> Int {
  column = partner else return 0
  var total = problem.node_saving(row, column)
  for neighbor in problem.rows.neighbors[row] {
    if @partners[neighbor.node] is some(other) {
      total += problem.link_saving(neighbor.kind, problem.columns.kind(column, other))
    }
  }

  total
}

pub spec fn Walk.suits(self, problem: Problem) -> Bool {
  @steps_left == 0 or @is_under_way(problem)
}

spec fn Walk.is_under_way(self, problem: Problem) -> Bool {
  @partners.size == problem.rows.size
    and @owners.size == problem.columns.size
    and are_inverse(@partners, @owners)
}

// Moves keep a correspondence a correspondence, whichever prices they go by.
spec fn Walk.follows_from(self, before: Walk) -> Bool {
  @partners.size == before.partners.size
    and @owners.size == before.owners.size
    and if are_inverse(before.partners, before.owners) { are_inverse(@partners, @owners) }
}
