// Bounds the cost of completing a partial correspondence, by an assignment of local neighborhoods.
//
// Matching a free row with a free column saves at most what these add up to:
// - the two nodes' own saving
// - the savings of their links to the nodes that are matched already
// - half of the most that their other links could save, if those could be paired in any way. The
//   other half is counted at those links' far ends.
// The best assignment of those gains gives both a lower bound and a way to match the free rows.
// The gains are doubled, to keep the halves whole.

part proofs/relaxations, proofs/gains, proofs/branches

import ./assignment { Assignment }
import ./choices as choosing { Choice, are_choices, completes, is_floor }
import ./correspondences { partner_of }
import ./free_nodes { FreeNodes }
import ./mirrors
import ./neighborhoods { is_enough, keeps_free, most_saved, with_free_row, with_free_rows }
import ./problems { Problem }
import ./shares { Shares }
import ./sides { Neighbor }
import ./sums
import ./tables { cell }

// One more choice, and the least that a correspondence with it can cost.
pub data Branch { choice: Choice, bound: Int }

// A solver, and the answer for the latest choices that it was given.
pub type Relaxation {
  pub readonly partners: List<Size?> = [],  // The choices, completed by the assignment.
  rows: FreeNodes = FreeNodes(),
  columns: FreeNodes = FreeNodes(),
  chosen_saving: Int = 0,
  chosen: ProofOnly<List<Size?>> = proof_only([]),  // The partners that the choices alone give.
  gains: List<Int> = [],                            // For each free row and free column.
  total_gain: Int = 0,
  assignment: Assignment = Assignment(),
  // These are scratch space for the neighborhoods.
  shape_gains: List<Int> = [],
  link_gains: List<Int> = [],
  link_assignment: Assignment = Assignment(),
}

pub fn Relaxation.new() -> Relaxation { Relaxation {} }

// No two choices may name the same row or the same column.
pub fn Relaxation.solve(edit self, problem: Problem, choices: [Choice]) {
  claim if are_choices(problem, choices) { completes(problem, choices, @partners) }
  claim if are_choices(problem, choices) { @is_solved(problem, choices) }

  @follow(problem, choices)
  @rows.reset(problem.rows, choices, choice => choice.row)
  @columns.reset(problem.columns, choices, choice => choice.column)
  @compare_shapes(problem)
  @fill_gains(problem)
  @add_chosen_links(problem, choices)

  @total_gain = @assignment.solve(@rows.nodes.size, @columns.nodes.size, @gains)
  @match_free_rows()
}

// Gives the chosen rows their columns, and the others none.
fn Relaxation.follow(edit self, problem: Problem, choices: [Choice]) {
  claim @partners == @chosen, @chosen.size == problem.rows.size
  claim if are_choices(problem, choices) {
    is_just(problem, choices, @chosen)
      and @chosen_saving == problem.rebuild_cost - problem.price(@chosen)
  }

  @partners.clear()
  @partners.grow_by(problem.rows.size, none)
  for choice in choices { @partners[choice.row] = choice.column }

  @chosen = proof_only(@partners)
  @chosen_saving = problem.rebuild_cost - problem.cost(@partners)
}

// Gives each free row the column that it was assigned, unless that loses.
fn Relaxation.match_free_rows(edit self) {
  claim every row, partner in @partners {
    partner == (old @partners)[row] or @is_assigned(row, partner)
  }

  width = @columns.nodes.size
  for at, row in @rows.nodes {
    position = @assignment.column(at)
    if @gains[at * width + position] >= 0 { @partners[row] = @columns.nodes[position] }
  }
}

// No correspondence that keeps the choices costs less than this.
pub fn Relaxation.bound(self, problem: Problem) -> Int {
  claim every choices: List<Choice> {
    if @is_solved(problem, choices) { is_floor(problem, choices, result) }
  } by {
    bound_is_floor(self, problem, choices)
  }

  @bound_after_loss(problem, 0)
}

// Splits the completions by what they do with one free row, of which there has to be one. Some
// cheapest completion is in one of the branches.
pub fn Relaxation.branches(self, problem: Problem, upper: Int) -> List<Branch> {
  claim every choices: List<Choice> {
    if @is_solved(problem, choices) { splits(problem, choices, result) }
  }

  at = @most_constrained_row(problem, upper)
  row = @rows.nodes[at]
  var found = List<Branch>(), harmless_columns = 0
  for position, column in @columns.nodes {
    // A column is only skipped if a free twin stands in for it.
    invariant every done in 0..position { @is_tried(problem, row, @columns.nodes[done], found) }

    harmless_columns += Int(problem.node_saving(row, column) >= 0)

    // This branch would mirror its twin's, so it's never made.
    if problem.earlier_twins[column] is some(twin) and @columns.positions[twin] is not none {
      continue
    }

    bound = @bound_after_loss(problem, @loss(at, position))
    found.push(Branch { choice: Choice { row, column }, bound })
  }

  // If the other rows can't use up the columns that this one loses nothing by, it may as well have
  // one.
  if harmless_columns < @rows.nodes.size {
    bound = @bound_after_loss(problem, @assignment.loss_without(at))
    found.push(Branch { choice: Choice { row, column: none }, bound })
  }

  prove every choices: List<Choice> {
    if @is_solved(problem, choices) { splits(problem, choices, found) }
  } by {
    branches_split(self, problem, choices, at, found)
  }

  found
}

// Returns the position of the free row whose branches leave the least room to get under `upper`.
fn Relaxation.most_constrained_row(self, problem: Problem, upper: Int) -> Size {
  slack = 2 * (upper - @bound(problem))
  var best: Size = 0, least_room = Int.max_value()
  for at in 0..@rows.nodes.size {
    var room = 0
    for position in 0..@columns.nodes.size { room += max(slack - @loss(at, position), 0) }
    if room < least_room {
      least_room = room
      best = at
    }
  }

  best
}

fn Relaxation.loss(self, at: Size, position: Size) -> Int {
  claim result
    == @assignment.row_shares[at] + @assignment.column_shares[position] - @gain(at, position)

  @assignment.loss_with(at, position, @gains[at * @columns.nodes.size + position])
}

fn Relaxation.bound_after_loss(self, problem: Problem, loss: Int) -> Int {
  claim result == @least_price(problem, loss)

  saving = @chosen_saving + (@total_gain - loss).floor_div(2)
  problem.rebuild_cost - saving.floor_div(problem.unit) * problem.unit
}

fn Relaxation.compare_shapes(edit self, problem: Problem) {
  proved require @rows.is_of(problem.rows), @columns.is_of(problem.columns)
  claim are_shape_gains(@shape_gains, problem, @rows, @columns, @rows.kinds_by_shape.size, 0)

  width = @columns.shape_count()
  @shape_gains.clear()
  for a in 0..@rows.shape_count() {
    for b in 0..width {
      invariant @shape_gains.size == a * width + b,
        are_shape_gains(@shape_gains, problem, @rows, @columns, a, b)

      gain = most_saved(
        problem,
        @rows.shape(a),
        @columns.shape(b),
        edit @link_gains,
        edit @link_assignment,
      )
      proof tables.pushing_fills_one_cell(@shape_gains, width, a, b, gain)
      @shape_gains.push(gain)
    }
  }
}

fn Relaxation.fill_gains(edit self, problem: Problem) {
  proved require @columns.is_of(problem.columns)
  claim every at, row in @rows.nodes {
    every position, column in @columns.nodes {
      @gain(at, position) == 2 * problem.for_node(row, column) + @shape_gain(at, position)
    }
  }

  width = @columns.shape_count()
  tables.fill(edit @gains, @rows.nodes.size, @columns.nodes.size, (at, position) => {
    2 * problem.node_saving(@rows.nodes[at], @columns.nodes[position])
      + @shape_gains[@rows.shapes[at] * width + @columns.shapes[position]]
  })
}

fn Relaxation.add_chosen_links(edit self, problem: Problem, choices: [Choice]) {
  proved require @rows.is_of(problem.rows), @columns.is_of(problem.columns)
  claim every at, row in @rows.nodes {
    every position, column in @columns.nodes {
      @gain(at, position)
        == (old self).gain(at, position) + 2 * with_choices(problem, choices, row, column)
    }
  }

  for choice in choices {
    if choice.column is some(column) { @add_matched_links(problem, choice.row, column) }
  }
}

// Adds what each free neighbor of a matched row would save with each free neighbor of its column.
fn Relaxation.add_matched_links(edit self, problem: Problem, row: Size, column: Size) {
  proved require @rows.is_of(problem.rows), @columns.is_of(problem.columns)
  require row < problem.rows.size, column < problem.columns.size
  claim every a, free_row in @rows.nodes {
    every b, free_column in @columns.nodes {
      @gain(a, b)
        == (old self).gain(a, b) + 2 * problem.for_link(row, free_row, column, free_column)
    }
  }

  width = @columns.nodes.size
  near_rows = problem.rows.neighbors[row]
  near_columns = problem.columns.neighbors[column]
  for i, near_row in near_rows {
    invariant every a, free_row in @rows.nodes {
      every b, free_column in @columns.nodes {
        is_done = is_among(near_rows, i, free_row)
          and is_among(near_columns, near_columns.size, free_column)
        @gain(a, b)
          == (old self).gain(a, b)
            + if is_done { 2 * problem.for_link(row, free_row, column, free_column) } else { 0 }
      }
    }

    at = @rows.positions[near_row.node] else continue
    spec start = @gains
    for j, near_column in near_columns {
      invariant every a, free_row in @rows.nodes {
        every b, free_column in @columns.nodes {
          is_done = a == at and is_among(near_columns, j, free_column)
          @gain(a, b)
            == cell(start, width, a, b)
              + if is_done { 2 * problem.for_link(row, free_row, column, free_column) } else { 0 }
        }
      }

      position = @columns.positions[near_column.node] else continue
      spec before = @gains
      @gains[at * width + position] += 2 * problem.link_saving(near_row.kind, near_column.kind)
      proof tables.writing_changes_one_cell(
        before,
        width,
        at,
        position,
        @gains[at * width + position],
      )
      proof unfold cell(before, width, at, position)
    }
  }
}

// All that `solve` has worked out is for this problem and these choices.
pub spec fn Relaxation.is_solved(self, problem: Problem, choices: [Choice]) -> Bool {
  opaque

  @has_free_nodes(problem, choices) and @has_gains(problem, choices) and @has_answer()
}

// Each branch has a true bound, and what's a floor for all of them is one for the choices.
pub spec fn splits(problem: Problem, choices: [Choice], branches: [Branch]) -> Bool {
  opaque

  (every branch in branches { branch.is_sound(problem, choices) }) and every least: Int {
    is_floor(problem, choices, least)
      or any branch in branches { not is_floor(problem, choices + [branch.choice], least) }
  }
}

pub spec fn Branch.is_sound(self, problem: Problem, before: [Choice]) -> Bool {
  opaque

  are_choices(problem, before + [@choice]) and is_floor(problem, before + [@choice], @bound)
}
