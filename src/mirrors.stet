// Keeps the search from trying like parts in every order.
//
// A *swap* is a list that gives each node of one graph its *counterpart*, which is itself if it
// stays. Parts are *like* if a swap of them changes no link and no saving, and so no price. A
// branch of the search *mirrors* another if such swaps turn one into the other and leave the
// earlier choices as they are. Only one of the two needs to be searched, and there are two ways to
// tell:
// - `Mirrors` handles parts of any size, in either graph. Which swap will do depends on the earlier
//   choices, so a pass has to guess one and check it against the whole graph, for each branch.
// - *Twins* are two columns that can swap by themselves. A problem lists those once, and a
//   relaxation then skips a twin's branch by one lookup, before it's even made.
//
// Twins alone would miss parallel branches, which have several nodes. `Mirrors` alone would take
// about as many steps, but nine times as long on a workflow with stages of 30 parallel jobs.

part proofs/mirrors

import ./choices as choosing { Choice, is_floor }
import ./correspondences { partner_of }
import ./problems { Problem }
import ./sums
import ./swaps { Color, blend }

// The colors only steer the guesses, and no bound depends on them.
pub type Mirrors { row_colors: List<Color>, column_colors: List<Color> }

// Nodes go by what they save and not by their labels, so the prices decide which parts are like.
pub fn Mirrors.new(problem: Problem) -> Mirrors {
  var rows = List<Color>.filled(problem.rows.size, 0)
  var columns = List<Color>.filled(problem.columns.size, 0)
  for row in 0..rows.size {
    for column in 0..columns.size {
      saving = problem.node_saving(row, column)
      rows[row] = blend(rows[row], saving)
      columns[column] = blend(columns[column], saving)
    }
  }

  Mirrors {
    row_colors: swaps.spread(problem.rows, rows),
    column_colors: swaps.spread(problem.columns, columns),
  }
}

// Whether it can show that the second choice's branch mirrors the first one's, when each follows
// the same earlier choices.
pub fn Mirrors.is_mirror(self, problem: Problem, before: [Choice], a: Choice, b: Choice) -> Bool {
  claim if result { stands_in(problem, before, a, b) }

  @colors_of(a) == @colors_of(b)
    and @finds_row_swap(problem, before, a.row, b.row, a.column)
    and @finds_column_swap(problem, before, b.row, a.column, b.column)
}

fn Mirrors.colors_of(self, choice: Choice) -> (Color, Color?) {
  (@row_colors[choice.row], choice.column.map(column => @column_colors[column]))
}

fn Mirrors.finds_row_swap(
  self,
  problem: Problem,
  before: [Choice],
  a: Size,
  b: Size,
  column: Size?,
) -> Bool {
  claim if result {
    stands_in(problem, before, Choice { row: a, column }, Choice { row: b, column })
  }

  if a == b { return true }
  kept = before.map(choice => choice.row)
  swap = swaps.guess(problem.rows, @row_colors, a, b, kept) else return false
  is_sound = swap[a] == b
    and before.all(choice => swap[choice.row] == choice.row)
    and problem.can_swap_rows(swap)

  proof if is_sound { swapped_rows_stand_in(problem, swap, before, a, column) }
  is_sound
}

fn Mirrors.finds_column_swap(
  self,
  problem: Problem,
  before: [Choice],
  row: Size,
  a: Size?,
  b: Size?,
) -> Bool {
  claim if result {
    stands_in(problem, before, Choice { row, column: a }, Choice { row, column: b })
  }

  if a == b { return true }
  (some(from), some(to)) = (a, b) else return false
  kept = before.filter_map(choice => choice.column)
  swap = swaps.guess(problem.columns, @column_colors, from, to, kept) else return false
  is_sound = swap[to] == from
    and before.all(choice => choice.column.map(column => swap[column]) == choice.column)
    and problem.can_swap_columns(swap)

  proof if is_sound { swapped_columns_stand_in(problem, swap, before, row, to) }
  is_sound
}

// What's a floor for the first choice is one for the second, as it is when that one mirrors it.
pub spec fn stands_in(problem: Problem, before: [Choice], a: Choice, b: Choice) -> Bool {
  every least: Int {
    if is_floor(problem, before + [a], least) { is_floor(problem, before + [b], least) }
  }
}
