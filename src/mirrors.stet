// Tells when one branch of the search mirrors another, because like parts of either graph can trade
// places without changing any price. Only one of the two then needs to be searched.

part proofs/mirrors

import ./choices as choosing { Choice, is_floor }
import ./correspondences { partner_of }
import ./problems { Problem }
import ./sums
import ./swaps { Color, blend }

// The colors only steer the guesses, and no bound depends on them.
pub type Mirrors { row_colors: List<Color>, column_colors: List<Color> }

// Nodes go by what they save and not by their labels, so the prices decide which are alike.
pub fn Mirrors.new(problem: Problem) -> Mirrors {
  var rows = List<Color>.filled(problem.rows.size, 0)
  var columns = List<Color>.filled(problem.columns.size, 0)
  for row in 0..rows.size {
    for column in 0..columns.size {
      saving = problem.node_saving(row, column)
      rows[row] = blend(rows[row], saving)
      columns[column] = blend(columns[column], saving)
    }
  }

  Mirrors {
    row_colors: swaps.spread(problem.rows, rows),
    column_colors: swaps.spread(problem.columns, columns),
  }
}

// Whether it can show that the second choice leads to nothing cheaper than the first does, when
// each follows the same earlier ones.
pub fn Mirrors.are_alike(self, problem: Problem, before: [Choice], a: Choice, b: Choice) -> Bool {
  claim if result { stands_in(problem, before, a, b) }

  @colors_of(a) == @colors_of(b)
    and @can_swap_rows(problem, before, a.row, b.row, a.column)
    and @can_swap_columns(problem, before, b.row, a.column, b.column)
}

fn Mirrors.colors_of(self, choice: Choice) -> (Color, Color?) {
  (@row_colors[choice.row], choice.column.map(column => @column_colors[column]))
}

fn Mirrors.can_swap_rows(
  self,
  problem: Problem,
  before: [Choice],
  a: Size,
  b: Size,
  column: Size?,
) -> Bool {
  claim if result {
    stands_in(problem, before, Choice { row: a, column }, Choice { row: b, column })
  }

  if a == b { return true }
  kept = before.map(choice => choice.row)
  images = swaps.guess(problem.rows, @row_colors, a, b, kept) else return false
  is_sound = images[a] == b
    and before.all(choice => images[choice.row] == choice.row)
    and problem.can_move_rows(images)

  proof if is_sound { moved_rows_stand_in(problem, images, before, a, column) }
  is_sound
}

fn Mirrors.can_swap_columns(
  self,
  problem: Problem,
  before: [Choice],
  row: Size,
  a: Size?,
  b: Size?,
) -> Bool {
  claim if result {
    stands_in(problem, before, Choice { row, column: a }, Choice { row, column: b })
  }

  if a == b { return true }
  (some(from), some(to)) = (a, b) else return false
  kept = before.filter_map(choice => choice.column)
  images = swaps.guess(problem.columns, @column_colors, from, to, kept) else return false
  is_sound = images[to] == from
    and before.all(choice => choice.column.map(column => images[column]) == choice.column)
    and problem.can_move_columns(images)

  proof if is_sound { moved_columns_stand_in(problem, images, before, row, to) }
  is_sound
}

// What's a floor for the first choice is one for the second.
pub spec fn stands_in(problem: Problem, before: [Choice], a: Choice, b: Choice) -> Bool {
  every least: Int {
    if is_floor(problem, before + [a], least) { is_floor(problem, before + [b], least) }
  }
}
