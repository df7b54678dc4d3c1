// The assignment problem: give rows columns of their own, for the greatest total gain.
//
// std's `graph.min_cost_assignment` doesn't give the dual values, which the search bounds its
// branches with, and it allocates on each of what would be millions of calls.

part proofs/assignment

import ./tables { cell }

const unassigned = -1

// A solver, and the answer to its latest problem.
//
// The answer splits the total into a share for each row and each column. No cell gains more than
// its row's share plus its column's, which is why no assignment can beat the total.
pub type Assignment {
  pub readonly row_shares: List<Int> = [],
  pub readonly column_shares: List<Int> = [],
  pub readonly column_of: List<Int> = [],
  row_of: List<Int> = [],
  // These are scratch space for `add_row`, by column.
  distances: List<Int> = [],
  reached_from: List<Int> = [],
  pending: List<Int> = [],
  places: ProofOnly<List<Int>> = proof_only([]),  // Where each column is in `pending`.
}

pub fn Assignment.new() -> Assignment { Assignment {} }

// Returns the greatest total. `gains` is in row-major order. A negative gain counts as 0, since the
// row can go without a column instead.
pub fn Assignment.solve(edit self, rows: Size, columns: Size, gains: [Int]) -> Int {
  require rows <= columns, gains.size == rows * columns
  claim @answers(rows, columns, gains)
  claim result == @row_shares.sum() + @column_shares.sum()

  refill(edit @row_shares, rows, 0)
  refill(edit @column_of, rows, unassigned)
  refill(edit @column_shares, columns, 0)
  refill(edit @row_of, columns, unassigned)
  refill(edit @distances, columns, 0)
  refill(edit @reached_from, columns, 0)
  refill(edit @pending, columns, 0)

  for row in 0..rows {
    // The rows so far are solved as if there were no others.
    invariant @has_sizes() and @row_shares.size == rows and @assigns(row) and @covers(row, gains)

    @add_row(row, gains)
  }

  @row_shares.sum() + @column_shares.sum()
}

// No share is negative, the shares cover every cell, and each row has a column of its own.
pub spec fn Assignment.answers(self, rows: Int, columns: Int, gains: [Int]) -> Bool {
  @row_shares.size == rows
    and @column_shares.size == columns
    and @column_of.size == rows
    and (every share in @row_shares { share >= 0 })
    and (every share in @column_shares { share >= 0 })
    and (every row in 0..rows {
      every column in 0..columns {
        cell(gains, columns, row, column) <= @row_shares[row] + @column_shares[column]
      }
    })
    and (every column in @column_of { 0 <= column < columns })
    and @column_of.all_distinct(column => column)
}

// The row's column. If that cell's gain is negative, the total is for leaving the row without one.
pub fn Assignment.column(self, row: Size) -> Size { @column_of[row] }

// Any assignment that gives this row this column, for this gain, is at least this far below the
// total.
pub fn Assignment.loss_with(self, row: Size, column: Size, gain: Int) -> Int {
  @row_shares[row] + @column_shares[column] - gain
}

// Any assignment that leaves this row without a column is at least this far below the total.
pub fn Assignment.loss_without(self, row: Size) -> Int { @row_shares[row] }

// Makes room for one more row along a shortest augmenting path, as in Jonker and Volgenant's
// method.
fn Assignment.add_row(edit self, new_row: Size, gains: [Int]) {
  proved require @has_sizes(),
    new_row < @row_shares.size,
    @assigns(new_row),
    @covers(new_row, gains)
  claim @has_sizes(), @row_shares.size == old @row_shares.size, @row_of.size == old @row_of.size
  claim @assigns(new_row + 1), @covers(new_row + 1, gains)

  end = @find_path(new_row, gains)
  @shift_shares(new_row, end)

  // The path's end still has no share, so the rows cover it alone, and no row's share is negative.
  prove @column_shares[@pending[end]] == 0

  @follow_path(new_row, end)
}

// This is Dijkstra's search for a free column, whose position in `pending` it returns. The columns
// that it settled earlier come after that one.
fn Assignment.find_path(edit self, new_row: Size, gains: [Int]) -> Size {
  proved require @has_sizes(),
    new_row < @row_shares.size,
    @assigns(new_row),
    @covers(new_row, gains)
  claim @has_sizes(), @has_places(), result < @pending.size, @row_of[@pending[result]] == unassigned
  claim @has_paths(new_row, result), @has_distances(new_row, result, gains)

  columns = @row_of.size
  for column in 0..columns {
    @pending[column] = column
    @distances[column] = Int.max_value()
  }

  @places = proof_only(@pending)
  var row: Int = new_row, distance = 0, pending_count: Int = columns
  while row != unassigned {
    decreases pending_count
    invariant if pending_count == columns {
      row == new_row and distance == 0 and every far in @distances { far == Int.max_value() }
    } else {
      row == @row_of[@pending[pending_count]] and distance == @distances[@pending[pending_count]]
    }

    invariant pending_count == columns or @has_paths(new_row, pending_count)
    invariant pending_count == columns or @has_distances(new_row, pending_count, gains)

    row_gains = gains[row * columns..(row + 1) * columns]
    prove every column in 0..columns { row_gains[column] == cell(gains, columns, row, column) }
    at = @relax(row, row_gains, distance, pending_count)
    column = @pending[at]
    pending_count -= 1
    @pending.swap(at, pending_count)
    @places = proof_only(@places.with_item_at(@pending[at], at).with_item_at(column, pending_count))
    distance = @distances[column]
    row = @row_of[column]
  }

  pending_count
}

// Each settled column takes some of its row's share: as much as it's nearer than the path's end.
fn Assignment.shift_shares(edit self, new_row: Size, end: Size) {
  proved require @has_sizes(), new_row < @row_shares.size, @assigns(new_row), @has_places()
  proved require end < @pending.size, @has_paths(new_row, end)
  claim @row_shares[new_row] == (old @row_shares)[new_row] - @distances[@pending[end]]
  claim every column in 0..@row_of.size {
    @column_shares[column] == (old @column_shares)[column] + @lead(column, end, @pending.size)
  }

  claim every row in 0..new_row {
    @row_shares[row] == (old @row_shares)[row] - @lead(@column_of[row], end, @pending.size)
  }

  distance = @distances[@pending[end]]
  @row_shares[new_row] -= distance
  for at in end + 1..@pending.size {
    column = @pending[at]
    lead = distance - @distances[column]
    @column_shares[column] += lead
    @row_shares[@row_of[column]] -= lead
  }
}

// Each row on the path moves to the column that it reached.
fn Assignment.follow_path(edit self, new_row: Size, end: Size) {
  proved require @has_sizes(), new_row < @row_shares.size, @assigns(new_row), @has_places()
  proved require end < @pending.size, @has_paths(new_row, end), @row_of[@pending[end]] == unassigned
  claim @assigns(new_row + 1)
  claim every at, row in @row_of { row != unassigned or (old @row_of)[at] == unassigned }

  var column = @pending[end]
  for place in end..@pending.size {
    invariant 0 <= column < @row_of.size and @places[column] >= place
    invariant every at, row in @row_of {
      at == column or row == unassigned or 0 <= row < new_row and @column_of[row] == at
    }

    invariant every row in 0..new_row {
      @column_of[row] != column and @row_of.get(@column_of[row]) == row
    }

    invariant every row in 0..new_row {
      @column_of[row] == (old @column_of)[row] or @places[(old @column_of)[row]] <= @places[column]
    }

    row = @reached_from[column]
    @row_of[column] = row
    column = replace(edit @column_of[row], column)
    if row == new_row { break }
  }
}

// Shortens the paths to the pending columns by way of this row, and returns the position of the
// nearest. A free column wins a tie, since it ends the search.
fn Assignment.relax(
  edit self,
  row: Size,
  gains: [Int],
  distance: Int,
  pending_count: Size,
) -> Size {
  proved require @has_sizes(), @has_places(), gains.size == @row_of.size, row < @row_shares.size
  claim every column in 0..@row_of.size {
    through_row = distance + @row_shares[row] + @column_shares[column] - max(gains[column], 0)
    @is_relaxed(old self, column, row, through_row, pending_count)
  }

  claim pending_count <= @pending.size and (result < pending_count or pending_count == 0)
  claim every at in 0..pending_count { @distances[@pending[result]] <= @distances[@pending[at]] }
  claim every at in 0..pending_count { @distances[@pending[at]] < Int.max_value() }

  start = distance + @row_shares[row]
  var nearest: Size = 0, least = Int.max_value()
  for at, column in @pending[..pending_count] {
    invariant every other in 0..@row_of.size {
      @is_relaxed(old self, other, row, start + @column_shares[other] - max(gains[other], 0), at)
    }

    invariant if at == 0 {
      nearest == 0 and least == Int.max_value()
    } else {
      nearest < at and 0 <= least - 2 * @distances[@pending[nearest]] <= 1
    }

    invariant every done in 0..at { @distances[@pending[nearest]] <= @distances[@pending[done]] }

    through_row = start + @column_shares[column] - max(gains[column], 0)
    if through_row < @distances[column] {
      @distances[column] = through_row
      @reached_from[column] = row
    }

    rank = 2 * @distances[column] + Int(@row_of[column] != unassigned)
    if rank < least {
      least = rank
      nearest = at
    }
  }

  nearest
}

fn refill(edit list: List<Int>, size: Size, value: Int) {
  list.clear()
  list.grow_by(size, value)
}
