// The assignment problem: give rows columns of their own, for the greatest total gain.
//
// std's `graph.min_cost_assignment` doesn't give the dual values, which the search bounds its
// branches with, and it allocates on each of what would be millions of calls.

const unassigned = -1

// A solver, and the answer to its latest problem.
//
// The answer splits the total into a share for each row and each column. No cell gains more than
// its row's share plus its column's, which is why no assignment can beat the total.
pub type Assignment {
  row_shares: List<Int> = [],
  column_shares: List<Int> = [],
  column_of: List<Int> = [],
  row_of: List<Int> = [],
  // These are scratch space for `add_row`, by column.
  distances: List<Int> = [],
  reached_from: List<Int> = [],
  pending: List<Int> = [],
}

pub fn Assignment.new() -> Assignment { Assignment {} }

// Returns the greatest total. `gains` is in row-major order. A negative gain counts as 0, since the
// row can go without a column instead.
pub fn Assignment.solve(edit self, rows: Size, columns: Size, gains: [Int]) -> Int {
  require rows <= columns, gains.size == rows * columns

  refill(edit @row_shares, rows, 0)
  refill(edit @column_of, rows, unassigned)
  refill(edit @column_shares, columns, 0)
  refill(edit @row_of, columns, unassigned)
  refill(edit @distances, columns, 0)
  refill(edit @reached_from, columns, 0)
  refill(edit @pending, columns, 0)

  for row in 0..rows { @add_row(row, gains) }
  @row_shares.sum() + @column_shares.sum()
}

// The row's column. If that cell's gain is negative, the total is for leaving the row without one.
pub fn Assignment.column(self, row: Size) -> Size { @column_of[row] }

// Any assignment that gives this row this column, for this gain, is at least this far below the
// total.
pub fn Assignment.loss_with(self, row: Size, column: Size, gain: Int) -> Int {
  @row_shares[row] + @column_shares[column] - gain
}

// Any assignment that leaves this row without a column is at least this far below the total.
pub fn Assignment.loss_without(self, row: Size) -> Int { max(@row_shares[row], 0) }

// Makes room for one more row along a shortest augmenting path, as in Jonker and Volgenant's
// method.
fn Assignment.add_row(edit self, new_row: Size, gains: [Int]) {
  columns = @row_of.size
  for column in 0..columns {
    @pending[column] = column
    @distances[column] = Int.max_value()
  }

  // This is Dijkstra's search for a free column. The ones it has settled go to the end of
  // `pending`.
  var row: Int = new_row, distance = 0, pending_count: Int = columns
  while row != unassigned {
    decreases pending_count

    at = @relax(row, gains[row * columns..(row + 1) * columns], distance, pending_count)
    column = @pending[at]
    pending_count -= 1
    @pending.swap(at, pending_count)
    distance = @distances[column]
    row = @row_of[column]
  }

  @row_shares[new_row] -= distance
  for column in @pending[pending_count + 1..] {
    lead = distance - @distances[column]
    @column_shares[column] += lead
    @row_shares[@row_of[column]] -= lead
  }

  // Each row on the path moves to the column that it reached.
  var column = @pending[pending_count]
  for _ in pending_count..columns {
    row = @reached_from[column]
    @row_of[column] = row
    column = replace(edit @column_of[row], column)
    if row == new_row { break }
  }
}

// Shortens the paths to the pending columns by way of this row, and returns the position of the
// nearest. A free column wins a tie, since it ends the search.
fn Assignment.relax(
  edit self,
  row: Size,
  gains: [Int],
  distance: Int,
  pending_count: Size,
) -> Size {
  start = distance + @row_shares[row]
  var nearest: Size = 0, least = Int.max_value()
  for at, column in @pending[..pending_count] {
    through_row = start + @column_shares[column] - max(gains[column], 0)
    if through_row < @distances[column] {
      @distances[column] = through_row
      @reached_from[column] = row
    }

    rank = 2 * @distances[column] + Int(@row_of[column] != unassigned)
    if rank < least {
      least = rank
      nearest = at
    }
  }

  nearest
}

fn refill(edit list: List<Int>, size: Size, value: Int) {
  list.clear()
  list.grow_by(size, value)
}
