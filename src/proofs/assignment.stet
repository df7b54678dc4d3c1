// What the solver knows as it adds a row.

part of assignment

spec fn Assignment.has_sizes(self) -> Bool {
  @column_of.size == @row_shares.size
    and @column_shares.size == @row_of.size
    and @distances.size == @row_of.size
    and @reached_from.size == @row_of.size
    and @pending.size == @row_of.size
}

// Just the first so many rows have columns, and `row_of` agrees with `column_of`.
spec fn Assignment.assigns(self, rows: Int) -> Bool {
  rows <= @column_of.size
    and (every row in 0..rows {
      0 <= @column_of[row] < @row_of.size and @row_of[@column_of[row]] == row
    })
    and every column, row in @row_of {
      row == unassigned or 0 <= row < rows and @column_of[row] == column
    }
}

// How far a cell's gain is below its shares.
spec fn Assignment.slack(self, gains: [Int], row: Int, column: Int) -> Int {
  require 0 <= row < @row_shares.size, 0 <= column < @column_shares.size

  @row_shares[row] + @column_shares[column] - max(cell(gains, @column_shares.size, row, column), 0)
}

// The shares cover the first so many rows' cells, none is negative, and a free column has none.
spec fn Assignment.covers(self, rows: Int, gains: [Int]) -> Bool {
  require @has_sizes(), rows <= @row_shares.size

  (every column, share in @column_shares {
    share >= 0 and (share == 0 or @row_of[column] != unassigned)
  })
    and (every row in 0..rows { @row_shares[row] >= 0 })
    and every row in 0..rows {
      every column in 0..@row_of.size { @slack(gains, row, column) >= 0 }
    }
}

// `pending` has each column once, where `places` says.
spec fn Assignment.has_places(self) -> Bool {
  @places.size == @pending.size
    and (every at, column in @pending { 0 <= column < @places.size and @places[column] == at })
    and every column, at in @places { 0 <= at < @pending.size and @pending[at] == column }
}

// The columns after `end` have rows. Each column was reached from the new row, or from the row of
// one that was settled before it.
spec fn Assignment.has_paths(self, new_row: Int, end: Int) -> Bool {
  require @has_sizes(), @has_places(), @assigns(new_row)

  (every column, at in @places { at <= end or @row_of[column] != unassigned })
    and every column, row in @reached_from {
      row == new_row or 0 <= row < new_row and @places[@column_of[row]] > max(@places[column], end)
    }
}

// The column at `end` divides the nearer ones from the farther, and no row that has been searched
// offers a shorter way to any.
spec fn Assignment.has_distances(self, new_row: Int, end: Int, gains: [Int]) -> Bool {
  require @has_sizes(), @has_places(), @assigns(new_row)
  require 0 <= end < @pending.size, 0 <= new_row < @row_shares.size

  last = @distances[@pending[end]]
  (every column, distance in @distances {
    if @places[column] < end { distance >= last } else { distance <= last }
  })
    and (every column, distance in @distances { distance <= @slack(gains, new_row, column) })
    and every row in 0..new_row {
      every column, distance in @distances {
        @places[@column_of[row]] <= end
          or distance <= @distances[@column_of[row]] + @slack(gains, row, column)
      }
    }
}

// How much nearer a column is than the one at `end`, if it's between there and `stop`.
spec fn Assignment.lead(self, column: Int, end: Int, stop: Int) -> Int {
  require @has_sizes(), @has_places(), 0 <= end < @pending.size, 0 <= column < @pending.size

  if end < @places[column] < stop { @distances[@pending[end]] - @distances[column] } else { 0 }
}

// A column before `stop` has taken the way through this row if that's shorter.
spec fn Assignment.is_relaxed(
  self,
  before: Assignment,
  column: Int,
  row: Int,
  through_row: Int,
  stop: Int,
) -> Bool {
  require @has_sizes(),
    before.has_sizes(),
    @places.size == @pending.size,
    0 <= column < @pending.size,
    column < before.pending.size

  if @places[column] < stop and through_row < before.distances[column] {
    @distances[column] == through_row and @reached_from[column] == row
  } else {
    @distances[column] == before.distances[column]
      and @reached_from[column] == before.reached_from[column]
  }
}
