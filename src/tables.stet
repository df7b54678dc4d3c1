// Tables of numbers that are kept in one list, row after row.

// A cell that's outside the list counts as 0.
pub spec fn cell(cells: [Int], width: Int, row: Int, column: Int) -> Int {
  opaque

  cells.get(row * width + column) else 0
}

// Each cell has a place of its own in the list.
pub proof fn writing_changes_one_cell(cells: [Int], width: Int, row: Int, column: Int, value: Int) {
  require 0 <= row, 0 <= column < width, row * width + column < cells.size

  spec written = cells.with_item_at(row * width + column, value)
  claim every a: Size {
    every b in 0..width {
      cell(written, width, a, b)
        == if a == row and b == column { value } else { cell(cells, width, a, b) }
    }
  } by {
    index_splits(a, b, width)
    index_splits(row, column, width)
  }
}
