// Tables of numbers that are kept in one list, row after row.

// A cell that's outside the list counts as 0.
pub spec fn cell(cells: [Int], width: Int, row: Int, column: Int) -> Int {
  opaque

  cells.get(row * width + column) else 0
}
