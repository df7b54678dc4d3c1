// Tables of numbers that are kept in one list, row after row.

pub type Table {
  pub readonly height: Size,
  pub readonly width: Size,
  pub readonly cells: List<Int>,
}

// `value_of` is given the first index and then the second. The rows go by the first, unless the
// table is flipped.
pub fn Table.new(
  first_size: Size,
  second_size: Size,
  is_flipped: Bool,
  value_of: fn(Size, Size) -> Int,
) -> Table {
  claim result.height == if is_flipped { second_size } else { first_size }
  claim result.width == if is_flipped { first_size } else { second_size }
  claim every a in 0..first_size {
    every b in 0..second_size {
      value_of(a, b) == if is_flipped { result.value(b, a) } else { result.value(a, b) }
    }
  }

  (height, width) = if is_flipped { (second_size, first_size) } else { (first_size, second_size) }
  var cells = List<Int>()
  cells.reserve(height * width)
  fill(edit cells, height, width, (row, column) => if is_flipped {
    value_of(column, row)
  } else {
    value_of(row, column)
  })

  Table { height, width, cells }
}

// Replaces a list's items with a table's cells.
pub fn fill(edit cells: List<Int>, height: Size, width: Size, value_of: fn(Size, Size) -> Int) {
  claim cells.size == height * width
  claim every a in 0..height {
    every b in 0..width { cell(cells, width, a, b) == value_of(a, b) }
  }

  cells.clear()
  for row in 0..height {
    invariant cells.size == row * width
    invariant every a in 0..row {
      every b in 0..width { cell(cells, width, a, b) == value_of(a, b) }
    }

    for column in 0..width {
      invariant cells.size == row * width + column
      invariant every a in 0..=row {
        every b in 0..width {
          a == row and b >= column or cell(cells, width, a, b) == value_of(a, b)
        }
      }

      value = value_of(row, column)
      proof pushing_fills_one_cell(cells, width, row, column, value)
      cells.push(value)
    }
  }
}

pub fn Table.at(self, row: Size, column: Size) -> Int {
  claim result == @value(row, column)

  @cells[row * @width + column]
}

pub fn Table.has_equal_rows(self, a: Size, b: Size) -> Bool {
  claim result == every column in 0..@width { @value(a, column) == @value(b, column) }

  for column in 0..@width {
    if @at(a, column) != @at(b, column) { return false }
  }

  true
}

pub fn Table.has_equal_columns(self, a: Size, b: Size) -> Bool {
  claim result == every row in 0..@height { @value(row, a) == @value(row, b) }

  for row in 0..@height {
    if @at(row, a) != @at(row, b) { return false }
  }

  true
}

// The greatest common divisor of a number and all the cells.
pub fn Table.common_divisor(self, number: Int) -> Int {
  require number >= 0
  claim result >= 0, divides(result, number), every value in @cells { divides(result, value) }

  var divisor = number
  for value in @cells { divisor = divisor.gcd(value) }

  divisor
}

pub spec fn Table.value(self, row: Int, column: Int) -> Int { cell(@cells, @width, row, column) }

// A cell that's outside the list counts as 0.
pub spec fn cell(cells: [Int], width: Int, row: Int, column: Int) -> Int {
  opaque

  cells.get(row * width + column) else 0
}

// Each cell has a place of its own in the list.
pub proof fn writing_changes_one_cell(cells: [Int], width: Int, row: Int, column: Int, value: Int) {
  require 0 <= row, 0 <= column < width, row * width + column < cells.size

  spec written = cells.with_item_at(row * width + column, value)
  claim every a: Size {
    every b in 0..width {
      cell(written, width, a, b)
        == if a == row and b == column { value } else { cell(cells, width, a, b) }
    }
  }
}

pub proof fn pushing_fills_one_cell(cells: [Int], width: Int, row: Int, column: Int, value: Int) {
  require 0 <= row, 0 <= column < width, cells.size == row * width + column
  claim every a: Size {
    every b in 0..width {
      cell(cells + [value], width, a, b)
        == if a == row and b == column { value } else { cell(cells, width, a, b) }
    }
  }
}

pub spec fn divides(divisor: Int, number: Int) -> Bool {
  opaque

  number == 0 or divisor > 0 and number % divisor == 0
}
