import graph
import random

test "a row gives up its best column when another needs it more" {
  var assignment = Assignment()
  expect assignment.solve(2, 3, [5, 4, 0, 9, 1, -3]) == 13
  expect assignment.column(0) == 1 and assignment.column(1) == 0
  expect assignment.solve(1, 1, [-4]) == 0
  expect assignment.solve(0, 2, []) == 0
}

test "the total is the standard library's, and the shares account for it" (seed: u32) {
  var rng = random.new(seed), assignment = Assignment()
  for top in [2, 10, 1_000_000] {
    rows = rng.below(9)
    columns = rows + rng.below(4)
    gains = List.filled_by(rows * columns, _ => rng.below(2 * top) - top / 2)
    total = assignment.solve(rows, columns, gains)

    costs = gains.map(gain => u32(2 * top - max(gain, 0)))
    var expected = 0, reached = 0, used = Set<Int>()
    for row, column in graph.min_cost_assignment(rows, columns, costs) {
      expected += max(gains[row * columns + (column else panic("no column"))], 0)
      reached += max(gains[row * columns + assignment.column(row)], 0)
      used.add(assignment.column(row))
    }

    expect total == expected and total == reached and used.size == rows
    expect assignment.column_shares.all(share => share >= 0)
    for cell, gain in gains {
      expect assignment.loss_with(cell / columns, cell % columns, max(gain, 0)) >= 0
    }
  }
}
