import ./costs { Costs, Prices }
import ./graphs { Graph }

// A hall with three rooms, which are nodes 1, 3 and 5. Each leads on to the next node.
fn plan(ends: [Str], last_door: Str = "door") -> Graph {
  Graph(
    :undirected,
    ["hall", "room", ends[0], "room", ends[1], "room", ends[2]],
    [
      (0, 1, "door"),
      (0, 3, "door"),
      (0, 5, "door"),
      (1, 2, "door"),
      (3, 4, "door"),
      (5, 6, last_door),
    ],
  )
}

fn is_mirror(problem: Problem, before: [(Size, Size)], a: (Size, Size), b: (Size, Size)) -> Bool {
  choices = before.map(((row, column)) => Choice { row, column })
  Mirrors(problem)
    .is_mirror(problem, choices, Choice { row: a.0, column: a.1 }, Choice { row: b.0, column: b.1 })
}

test "like rooms of either graph swap, until a choice names a part of one" {
  baths = plan(["bath", "bath", "bath"])
  problem = Problem(baths, baths, Costs {})
  expect is_mirror(problem, [(0, 0)], (1, 1), (1, 5))
  expect is_mirror(problem, [(0, 0)], (1, 1), (3, 5))
  expect is_mirror(problem, [(4, 4)], (1, 1), (5, 5))
  expect not is_mirror(problem, [(4, 6)], (1, 1), (1, 5))
  expect not is_mirror(problem, [(6, 4)], (1, 1), (5, 1))
}

test "rooms differ if what's beyond them does, and the prices can tell" {
  baths = plan(["bath", "bath", "bath"])
  mixed = plan(["closet", "porch", "bath"])
  expect is_mirror(Problem(baths, mixed, Costs {}), [], (1, 1), (1, 3))
  expect not is_mirror(Problem(baths, mixed, Costs {}), [], (1, 1), (1, 5))

  costs = Costs { nodes: Prices { relabel_by_labels: Map.of_pairs([(("bath", "porch"), 2)]) } }
  expect not is_mirror(Problem(baths, mixed, costs), [], (1, 1), (1, 3))
}

test "a wrong guess is caught, even if every node has the same color" {
  odd = each(plan(["bath", "bath", "porch"]), plan(["bath", "bath", "bath"], "arch"))
  problem = Problem(odd, odd, Costs {})
  blind = Mirrors { row_colors: List.filled(7, 0), column_colors: List.filled(7, 0) }
  made = Choice { row: 1, column: 1 }
  expect blind.is_mirror(problem, [], made, Choice { row: 3, column: 3 })
  expect not blind.is_mirror(problem, [], made, Choice { row: 5, column: 1 })
  expect not blind.is_mirror(problem, [], made, Choice { row: 1, column: 5 })
}
