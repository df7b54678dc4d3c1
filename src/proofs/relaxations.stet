// What a solved relaxation holds.

part of relaxations

// These partners follow the choices, and leave every other row without a column.
spec fn is_just(problem: Problem, choices: [Choice], partners: [Size?]) -> Bool {
  completes(problem, choices, partners) and every row, partner in partners {
    partner is none or any choice in choices { choice.row == row }
  }
}

spec fn Relaxation.is_assigned(self, row: Int, partner: Size?) -> Bool {
  any at, node in @rows.nodes {
    node == row
      and @assignment.column_of.get(at) is some(position)
      and @columns.nodes.get(position) is some(column)
      and partner == column
  }
}

spec fn Relaxation.has_free_nodes(self, problem: Problem, choices: [Choice]) -> Bool {
  are_choices(problem, choices)
    and is_just(problem, choices, @chosen)
    and @chosen_saving == problem.rebuild_cost - problem.price(@chosen)
    and @rows.is_of(problem.rows)
    and @columns.is_of(problem.columns)
    and (every row, at in @rows.positions {
      (at is none) == any choice in choices { choice.row == row }
    })
    and every column, at in @columns.positions {
      (at is none) == any choice in choices { choice.column == column }
    }
}

spec fn Relaxation.has_gains(self, problem: Problem, choices: [Choice]) -> Bool {
  @rows.has_shapes(problem.rows, @rows.nodes.size)
    and @columns.has_shapes(problem.columns, @columns.nodes.size)
    and are_shape_gains(@shape_gains, problem, @rows, @columns, @rows.kinds_by_shape.size, 0)
    and every at, row in @rows.nodes {
      every position, column in @columns.nodes {
        @gain(at, position)
          == 2 * problem.for_node(row, column)
            + @shape_gain(at, position)
            + 2 * with_choices(problem, choices, row, column)
      }
    }
}

spec fn Relaxation.has_answer(self) -> Bool {
  @assignment.answers(@rows.nodes.size, @columns.nodes.size, @gains)
    and @total_gain == @assignment.row_shares.sum() + @assignment.column_shares.sum()
}

spec fn Relaxation.gain(self, at: Int, position: Int) -> Int {
  cell(@gains, @columns.nodes.size, at, position)
}

spec fn Relaxation.shape_gain(self, at: Int, position: Int) -> Int {
  a = @rows.shapes.get(at) else return 0
  b = @columns.shapes.get(position) else return 0
  cell(@shape_gains, @columns.kinds_by_shape.size, a, b)
}

// Each pair of shapes before this one has its gain.
spec fn are_shape_gains(
  gains: [Int],
  problem: Problem,
  rows: FreeNodes,
  columns: FreeNodes,
  row_shape: Int,
  column_shape: Int,
) -> Bool {
  every a, row_kinds in rows.kinds_by_shape {
    every b, column_kinds in columns.kinds_by_shape {
      if a < row_shape or a == row_shape and b < column_shape {
        is_enough(problem, row_kinds, column_kinds, cell(gains, columns.kinds_by_shape.size, a, b))
      }
    }
  }
}

// What a row's links to the chosen rows would save, if it had this column.
spec fn with_choices(problem: Problem, choices: [Choice], row: Int, column: Int) -> Int {
  choices.sum(choice => with_choice(problem, choice, row, column))
}

spec fn with_choice(problem: Problem, choice: Choice, row: Int, column: Int) -> Int {
  chosen = choice.column else return 0
  problem.for_link(choice.row, row, chosen, column)
}

spec fn is_among(neighbors: [Neighbor], count: Int, node: Int) -> Bool {
  any at, near in neighbors { at < count and near.node == node }
}
