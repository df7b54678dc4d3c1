// Why no correspondence saves more around a row than `most_saved` allows.

part of neighborhoods

spec data Cover { rows: List<Int>, columns: List<Int> }

spec fn Cover.total(self) -> Int { @rows.sum() + @columns.sum() }

spec fn Cover.covers(self, problem: Problem, row_kinds: [Size], column_kinds: [Size]) -> Bool {
  @rows.size == row_kinds.size
    and @columns.size == column_kinds.size
    and (every share in @rows { share >= 0 })
    and (every share in @columns { share >= 0 })
    and every a, row_kind in row_kinds {
      every b, column_kind in column_kinds {
        problem.for_kinds(row_kind, column_kind) <= @rows[a] + @columns[b]
      }
    }
}

// What's true of any two real nodes' kinds.
spec fn are_shapes(problem: Problem, row_kinds: [Size], column_kinds: [Size]) -> Bool {
  is_within_ends(row_kinds) and is_within_ends(column_kinds) and every a in row_kinds {
    every b in column_kinds { problem.for_kinds(a, b) >= 0 }
  }
}

spec fn is_within_ends(kinds: [Size]) -> Bool {
  every kind in kinds { kinds[0] <= kind <= kinds[kinds.size - 1] }
}

proof fn by_cover(problem: Problem, row_kinds: [Size], column_kinds: [Size], cover: Cover) {
  require cover.covers(problem, row_kinds, column_kinds)
  claim is_enough(problem, row_kinds, column_kinds, cover.total())
}

// The node with fewer links takes all of the saving as its shares.
proof fn alike_links(problem: Problem, row_kinds: [Size], column_kinds: [Size], saving: Int) {
  spec fewer = min(row_kinds.size, column_kinds.size)

  require if fewer == 0 {
    saving == 0
  } else {
    row_kinds.first() == row_kinds.last()
      and column_kinds.first() == column_kinds.last()
      and saving == problem.for_kinds(row_kinds[0], column_kinds[0])
  }

  claim is_enough(problem, row_kinds, column_kinds, fewer * saving)

  if are_shapes(problem, row_kinds, column_kinds) {
    if row_kinds.size == fewer {
      by_cover(problem, row_kinds, column_kinds, Cover {
        rows: copies(saving, fewer),
        columns: copies(0, column_kinds.size),
      })
    } else {
      by_cover(problem, row_kinds, column_kinds, Cover {
        rows: copies(0, row_kinds.size),
        columns: copies(saving, fewer),
      })
    }
  }
}

spec fn copies(share: Int, count: Int) -> List<Int> {
  require count >= 0
  claim result.size == count, result.sum() == count * share, every item in result { item == share }

  if count == 0 { [] } else { copies(share, count - 1) + [share] }
}

pub proof fn bounds_a_row(
  problem: Problem,
  rows: FreeNodes,
  columns: FreeNodes,
  partners: [Size?],
  row: Int,
  column: Int,
  total: Int,
) {
  require problem.allows(partners),
    0 <= row < problem.rows.size,
    0 <= column < problem.columns.size,
    partners[row] == column
  require keeps_free(rows, columns, partners)

  spec row_kinds = free_kinds(rows.positions, problem.rows.neighbors[row])
  spec column_kinds = free_kinds(columns.positions, problem.columns.neighbors[column])

  require is_enough(problem, row_kinds, column_kinds, total)

  claim with_free_rows(problem, rows, partners, row) <= total

  near_row = free_links(rows.positions, problem.rows.neighbors[row])
  near_column = free_links(columns.positions, problem.columns.neighbors[column])
  finds_free_links(problem.rows, rows, row)
  prove every a in near_row {
    every b in near_column { problem.for_kinds(a.kind, b.kind) >= 0 }
  } by {
    problems.link_is_sound(problem, row, a.node, column, b.node)
  }

  prove are_shapes(problem, row_kinds, column_kinds)
  prove every cover: Cover {
    if cover.covers(problem, row_kinds, column_kinds) {
      with_free_rows(problem, rows, partners, row) <= cover.total()
    }
  } by {
    cover_bounds_a_row(problem, rows, columns, partners, row, column, near_row, near_column, cover)
  }
}

proof fn cover_bounds_a_row(
  problem: Problem,
  rows: FreeNodes,
  columns: FreeNodes,
  partners: [Size?],
  row: Int,
  column: Int,
  near_row: [Neighbor],
  near_column: [Neighbor],
  cover: Cover,
) {
  require problem.allows(partners), 0 <= row < problem.rows.size, partners[row] == column
  require keeps_free(rows, columns, partners)
  require are_free_links(problem.rows, rows, row, near_row),
    are_free_links(problem.columns, columns, column, near_column)
  require cover.covers(problem, near_row.map(near => near.kind), near_column.map(near => near.kind))
  claim with_free_rows(problem, rows, partners, row) <= cover.total()

  row_shares = Shares { nodes: near_row.map(near => near.node), amounts: cover.rows }
  column_shares = Shares { nodes: near_column.map(near => near.node), amounts: cover.columns }

  prove every at, near in near_column {
    column_shares.nodes[at] == near.node and column_shares.for_node(near.node) == cover.columns[at]
  }

  shares.bound_the_sum(
    row_shares,
    column_shares,
    partners,
    problem.columns.size,
    other => with_free_row(problem, rows, partners, row, other),
  )
}

// A free row's partner is a free column.
pub spec fn keeps_free(rows: FreeNodes, columns: FreeNodes, partners: [Size?]) -> Bool {
  every row, partner in partners {
    if rows.has(row) and partner is some(column) { columns.has(column) }
  }
}

spec fn are_free_links(side: sides.Side, free: FreeNodes, node: Int, links: [Neighbor]) -> Bool {
  links.all_distinct(near => near.node)
    and is_by_kind(links)
    and (every near in links {
      near.node < side.size and near.kind == side.kind_at(node, near.node)
    })
    and every other in 0..side.size {
      not free.has(other)
        or side.kind_at(node, other) == 0
        or any near in links { near.node == other }
    }
}

proof fn finds_free_links(side: sides.Side, free: FreeNodes, node: Int) {
  require 0 <= node < side.size, side.is_in_order()
  claim are_free_links(side, free, node, free_links(free.positions, side.neighbors[node]))
}
