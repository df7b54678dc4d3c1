// Bounds what the links around two nodes can save, by pairing them up in the best way.

part proofs/neighborhoods

import ./assignment { Assignment }
import ./correspondences { partner_of }
import ./free_nodes { FreeNodes, free_kinds, free_links }
import ./problems { Problem }
import ./shares { Shares }
import ./sides { Neighbor, is_by_kind }
import ./tables { cell }

// The most that two nodes' links can save, if each is paired with at most one of the other's.
pub fn most_saved(
  problem: Problem,
  row_kinds: [Size],
  column_kinds: [Size],
  edit gains: List<Int>,
  edit solver: Assignment,
) -> Int {
  claim is_enough(problem, row_kinds, column_kinds, result)

  fewer = min(row_kinds.size, column_kinds.size)
  if fewer == 0 {
    proof alike_links(problem, row_kinds, column_kinds, 0)
    return 0
  }

  // The kinds are sorted, so this tests that each node has links of just one kind.
  if row_kinds.first() == row_kinds.last() and column_kinds.first() == column_kinds.last() {
    saving = problem.link_saving(row_kinds[0], column_kinds[0])
    proof alike_links(problem, row_kinds, column_kinds, saving)
    return fewer * saving
  }

  if row_kinds.size == fewer {
    tables.fill(
      edit gains,
      fewer,
      column_kinds.size,
      (a, b) => problem.link_saving(row_kinds[a], column_kinds[b]),
    )
  } else {
    tables.fill(
      edit gains,
      fewer,
      row_kinds.size,
      (b, a) => problem.link_saving(row_kinds[a], column_kinds[b]),
    )
  }

  total = solver.solve(fewer, max(row_kinds.size, column_kinds.size), gains)
  proof if row_kinds.size == fewer {
    by_cover(problem, row_kinds, column_kinds, Cover {
      rows: solver.row_shares,
      columns: solver.column_shares,
    })
  } else {
    by_cover(problem, row_kinds, column_kinds, Cover {
      rows: solver.column_shares,
      columns: solver.row_shares,
    })
  }

  total
}

// The total can be shared out among the links so that no two save more than their shares.
pub spec fn is_enough(
  problem: Problem,
  row_kinds: [Size],
  column_kinds: [Size],
  total: Int,
) -> Bool {
  opaque

  not are_shapes(problem, row_kinds, column_kinds) or any cover: Cover {
    cover.covers(problem, row_kinds, column_kinds) and cover.total() == total
  }
}

// What a row's links to the other free rows save.
pub spec fn with_free_rows(problem: Problem, rows: FreeNodes, partners: [Size?], row: Int) -> Int {
  range_list(0, problem.rows.size).sum(other => with_free_row(problem, rows, partners, row, other))
}

pub spec fn with_free_row(
  problem: Problem,
  rows: FreeNodes,
  partners: [Size?],
  row: Int,
  other: Int,
) -> Int {
  if other != row and rows.has(other) { problem.saved(partners, row, other) } else { 0 }
}
