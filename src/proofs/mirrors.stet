// Why swapping like parts turns each completion of one choice into as cheap a one of another.

part of mirrors

proof fn swapped_rows_stand_in(
  problem: Problem,
  swap: [Size],
  before: [Choice],
  row: Size,
  column: Size?,
) {
  require problem.has_like_rows(swap), row < swap.size
  require every choice in before { swap.get(choice.row) == choice.row }

  spec made = Choice { row, column }
  spec mirrored = Choice { row: swap[row], column }
  claim stands_in(problem, before, made, mirrored)

  prove every least: Int {
    every partners: List<Size?> {
      if is_floor(problem, before + [made], least)
          and choosing.completes(problem, before + [mirrored], partners) {
        problem.price(partners) >= least
      }
    }
  } by {
    // With its rows swapped, it completes the first choice, for the same price.
    swapping_rows_keeps_price(problem, swap, partners)
  }
}

spec fn swap_rows(partners: [Size?], swap: [Size]) -> List<Size?> {
  swap.map(counterpart => partner_of(partners, counterpart))
}

proof fn swapping_rows_keeps_price(problem: Problem, swap: [Size], partners: [Size?]) {
  require problem.has_like_rows(swap), problem.allows(partners)

  spec swapped = swap_rows(partners, swap)
  claim problem.allows(swapped) and problem.price(swapped) == problem.price(partners)

  prove every row, counterpart in swap {
    problem.saved_with_all(swapped, row) == problem.saved_with_all(partners, counterpart)
  } by {
    swapped_row_saves_the_same(problem, swap, partners, row)
  }

  reorder_sum(
    swap,
    row => problem.saved_with_all(swapped, row),
    row => problem.saved_with_all(partners, row),
  )

  // Each price follows from that sum.
  problems.price_by_pairs(problem, partners)
  problems.price_by_pairs(problem, swapped)
}

proof fn swapped_row_saves_the_same(problem: Problem, swap: [Size], partners: [Size?], row: Int) {
  require problem.has_like_rows(swap), problem.allows(partners), 0 <= row < swap.size

  spec swapped = swap_rows(partners, swap)
  claim problem.saved_with_all(swapped, row) == problem.saved_with_all(partners, swap[row])

  counterpart = swap[row]
  reorder_sum(
    swap,
    other => problem.saved(swapped, row, other),
    other => problem.saved(partners, counterpart, other),
  )
}

proof fn reorder_sum(swap: [Size], by_node: fn(Int) -> Int, by_counterpart: fn(Int) -> Int) {
  require every node, counterpart in swap {
    swap.get(counterpart) == node and by_node(node) == by_counterpart(counterpart)
  }

  claim range_list(0, swap.size).sum(by_node) == range_list(0, swap.size).sum(by_counterpart)

  nodes = range_list(0, swap.size)
  prove every node, counterpart in swap {
    nodes[node] == node and nodes[counterpart] == counterpart
  }

  sums.equal_by_pairs(
    nodes,
    nodes,
    by_node,
    by_counterpart,
    (node, counterpart) => swap.get(node) is some(other) and other == counterpart,
  )
}

// Twins are the case in which the swap has just two columns.
pub proof fn twin_stands_in(
  problem: Problem,
  before: [Choice],
  row: Size,
  column: Size,
  twin: Size,
) {
  require column < problem.columns.size, problem.earlier_twins[column] == twin
  require every choice in before { choice.column != column and choice.column != twin }
  claim stands_in(problem, before, Choice { row, column: twin }, Choice { row, column })

  problems.twins_are_like(problem, column, twin)
  swap = problems.swap_of_two(problem.columns.size, column, twin)
  swapped_columns_stand_in(problem, swap, before, row, column)
}

proof fn swapped_columns_stand_in(
  problem: Problem,
  swap: [Size],
  before: [Choice],
  row: Size,
  column: Size,
) {
  require problem.has_like_columns(swap), column < swap.size
  require every choice in before {
    if choice.column is some(kept) and kept < swap.size { swap[kept] == kept }
  }

  spec made = Choice { row, column: swap[column] }
  spec mirrored = Choice { row, column }
  claim stands_in(problem, before, made, mirrored)

  prove every least: Int {
    every partners: List<Size?> {
      if is_floor(problem, before + [made], least)
          and choosing.completes(problem, before + [mirrored], partners) {
        problem.price(partners) >= least
      }
    }
  } by {
    // With its columns swapped, it completes the first choice, for no higher a price.
    swapping_columns_keeps_price(problem, swap, partners)
  }
}

spec fn swap_columns(partners: [Size?], swap: [Size]) -> List<Size?> {
  partners.map(partner => if partner is some(column) and column < swap.size {
    some(swap[column])
  } else {
    none
  })
}

proof fn swapping_columns_keeps_price(problem: Problem, swap: [Size], partners: [Size?]) {
  require problem.has_like_columns(swap), problem.allows(partners)

  spec swapped = swap_columns(partners, swap)
  claim problem.allows(swapped) and problem.price(swapped) <= problem.price(partners)

  problems.saves_no_less(problem, partners, swapped)
}
