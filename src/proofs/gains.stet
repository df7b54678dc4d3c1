// Why no completion saves more than the assignment's gains allow.

part of relaxations

spec fn Relaxation.least_price(self, problem: Problem, loss: Int) -> Int {
  opaque

  problem.rebuild_cost
    - (@chosen_saving + (@total_gain - loss).floor_div(2)).floor_div(problem.unit) * problem.unit
}

spec fn Relaxation.row_shares(self) -> Shares {
  Shares { nodes: @rows.nodes, amounts: @assignment.row_shares }
}

spec fn Relaxation.column_shares(self) -> Shares {
  Shares { nodes: @columns.nodes, amounts: @assignment.column_shares }
}

spec fn Relaxation.gain_for(self, partners: [Size?], row: Int) -> Int {
  at = @rows.position(row) else return 0
  column = partner_of(partners, row) else return 0
  position = @columns.position(column) else return 0
  @gain(at, position)
}

// How far a row's gain is below its own share and its partner's.
spec fn Relaxation.loss_for(self, partners: [Size?], row: Int) -> Int {
  @row_shares().for_node(row)
    + @column_shares().for_partner(partners, row)
    - @gain_for(partners, row)
}

proof fn bound_is_floor(relaxation: Relaxation, problem: Problem, choices: [Choice]) {
  require relaxation.is_solved(problem, choices)

  spec least = relaxation.least_price(problem, 0)
  claim is_floor(problem, choices, least)

  // There's no row -1, so it has no loss.
  prove every partners: List<Size?> {
    if completes(problem, choices, partners) { problem.price(partners) >= least }
  } by {
    price_after_loss(relaxation, problem, choices, partners, -1)
  }
}

proof fn price_after_loss(
  relaxation: Relaxation,
  problem: Problem,
  choices: [Choice],
  partners: [Size?],
  row: Int,
) {
  require relaxation.is_solved(problem, choices), completes(problem, choices, partners)
  claim problem.price(partners)
    >= relaxation.least_price(problem, relaxation.loss_for(partners, row))

  saving_within_gains(relaxation, problem, choices, partners)
  gains_within_total(relaxation, problem, choices, partners, row)
  problems.saving_is_in_units(problem, partners)
}

proof fn gains_within_total(
  relaxation: Relaxation,
  problem: Problem,
  choices: [Choice],
  partners: [Size?],
  row: Int,
) {
  require relaxation.is_solved(problem, choices), completes(problem, choices, partners)

  spec all = range_list(0, problem.rows.size)
  spec loss = relaxation.loss_for(partners, row)
  claim all.sum(other => relaxation.gain_for(partners, other)) + loss <= relaxation.total_gain

  shares_fit(relaxation, problem, choices)

  shares.bound_the_sum(
    relaxation.row_shares(),
    relaxation.column_shares(),
    partners,
    problem.columns.size,
    other => relaxation.gain_for(partners, other) + if other == row { loss } else { 0 },
  )
  if 0 <= row < all.size {
    sum_differs_at(
      all,
      row,
      other => relaxation.gain_for(partners, other),
      other => relaxation.gain_for(partners, other) + if other == row { loss } else { 0 },
    )
  }
}

proof fn shares_fit(relaxation: Relaxation, problem: Problem, choices: [Choice]) {
  require relaxation.is_solved(problem, choices)

  spec rows = relaxation.row_shares()
  spec columns = relaxation.column_shares()
  claim rows.fit(problem.rows.size),
    columns.fit(problem.columns.size),
    relaxation.total_gain == rows.amounts.sum() + columns.amounts.sum()
}

// What's saved by the link from a chosen row to a free one.
spec fn across(problem: Problem, rows: FreeNodes, partners: [Size?], from: Int, to: Int) -> Int {
  if not rows.has(from) and rows.has(to) { problem.saved(partners, from, to) } else { 0 }
}

spec fn across_from(problem: Problem, rows: FreeNodes, partners: [Size?], from: Int) -> Int {
  range_list(0, problem.rows.size).sum(to => across(problem, rows, partners, from, to))
}

spec fn across_to(problem: Problem, rows: FreeNodes, partners: [Size?], to: Int) -> Int {
  range_list(0, problem.rows.size).sum(from => across(problem, rows, partners, from, to))
}

// A gain counts a link to a chosen row twice, so that the chosen row needn't count it.
proof fn saving_within_gains(
  relaxation: Relaxation,
  problem: Problem,
  choices: [Choice],
  partners: [Size?],
) {
  require relaxation.is_solved(problem, choices), completes(problem, choices, partners)

  spec all = range_list(0, problem.rows.size)
  claim 2 * (problem.rebuild_cost - problem.price(partners) - relaxation.chosen_saving)
    <= all.sum(row => relaxation.gain_for(partners, row))

  free = relaxation.rows
  chosen = relaxation.chosen
  extends_chosen(relaxation, problem, choices, partners)
  problems.price_by_pairs(problem, partners)
  problems.price_by_pairs(problem, chosen)
  sum_by_rows_or_columns(
    all,
    all,
    (from, to) => across(problem, free, partners, from, to),
    row => across_from(problem, free, partners, row),
    row => across_to(problem, free, partners, row),
  )
  prove every row in all {
    more_saved(problem, free, chosen, partners, row) <= relaxation.gain_for(partners, row)
  } by {
    if free.has(row) {
      free_row_saves(relaxation, problem, choices, partners, row)
    } else {
      chosen_row_saves(problem, free, chosen, partners, row)
    }
  }

  sum_le(
    all,
    row => more_saved(problem, free, chosen, partners, row),
    row => relaxation.gain_for(partners, row),
  )
  sums.splits(
    all,
    row => problem.saved_with_all(partners, row) + across_to(problem, free, partners, row),
    row => more_saved(problem, free, chosen, partners, row),
    row => problem.saved_with_all(chosen, row) + across_from(problem, free, partners, row),
  )
}

// A row's part in what a completion saves beyond the choices, doubled.
spec fn more_saved(
  problem: Problem,
  rows: FreeNodes,
  chosen: [Size?],
  partners: [Size?],
  row: Int,
) -> Int {
  problem.saved_with_all(partners, row)
    + across_to(problem, rows, partners, row)
    - problem.saved_with_all(chosen, row)
    - across_from(problem, rows, partners, row)
}

spec fn extends(problem: Problem, rows: FreeNodes, chosen: [Size?], partners: [Size?]) -> Bool {
  problem.allows(chosen) and problem.allows(partners) and every row, partner in chosen {
    if rows.has(row) { partner is none } else { partner == partners[row] }
  }
}

proof fn extends_chosen(
  relaxation: Relaxation,
  problem: Problem,
  choices: [Choice],
  partners: [Size?],
) {
  require relaxation.is_solved(problem, choices), completes(problem, choices, partners)
  claim extends(problem, relaxation.rows, relaxation.chosen, partners),
    keeps_free(relaxation.rows, relaxation.columns, partners)
  claim relaxation.chosen_saving == problem.rebuild_cost - problem.price(relaxation.chosen)
}

proof fn chosen_row_saves(
  problem: Problem,
  rows: FreeNodes,
  chosen: [Size?],
  partners: [Size?],
  row: Int,
) {
  require extends(problem, rows, chosen, partners), not rows.has(row)
  claim more_saved(problem, rows, chosen, partners, row) == 0

  all = range_list(0, problem.rows.size)
  sum_bounds(all, from => across(problem, rows, partners, from, row), 0, 0)
  sums.splits(
    all,
    other => problem.saved(partners, row, other),
    other => problem.saved(chosen, row, other),
    to => across(problem, rows, partners, row, to),
  )
}

proof fn free_row_saves(
  relaxation: Relaxation,
  problem: Problem,
  choices: [Choice],
  partners: [Size?],
  row: Int,
) {
  require relaxation.is_solved(problem, choices),
    completes(problem, choices, partners),
    relaxation.rows.has(row)
  claim more_saved(problem, relaxation.rows, relaxation.chosen, partners, row)
    <= relaxation.gain_for(partners, row)

  all = range_list(0, problem.rows.size)
  free = relaxation.rows
  chosen = relaxation.chosen
  sum_bounds(all, other => problem.saved(chosen, row, other), 0, 0)
  if partner_of(partners, row) is some(column) {
    parts_of_row(problem, free, partners, row, column)
    links_to_choices(relaxation, problem, choices, partners, row, column)
    parts_of_gain(relaxation, problem, choices, partners, row, column)
  }
}

proof fn parts_of_row(problem: Problem, rows: FreeNodes, partners: [Size?], row: Int, column: Int) {
  require problem.allows(partners), rows.has(row), partner_of(partners, row) == column
  claim problem.saved_with_all(partners, row)
    == 2 * problem.for_node(row, column)
      + with_free_rows(problem, rows, partners, row)
      + across_to(problem, rows, partners, row)

  all = range_list(0, problem.rows.size)
  prove every other in all {
    problem.saved(partners, row, other) == problem.saved(partners, other, row)
  } by {
    problems.saved_is_symmetric(problem, partners, row, other)
  }

  sum_differs_at(
    all,
    row,
    other => problem.saved(partners, row, other),
    other => with_free_row(problem, rows, partners, row, other)
      + across(problem, rows, partners, other, row),
  )
}

proof fn links_to_choices(
  relaxation: Relaxation,
  problem: Problem,
  choices: [Choice],
  partners: [Size?],
  row: Int,
  column: Int,
) {
  require relaxation.is_solved(problem, choices), completes(problem, choices, partners)
  require relaxation.rows.has(row), partner_of(partners, row) == column
  claim across_to(problem, relaxation.rows, partners, row)
    == with_choices(problem, choices, row, column)

  all = range_list(0, problem.rows.size)
  free = relaxation.rows

  prove every choice in choices { all[choice.row] == choice.row }
  sums.equal_by_pairs(
    all,
    choices,
    from => across(problem, free, partners, from, row),
    choice => with_choice(problem, choice, row, column),
    (from, choice) => choice.row == from,
  )
}

proof fn parts_of_gain(
  relaxation: Relaxation,
  problem: Problem,
  choices: [Choice],
  partners: [Size?],
  row: Int,
  column: Int,
) {
  require relaxation.is_solved(problem, choices), completes(problem, choices, partners)
  require relaxation.rows.has(row), partner_of(partners, row) == column
  claim relaxation.gain_for(partners, row)
    >= 2 * problem.for_node(row, column)
      + with_free_rows(problem, relaxation.rows, partners, row)
      + 2 * with_choices(problem, choices, row, column)

  extends_chosen(relaxation, problem, choices, partners)
  unfold relaxation.is_solved(problem, choices)
  if relaxation.rows.position(row) is some(at)
      and relaxation.columns.position(column) is some(position) {
    neighborhoods.bounds_a_row(
      problem,
      relaxation.rows,
      relaxation.columns,
      partners,
      row,
      column,
      relaxation.shape_gain(at, position),
    )
  }
}
