// Why the branches that are left out hide no cheaper completion.

part of relaxations

// It's a choice for the free row at this position, with the bound that its loss gives.
spec fn Relaxation.is_branch(self, problem: Problem, at: Int, branch: Branch) -> Bool {
  share = @assignment.row_shares.get(at) else return false
  @rows.nodes.get(at) == branch.choice.row and match branch.choice.column {
    none => branch.bound == @least_price(problem, max(share, 0))
    some(column) => any position, other_share in @assignment.column_shares {
      @columns.nodes.get(position) == column
        and branch.bound == @least_price(problem, share + other_share - @gain(at, position))
    }
  }
}

// The column has a branch, or else a free twin before it.
spec fn Relaxation.is_tried(
  self,
  problem: Problem,
  row: Size,
  column: Size,
  found: [Branch],
) -> Bool {
  (partner_of(problem.earlier_twins, column) is some(twin) and @columns.has(twin))
    or any branch in found { branch.choice == Choice { row, column } }
}

spec fn Relaxation.are_all_branches(self, problem: Problem, at: Int, found: [Branch]) -> Bool {
  row = @rows.nodes.get(at) else return false
  (every branch in found { @is_branch(problem, at, branch) })
    and (every column in @columns.nodes { @is_tried(problem, row, column, found) })
    and (@has_spare_column(problem, row)
      or any branch in found { branch.choice == Choice { row, column: none } })
}

spec fn Relaxation.has_spare_column(self, problem: Problem, row: Int) -> Bool {
  @columns.nodes.count(column => problem.for_node(row, column) >= 0) >= @rows.nodes.size
}

proof fn branches_split(
  relaxation: Relaxation,
  problem: Problem,
  choices: [Choice],
  at: Int,
  found: [Branch],
) {
  require relaxation.is_solved(problem, choices), relaxation.are_all_branches(problem, at, found)
  claim splits(problem, choices, found)

  prove every branch in found { branch.is_sound(problem, choices) } by {
    branch_is_sound(relaxation, problem, choices, at, branch)
  }

  prove every least: Int {
    if every branch in found { is_floor(problem, choices + [branch.choice], least) } {
      is_floor(problem, choices, least)
    }
  } by {
    floor_of_all(relaxation, problem, choices, at, found, least)
  }
}

proof fn branch_is_sound(
  relaxation: Relaxation,
  problem: Problem,
  choices: [Choice],
  at: Int,
  branch: Branch,
) {
  require relaxation.is_solved(problem, choices), relaxation.is_branch(problem, at, branch)
  claim branch.is_sound(problem, choices)

  prove are_choices(problem, choices + [branch.choice])
  prove every partners: List<Size?> {
    if completes(problem, choices + [branch.choice], partners) {
      problem.price(partners) >= branch.bound
    }
  } by {
    price_after_loss(relaxation, problem, choices, partners, branch.choice.row)
  }
}

proof fn floor_of_all(
  relaxation: Relaxation,
  problem: Problem,
  choices: [Choice],
  at: Int,
  found: [Branch],
  least: Int,
) {
  require relaxation.has_free_nodes(problem, choices),
    relaxation.are_all_branches(problem, at, found)
  require every branch in found { is_floor(problem, choices + [branch.choice], least) }
  claim is_floor(problem, choices, least)

  row = relaxation.rows.nodes[at]
  prove every column in relaxation.columns.nodes {
    is_floor(problem, choices + [Choice { row, column }], least)
  } by {
    floor_of_column(relaxation, problem, choices, row, column, found, least)
  }

  prove is_floor(problem, choices + [Choice { row, column: none }], least) by {
    if relaxation.has_spare_column(problem, row) {
      floor_without_column(relaxation, problem, choices, row, least)
    }
  }

  prove every partners: List<Size?> {
    if completes(problem, choices, partners) { problem.price(partners) >= least }
  } by {
    made = Choice { row, column: partners[row] }
    prove if made.column is some(column) { relaxation.columns.has(column) }
  }
}

proof fn floor_of_column(
  relaxation: Relaxation,
  problem: Problem,
  choices: [Choice],
  row: Size,
  column: Size,
  found: [Branch],
  least: Int,
) {
  require relaxation.has_free_nodes(problem, choices), relaxation.columns.has(column)
  require every other in relaxation.columns.nodes {
    relaxation.is_tried(problem, row, other, found)
  }

  require every branch in found { is_floor(problem, choices + [branch.choice], least) }
  decreases column
  claim is_floor(problem, choices + [Choice { row, column }], least)

  if problem.earlier_twins[column] is some(twin) and relaxation.columns.has(twin) {
    floor_of_column(relaxation, problem, choices, row, twin, found, least)
    mirrors.twin_stands_in(problem, choices, row, column, twin)
  }
}

proof fn floor_without_column(
  relaxation: Relaxation,
  problem: Problem,
  choices: [Choice],
  row: Size,
  least: Int,
) {
  require relaxation.has_free_nodes(problem, choices),
    relaxation.rows.has(row),
    relaxation.has_spare_column(problem, row)
  require every column in relaxation.columns.nodes {
    is_floor(problem, choices + [Choice { row, column }], least)
  }

  spec without = Choice { row, column: none }
  claim is_floor(problem, choices + [without], least)

  prove every partners: List<Size?> {
    if completes(problem, choices + [without], partners) { problem.price(partners) >= least }
  } by {
    takes_a_spare_column(relaxation, problem, choices, row, least, partners)
  }
}

proof fn takes_a_spare_column(
  relaxation: Relaxation,
  problem: Problem,
  choices: [Choice],
  row: Size,
  least: Int,
  partners: [Size?],
) {
  require relaxation.has_free_nodes(problem, choices),
    relaxation.rows.has(row),
    relaxation.has_spare_column(problem, row)
  require every column in relaxation.columns.nodes {
    is_floor(problem, choices + [Choice { row, column }], least)
  }

  require completes(problem, choices, partners), partner_of(partners, row) is none
  claim problem.price(partners) >= least

  harmless = relaxation.columns.nodes.filter(column => problem.for_node(row, column) >= 0)
  if harmless.first_where(column => not partners.has(column)) is some(column) {
    fuller = partners.with_item_at(row, column)
    choosing.spare_column_is_harmless(problem, partners, row, column)
    choosing.is_above_floor(problem, choices + [Choice { row, column }], least, fuller)
  } else {
    // Each free row would have one of them, but this row has none.
    pigeonhole(harmless, column => partners.find(column) else row, relaxation.rows.nodes)
  }
}

pub proof fn below_branch(problem: Problem, before: [Choice], branch: Branch) {
  require branch.is_sound(problem, before)
  claim every least: Int {
    least > branch.bound or is_floor(problem, before + [branch.choice], least)
  }
}
