// Facts about floors and completions, which let the search skip branches.

part of choices

// A row that has no column loses nothing by taking a spare one whose own saving isn't negative.
pub proof fn spare_column_is_harmless(
  problem: Problem,
  partners: [Size?],
  row: Size,
  column: Size,
) {
  require problem.allows(partners), row < partners.size, partners[row] is none
  require column < problem.columns.size,
    not partners.has(column),
    problem.for_node(row, column) >= 0

  spec fuller = partners.with_item_at(row, column)
  claim problem.allows(fuller) and problem.price(fuller) <= problem.price(partners)

  problems.saves_no_less(problem, partners, fuller)
}

pub proof fn is_above_floor(problem: Problem, choices: [Choice], least: Int, partners: [Size?]) {
  require is_floor(problem, choices, least), completes(problem, choices, partners)
  claim problem.price(partners) >= least
}

// More choices before the last one leave fewer completions, and so can't lower its floor.
pub proof fn floor_outlasts_choices(problem: Problem, path: [Choice], last: Choice) {
  claim every depth in 0..=path.size {
    every least: Int {
      if is_floor(problem, path[..depth] + [last], least) {
        is_floor(problem, path + [last], least)
      }
    }
  }
}
