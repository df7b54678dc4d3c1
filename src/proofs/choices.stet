// Two ways to change a completion without raising its price, which let the search skip branches.

part of choices

// Giving a row one of two free twins is as good as giving it the other.
pub proof fn twin_has_same_floor(
  problem: Problem,
  choices: [Choice],
  row: Size,
  column: Size,
  twin: Size,
  least: Int,
) {
  require twin < column < problem.columns.size, problem.are_twins(column, twin)
  require every choice in choices { choice.column != column and choice.column != twin }
  require is_floor(problem, choices + [Choice { row, column: twin }], least)
  claim is_floor(problem, choices + [Choice { row, column }], least)

  prove every partners: List<Size?> {
    if completes(problem, choices + [Choice { row, column }], partners) {
      problem.price(partners) >= least
    }
  } by {
    trade_keeps_price(problem, partners, column, twin)
  }
}

spec fn trade(partners: [Size?], a: Size, b: Size) -> List<Size?> {
  partners.map(partner => if partner == a {
    some(b)
  } else if partner == b {
    some(a)
  } else {
    partner
  })
}

proof fn trade_keeps_price(problem: Problem, partners: [Size?], column: Size, twin: Size) {
  require problem.allows(partners),
    twin < column < problem.columns.size,
    problem.are_twins(column, twin)

  spec traded = trade(partners, column, twin)
  claim problem.allows(traded) and problem.price(traded) <= problem.price(partners)

  prove every a, x in partners {
    every b, y in partners { problem.saved(traded, a, b) == problem.saved(partners, a, b) }
  } by {
    if x is some(from) and y is some(to) {
      problems.twins_save_the_same(problem, a, b, from, to, column, twin)
    }
  }

  problems.saves_no_less(problem, partners, traded)
}

// A row that has no column loses nothing by taking a spare one whose own saving isn't negative.
pub proof fn spare_column_is_harmless(
  problem: Problem,
  partners: [Size?],
  row: Size,
  column: Size,
) {
  require problem.allows(partners), row < partners.size, partners[row] is none
  require column < problem.columns.size,
    not partners.has(column),
    problem.for_node(row, column) >= 0

  spec fuller = partners.with_item_at(row, column)
  claim problem.allows(fuller) and problem.price(fuller) <= problem.price(partners)

  problems.saves_no_less(problem, partners, fuller)
}

pub proof fn is_above_floor(problem: Problem, choices: [Choice], least: Int, partners: [Size?]) {
  require is_floor(problem, choices, least), completes(problem, choices, partners)
  claim problem.price(partners) >= least
}

// More choices before the last one leave fewer completions, and so can't lower its floor.
pub proof fn floor_outlasts_choices(problem: Problem, path: [Choice], last: Choice) {
  claim every depth in 0..=path.size {
    every least: Int {
      if is_floor(problem, path[..depth] + [last], least) {
        is_floor(problem, path + [last], least)
      }
    }
  }
}
