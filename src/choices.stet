// Partial correspondences, which settle some rows and leave the others free.

part proofs/choices

import ./correspondences { partner_of }
import ./problems { Problem }

// A row and the column that it's matched with, if any.
pub data Choice { row: Size, column: Size? }

// The choices are among the problem's rows and columns, and name none of them twice.
pub spec fn are_choices(problem: Problem, choices: [Choice]) -> Bool {
  (every choice in choices {
    choice.row < problem.rows.size
      and if choice.column is some(column) { column < problem.columns.size }
  })
    and every i, a in choices {
      every j, b in choices {
        i == j or a.row != b.row and (a.column is none or a.column != b.column)
      }
    }
}

pub spec fn completes(problem: Problem, choices: [Choice], partners: [Size?]) -> Bool {
  problem.allows(partners)
    and every choice in choices { partner_of(partners, choice.row) == choice.column }
}

// No completion of the choices costs less than this.
pub spec fn is_floor(problem: Problem, choices: [Choice], least: Int) -> Bool {
  opaque

  every partners: List<Size?> {
    if completes(problem, choices, partners) { problem.price(partners) >= least }
  }
}
