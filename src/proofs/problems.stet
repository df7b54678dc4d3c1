// Facts about a correspondence's price.

part of problems

// What a row saves by its node, and by its links to earlier rows.
spec fn Problem.saved_at(self, partners: [Size?], row: Int) -> Int {
  column = partner_of(partners, row) else return 0
  @for_node(row, column)
    + range_list(0, @rows.size).sum(other => @saved_with_earlier(partners, row, other))
}

spec fn Problem.saved_with_earlier(self, partners: [Size?], row: Int, other: Int) -> Int {
  if other < row { @saved(partners, row, other) } else { 0 }
}

pub proof fn link_is_sound(problem: Problem, a: Int, b: Int, x: Int, y: Int) {
  require 0 <= a < problem.rows.size, 0 <= b < problem.rows.size
  require 0 <= x < problem.columns.size, 0 <= y < problem.columns.size
  claim problem.is_sound_link(a, b, x, y)
}

pub proof fn saved_is_symmetric(problem: Problem, partners: [Size?], a: Int, b: Int) {
  require problem.allows(partners)
  claim problem.saved(partners, a, b) == problem.saved(partners, b, a)
}

// Adding up every two rows, in both orders, counts all that's saved twice.
pub proof fn price_by_pairs(problem: Problem, partners: [Size?]) {
  require problem.allows(partners)
  claim 2 * (problem.rebuild_cost - problem.price(partners))
    == range_list(0, problem.rows.size).sum(row => problem.saved_with_all(partners, row))

  square_is_two_triangles(problem, partners, problem.rows.size)
}

proof fn square_is_two_triangles(problem: Problem, partners: [Size?], size: Int) {
  require problem.allows(partners), 0 <= size <= problem.rows.size

  spec rows = range_list(0, size)
  claim 2 * rows.sum(a => problem.saved_at(partners, a))
    == rows.sum(a => range_list(0, size).sum(b => problem.saved(partners, a, b)))

  if size > 0 {
    last = size - 1
    earlier = range_list(0, last)
    square_is_two_triangles(problem, partners, last)
    prove every a in earlier {
      problem.saved(partners, a, last) == problem.saved(partners, last, a)
    } by {
      saved_is_symmetric(problem, partners, a, last)
    }

    prove earlier.sum(a => range_list(0, size).sum(b => problem.saved(partners, a, b)))
      == earlier.sum(a => range_list(0, last).sum(b => problem.saved(partners, a, b)))
        + earlier.sum(b => problem.saved(partners, last, b))
    sums.stops_at(
      last,
      problem.rows.size,
      b => problem.saved_with_earlier(partners, last, b),
      b => problem.saved(partners, last, b),
    )
    prove 2 * problem.saved_at(partners, last)
      == problem.saved(partners, last, last)
        + 2 * earlier.sum(b => problem.saved(partners, last, b))
  }
}

pub proof fn saves_no_less(problem: Problem, before: [Size?], after: [Size?]) {
  require problem.allows(before), problem.allows(after)
  require every a in 0..before.size {
    every b in 0..before.size { problem.saved(after, a, b) >= problem.saved(before, a, b) }
  }

  claim problem.price(after) <= problem.price(before)

  rows = range_list(0, problem.rows.size)
  price_by_pairs(problem, before)
  price_by_pairs(problem, after)
  prove every a in rows {
    problem.saved_with_all(before, a) <= problem.saved_with_all(after, a)
  }
}

// The swap that leaves every other node where it is.
pub spec fn swap_of_two(size: Size, a: Size, b: Size) -> List<Size> {
  List.filled_by(size, node => if node == a { b } else if node == b { a } else { node })
}

pub proof fn twins_are_like(problem: Problem, column: Size, twin: Size) {
  require column < problem.columns.size, problem.earlier_twins[column] == twin

  spec swap = swap_of_two(problem.columns.size, column, twin)
  claim problem.has_like_columns(swap)

  prove every x, new_x in swap { new_x == counterpart_of(x, column, twin) }
  prove every x, new_x in swap {
    every y, new_y in swap {
      every a in 0..problem.rows.size {
        every b in 0..problem.rows.size {
          problem.for_link(a, b, new_x, new_y) == problem.for_link(a, b, x, y)
        }
      }
    }
  } by {
    // Twins are only compared by their own ends of their links, but the far ends save the same.
    link_is_sound(problem, a, b, x, y)
    link_is_sound(problem, a, b, new_x, new_y)
  }
}

// So a bound on the saving can be rounded down to a multiple of the unit.
pub proof fn saving_is_in_units(problem: Problem, partners: [Size?]) {
  claim divides(problem.unit, problem.rebuild_cost - problem.price(partners))

  rows = range_list(0, problem.rows.size)
  prove every row in rows { divides(problem.unit, problem.saved_at(partners, row)) } by {
    row_is_in_units(problem, partners, row)
  }

  sum_is_in_units(rows, row => problem.saved_at(partners, row), problem.unit)
}

proof fn row_is_in_units(problem: Problem, partners: [Size?], row: Int) {
  claim divides(problem.unit, problem.saved_at(partners, row))

  if partner_of(partners, row) is some(column) {
    rows = range_list(0, problem.rows.size)
    sum_is_in_units(rows, other => problem.saved_with_earlier(partners, row, other), problem.unit)
    divides_both(
      problem.unit,
      problem.for_node(row, column),
      rows.sum(other => problem.saved_with_earlier(partners, row, other)),
    )
  }
}

proof fn sum_is_in_units(xs: [Int], f: fn(Int) -> Int, unit: Int) {
  require every x in xs { divides(unit, f(x)) }
  claim divides(unit, xs.sum(f))

  if xs.last() is some(x) { sum_is_in_units(xs[..xs.size - 1], f, unit) }
}

proof fn divides_both(unit: Int, a: Int, b: Int) {
  require divides(unit, a), divides(unit, b)
  claim divides(unit, a + b)
}

// The tables price every correspondence as the graphs do.
pub proof fn price_is_cost(problem: Problem, pair: Pair, partners: [Size?], restated: [Size?]) {
  require problem.is_for(pair.first, pair.second, pair.costs)
  require problem.allows(partners), problem.restates(partners, restated)
  claim pair.allows(restated) and pair.cost(restated) == problem.price(partners)

  sizes_agree(problem, pair)
  price_by_pairs(problem, partners)
  savings.cost_by_pairs(pair, restated)
  if problem.is_flipped {
    prove every node, partner in restated {
      savings.with_all(pair, restated, node)
        == if partner is some(row) { problem.saved_with_all(partners, row) } else { 0 }
    } by {
      flipped_row_agrees(problem, pair, partners, restated, node)
    }

    prove every row in 0..partners.size {
      partners[row] is not none or problem.saved_with_all(partners, row) == 0
    } by {
      if partners[row] is none {
        sum_bounds(
          range_list(0, problem.rows.size),
          other => problem.saved(partners, row, other),
          0,
          0,
        )
      }
    }

    correspondences.sum_by_partners(
      restated,
      problem.rows.size,
      node => savings.with_all(pair, restated, node),
      row => problem.saved_with_all(partners, row),
    )
  } else {
    prove every row in 0..partners.size {
      savings.with_all(pair, restated, row) == problem.saved_with_all(partners, row)
    } by {
      row_agrees(problem, pair, partners, row)
    }
  }
}

proof fn sizes_agree(problem: Problem, pair: Pair) {
  spec size = pair.first.nodes.size
  spec other_size = pair.second.nodes.size

  require problem.is_for(pair.first, pair.second, pair.costs)

  claim pair.first.direction == pair.second.direction,
    problem.rebuild_cost == savings.rebuilding(pair)
  claim problem.is_flipped == is_larger(pair.first, pair.second),
    problem.rows.size == min(size, other_size),
    problem.columns.size == max(size, other_size)
}

proof fn row_agrees(problem: Problem, pair: Pair, partners: [Size?], row: Int) {
  require problem.is_for(pair.first, pair.second, pair.costs),
    not problem.is_flipped,
    pair.allows(partners)
  require 0 <= row < partners.size
  claim savings.with_all(pair, partners, row) == problem.saved_with_all(partners, row)

  prove every other in 0..partners.size {
    savings.together(pair, partners, row, other) == problem.saved(partners, row, other)
  }
}

proof fn flipped_row_agrees(
  problem: Problem,
  pair: Pair,
  partners: [Size?],
  restated: [Size?],
  node: Int,
) {
  require problem.is_for(pair.first, pair.second, pair.costs), problem.is_flipped
  require problem.allows(partners), pair.allows(restated), are_inverse(partners, restated)
  require 0 <= node < restated.size
  claim savings.with_all(pair, restated, node)
    == if partner_of(restated, node) is some(row) {
      problem.saved_with_all(partners, row)
    } else {
      0
    }

  if partner_of(restated, node) is some(row) {
    correspondences.sum_by_partners(
      restated,
      problem.rows.size,
      other => savings.together(pair, restated, node, other),
      other => problem.saved(partners, row, other),
    )
  }
}

pub proof fn each_price_is_a_cost(problem: Problem, pair: Pair, partners: [Size?]) {
  require problem.is_for(pair.first, pair.second, pair.costs), problem.allows(partners)
  claim pair.can_cost(problem.price(partners))

  price_is_cost(
    problem,
    pair,
    partners,
    if problem.is_flipped { inverse_of(partners, problem.columns.size) } else { partners },
  )
}

pub proof fn each_cost_is_a_price(problem: Problem, pair: Pair, restated: [Size?]) {
  require problem.is_for(pair.first, pair.second, pair.costs), pair.allows(restated)
  claim any partners: List<Size?> {
    problem.allows(partners) and problem.price(partners) == pair.cost(restated)
  }

  price_is_cost(
    problem,
    pair,
    if problem.is_flipped { inverse_of(restated, problem.rows.size) } else { restated },
    restated,
  )
}

// Any two sets of tables for one pair price a correspondence alike.
pub proof fn prices_agree(problem: Problem, other: Problem, pair: Pair, partners: [Size?]) {
  require problem.is_for(pair.first, pair.second, pair.costs), problem.allows(partners)
  require other.is_for(pair.first, pair.second, pair.costs)
  claim other.allows(partners) and other.price(partners) == problem.price(partners)

  restated = if problem.is_flipped { inverse_of(partners, problem.columns.size) } else { partners }
  price_is_cost(problem, pair, partners, restated)
  price_is_cost(other, pair, partners, restated)
}
