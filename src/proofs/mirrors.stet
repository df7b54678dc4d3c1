// Why swapping like parts turns each completion of one choice into as cheap a one of another.

part of mirrors

proof fn moved_rows_stand_in(
  problem: Problem,
  images: [Size],
  before: [Choice],
  row: Size,
  column: Size?,
) {
  require problem.has_like_rows(images), row < images.size
  require every choice in before { images.get(choice.row) == choice.row }

  spec made = Choice { row, column }
  spec mirrored = Choice { row: images[row], column }
  claim stands_in(problem, before, made, mirrored)

  prove every least: Int {
    every partners: List<Size?> {
      if is_floor(problem, before + [made], least)
          and choosing.completes(problem, before + [mirrored], partners) {
        problem.price(partners) >= least
      }
    }
  } by {
    // With its rows moved, it completes the first choice, for the same price.
    moving_rows_keeps_price(problem, images, partners)
    choosing.is_above_floor(problem, before + [made], least, move_rows(partners, images))
  }
}

spec fn move_rows(partners: [Size?], images: [Size]) -> List<Size?> {
  images.map(image => partner_of(partners, image))
}

proof fn moving_rows_keeps_price(problem: Problem, images: [Size], partners: [Size?]) {
  require problem.has_like_rows(images), problem.allows(partners)

  spec moved = move_rows(partners, images)
  claim problem.allows(moved) and problem.price(moved) == problem.price(partners)

  prove problem.allows(moved)
  prove every row, image in images {
    problem.saved_with_all(moved, row) == problem.saved_with_all(partners, image)
  } by {
    moved_row_saves_the_same(problem, images, partners, row)
  }

  reorder_sum(
    images,
    row => problem.saved_with_all(moved, row),
    row => problem.saved_with_all(partners, row),
  )

  // Each price follows from that sum.
  problems.price_by_pairs(problem, partners)
  problems.price_by_pairs(problem, moved)
}

proof fn moved_row_saves_the_same(problem: Problem, images: [Size], partners: [Size?], row: Int) {
  require problem.has_like_rows(images), problem.allows(partners), 0 <= row < images.size

  spec moved = move_rows(partners, images)
  claim problem.saved_with_all(moved, row) == problem.saved_with_all(partners, images[row])

  image = images[row]
  reorder_sum(
    images,
    other => problem.saved(moved, row, other),
    other => problem.saved(partners, image, other),
  )
}

proof fn reorder_sum(images: [Size], by_node: fn(Int) -> Int, by_image: fn(Int) -> Int) {
  require every node, image in images {
    images.get(image) == node and by_node(node) == by_image(image)
  }

  claim range_list(0, images.size).sum(by_node) == range_list(0, images.size).sum(by_image)

  nodes = range_list(0, images.size)
  prove every node, image in images { nodes[node] == node and nodes[image] == image }
  sums.equal_by_pairs(
    nodes,
    nodes,
    by_node,
    by_image,
    (node, image) => images.get(node) is some(other) and other == image,
  )
}

proof fn moved_columns_stand_in(
  problem: Problem,
  images: [Size],
  before: [Choice],
  row: Size,
  column: Size,
) {
  require problem.has_like_columns(images), column < images.size
  require every choice in before {
    if choice.column is some(kept) { images.get(kept) == kept }
  }

  spec made = Choice { row, column: images[column] }
  spec mirrored = Choice { row, column }
  claim stands_in(problem, before, made, mirrored)

  prove every least: Int {
    every partners: List<Size?> {
      if is_floor(problem, before + [made], least)
          and choosing.completes(problem, before + [mirrored], partners) {
        problem.price(partners) >= least
      }
    }
  } by {
    // With its columns moved, it completes the first choice, for no higher a price.
    moving_columns_keeps_price(problem, images, partners)
    choosing.is_above_floor(problem, before + [made], least, move_columns(partners, images))
  }
}

spec fn move_columns(partners: [Size?], images: [Size]) -> List<Size?> {
  partners.map(partner => if partner is some(column) and column < images.size {
    some(images[column])
  } else {
    none
  })
}

proof fn moving_columns_keeps_price(problem: Problem, images: [Size], partners: [Size?]) {
  require problem.has_like_columns(images), problem.allows(partners)

  spec moved = move_columns(partners, images)
  claim problem.allows(moved) and problem.price(moved) <= problem.price(partners)

  problems.saves_no_less(problem, partners, moved)
}
