// Why a lower bound holds for the way back, if no two parts save more there.

part of savings

pub proof fn floor_turns_around(pair: Pair, least: Int) {
  require pair.first.direction == pair.second.direction, never_gains_by_turning(pair)
  require pair.costs_at_least(least)

  spec back = pair.turned_around()
  claim back.costs_at_least(least + shift(pair))

  prove every partners: List<Size?> {
    if back.allows(partners) { back.cost(partners) >= least + shift(pair) }
  } by {
    way_back_saves_no_more(pair, inverse_of(partners, pair.first.nodes.size), partners)
  }
}

pub proof fn way_back_saves_no_more(pair: Pair, there: [Size?], back: [Size?]) {
  spec turned = pair.turned_around()

  require pair.first.direction == pair.second.direction, never_gains_by_turning(pair)
  require pair.allows(there), turned.allows(back), are_inverse(there, back)

  claim rebuilding(turned) - turned.cost(back) <= rebuilding(pair) - pair.cost(there)

  nodes = range_list(0, pair.first.nodes.size)
  cost_by_pairs(pair, there)
  cost_by_pairs(turned, back)
  prove every x, partner in back {
    with_all(turned, back, x)
      == if partner is some(a) { back_with_all(pair, there, back, a) } else { 0 }
  } by {
    row_turns_around(pair, there, back, x)
  }

  prove every a in nodes {
    there[a] is not none or back_with_all(pair, there, back, a) == 0
  } by {
    if there[a] is none {
      sum_bounds(nodes, b => back_together(pair, there, back, a, b), 0, 0)
    }
  }

  correspondences.sum_by_partners(
    back,
    pair.first.nodes.size,
    x => with_all(turned, back, x),
    a => back_with_all(pair, there, back, a),
  )
  prove every a in nodes {
    back_with_all(pair, there, back, a) <= with_all(pair, there, a)
  } by {
    prove every b in nodes {
      back_together(pair, there, back, a, b) <= together(pair, there, a, b)
    } by {
      two_nodes_save_no_more(pair, there, back, a, b)
    }
  }
}

// What the partners of two of the first graph's nodes save together on the way back.
spec fn back_together(pair: Pair, there: [Size?], back: [Size?], a: Int, b: Int) -> Int {
  x = partner_of(there, a) else return 0
  y = partner_of(there, b) else return 0
  together(pair.turned_around(), back, x, y)
}

spec fn back_with_all(pair: Pair, there: [Size?], back: [Size?], a: Int) -> Int {
  range_list(0, pair.first.nodes.size).sum(b => back_together(pair, there, back, a, b))
}

proof fn row_turns_around(pair: Pair, there: [Size?], back: [Size?], x: Int) {
  spec turned = pair.turned_around()

  require pair.allows(there), turned.allows(back), are_inverse(there, back), 0 <= x < back.size

  claim with_all(turned, back, x)
    == if back[x] is some(a) { back_with_all(pair, there, back, a) } else { 0 }

  if back[x] is some(a) {
    correspondences.sum_by_partners(
      back,
      pair.first.nodes.size,
      y => together(turned, back, x, y),
      b => back_together(pair, there, back, a, b),
    )
  }
}

proof fn two_nodes_save_no_more(pair: Pair, there: [Size?], back: [Size?], a: Int, b: Int) {
  require pair.first.direction == pair.second.direction, never_gains_by_turning(pair)
  require pair.allows(there), pair.turned_around().allows(back), are_inverse(there, back)
  claim back_together(pair, there, back, a, b) <= together(pair, there, a, b)
}
