// Why an assignment's total is a bound: no correspondence collects any node's share twice.

import ./correspondences { is_correspondence, partner_of }
import ./sums

// An amount for each of some nodes. Every other node's is 0.
pub spec data Shares { nodes: List<Size>, amounts: List<Int> }

pub spec fn Shares.fit(self, size: Int) -> Bool {
  @nodes.size == @amounts.size
    and @nodes.all_distinct(node => node)
    and (every node in @nodes { node < size })
    and every amount in @amounts { amount >= 0 }
}

pub spec fn Shares.for_node(self, node: Int) -> Int {
  at = @nodes.find_where(other => other == node) else return 0
  @amounts.get(at) else 0
}

pub spec fn Shares.for_partner(self, partners: [Size?], row: Int) -> Int {
  column = partner_of(partners, row) else return 0
  @for_node(column)
}

pub proof fn bound_the_sum(
  rows: Shares,
  columns: Shares,
  partners: [Size?],
  width: Int,
  gain: fn(Int) -> Int,
) {
  require width >= 0,
    is_correspondence(partners, partners.size, width),
    rows.fit(partners.size),
    columns.fit(width)
  require every row in 0..partners.size {
    gain(row) <= rows.for_node(row) + columns.for_partner(partners, row)
  }

  claim range_list(0, partners.size).sum(gain) <= rows.amounts.sum() + columns.amounts.sum()

  add_up(rows, partners.size)
  partners_add_up(columns, partners, width)
}

proof fn add_up(shares: Shares, size: Int) {
  require shares.fit(size)
  claim range_list(0, size).sum(node => shares.for_node(node)) == shares.amounts.sum()

  all = range_list(0, size)
  places = range_list(0, shares.amounts.size)
  prove every at, node in shares.nodes { all[node] == node and places[at] == at }
  sums.equal_by_pairs(
    all,
    places,
    node => shares.for_node(node),
    at => shares.amounts.get(at) else 0,
    (node, at) => shares.nodes.get(at) is some(other) and other == node,
  )
}

proof fn partners_add_up(shares: Shares, partners: [Size?], width: Int) {
  require width >= 0, shares.fit(width), is_correspondence(partners, partners.size, width)
  claim range_list(0, partners.size).sum(row => shares.for_partner(partners, row))
    <= shares.amounts.sum()

  correspondences.sum_by_partners(
    partners,
    width,
    row => shares.for_partner(partners, row),
    column => shares.if_matched(partners, column),
  )
  add_up(shares, width)
}

spec fn Shares.if_matched(self, partners: [Size?], column: Int) -> Int {
  if any partner in partners { partner == column } { @for_node(column) } else { 0 }
}
