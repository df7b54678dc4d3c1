// A correspondence is a list of each node's partner on the other side, if any.

import ./sums

// Restates a correspondence from the other side.
pub fn inverse(partners: [Size?], other_size: Size) -> List<Size?> {
  claim result.size == other_size
  claim if is_correspondence(partners, partners.size, other_size) { are_inverse(partners, result) }

  List.filled_by(other_size, other => partners.find(other))
}

// Each of `size` nodes has one of `other_size` nodes to itself, or none.
pub spec fn is_correspondence(partners: [Size?], size: Int, other_size: Int) -> Bool {
  partners.size == size
    and (every partner in partners {
      if partner is some(other) { other < other_size }
    })
    and every a, partner in partners {
      every b, other in partners { a == b or partner is none or partner != other }
    }
}

pub spec fn partner_of(partners: [Size?], node: Int) -> Size? {
  if 0 <= node < partners.size { partners[node] } else { none }
}

// The two lists match the same nodes, from opposite sides.
pub spec fn are_inverse(there: [Size?], back: [Size?]) -> Bool {
  (every node, partner in there {
    if partner is some(other) { partner_of(back, other) == node }
  })
    and every node, partner in back {
      if partner is some(other) { partner_of(there, other) == node }
    }
}

// `inverse` for lemmas, which can't suppose that code returns.
pub spec fn inverse_of(partners: [Size?], other_size: Size) -> List<Size?> {
  require is_correspondence(partners, partners.size, other_size), partners.size <= 1 << 48
  claim result.size == other_size and are_inverse(partners, result)

  range_list(0, other_size).map(other => partners.find(other))
}

// A sum over the matched nodes is the same from either side.
pub proof fn sum_by_partners(
  partners: [Size?],
  other_size: Int,
  by_node: fn(Int) -> Int,
  by_partner: fn(Int) -> Int,
) {
  require other_size >= 0, is_correspondence(partners, partners.size, other_size)
  require every node, partner in partners {
    by_node(node) == if partner is some(other) { by_partner(other) } else { 0 }
  }

  require every other in 0..other_size {
    by_partner(other) == 0 or any partner in partners { partner == other }
  }

  claim range_list(0, partners.size).sum(by_node) == range_list(0, other_size).sum(by_partner)

  nodes = range_list(0, partners.size)
  others = range_list(0, other_size)
  prove every node, partner in partners {
    nodes[node] == node and if partner is some(other) { others[other] == other }
  }

  sums.equal_by_pairs(
    nodes,
    others,
    by_node,
    by_partner,
    (node, other) => partner_of(partners, node) == other,
  )
}
