// What claims say of a correspondence: a list of each node's partner on the other side, if any.

// Each of `size` nodes has one of `other_size` nodes to itself, or none.
pub spec fn is_correspondence(partners: [Size?], size: Int, other_size: Int) -> Bool {
  partners.size == size
    and (every partner in partners {
      if partner is some(other) { other < other_size }
    })
    and every a, partner in partners {
      every b, other in partners { a == b or partner is none or partner != other }
    }
}

pub spec fn partner_of(partners: [Size?], node: Int) -> Size? {
  if 0 <= node < partners.size { partners[node] } else { none }
}
