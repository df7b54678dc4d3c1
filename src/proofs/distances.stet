// The edges that line up can be counted from either graph.

part of distances

pub proof fn sum_by_images(
  pair: Pair,
  partners: [Size?],
  by_labels: fn(Str, Str) -> Int,
  in_first: fn(MapEntry<Ends, Text>) -> Int,
  in_second: fn(MapEntry<Ends, Text>) -> Int,
) {
  spec edges = pair.first.edges.entry_list()
  spec others = pair.second.edges.entry_list()

  require pair.allows(partners), pair.first.direction == pair.second.direction
  require every edge in edges {
    in_first(edge)
      == if pair.image(partners, edge.key) is some(label) {
        by_labels(edge.value, label)
      } else {
        0
      }
  }

  require every edge in others {
    in_second(edge)
      == if pair.origin(partners, edge.key) is some(label) {
        by_labels(label, edge.value)
      } else {
        0
      }
  }

  claim edges.sum(in_first) == others.sum(in_second)

  edges_pair_off(pair, partners)
  sums.equal_by_pairs(
    edges,
    others,
    in_first,
    in_second,
    (edge, other) => lines_up(pair, partners, edge.key, other.key),
  )
}

spec fn lines_up(pair: Pair, partners: [Size?], ends: Ends, other: Ends) -> Bool {
  opaque

  partner_of(partners, ends.0) is some(from)
    and partner_of(partners, ends.1) is some(to)
    and pair.second.direction.ends(from, to) == other
}

proof fn edges_pair_off(pair: Pair, partners: [Size?]) {
  spec edges = pair.first.edges.entry_list()
  spec others = pair.second.edges.entry_list()

  require pair.allows(partners), pair.first.direction == pair.second.direction

  claim every edge in edges {
    pair.image(partners, edge.key) is none
      or any other in others { lines_up(pair, partners, edge.key, other.key) }
  }

  claim every other in others {
    pair.origin(partners, other.key) is none
      or any edge in edges { lines_up(pair, partners, edge.key, other.key) }
  } by {
    if partners.find(other.key.0) is some(from) and partners.find(other.key.1) is some(to) {
      prove lines_up(pair, partners, pair.first.direction.ends(from, to), other.key)
    }
  }

  claim every edge in edges {
    every other in others {
      if lines_up(pair, partners, edge.key, other.key) {
        pair.image(partners, edge.key) == other.value
          and pair.origin(partners, other.key) == edge.value
      }
    }
  }

  claim every other in others {
    every i, a in edges {
      every j, b in edges {
        if lines_up(pair, partners, a.key, other.key)
            and lines_up(pair, partners, b.key, other.key) {
          i == j
        }
      }
    }
  }

  claim every edge in edges {
    every i, a in others {
      every j, b in others {
        if lines_up(pair, partners, edge.key, a.key) and lines_up(pair, partners, edge.key, b.key) {
          i == j
        }
      }
    }
  }
}
