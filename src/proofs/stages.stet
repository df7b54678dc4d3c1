// What each stage of an alignment's edits leaves of the first graph.

part of alignments

// The new label of an edge that isn't removed.
spec fn kept_edge(pair: Pair, partners: [Size?], ends: Ends) -> Text? {
  if_kept(pair.costs.edges, try pair.first.edges.get(ends), pair.image(partners, ends))
}

spec fn if_kept(prices: Prices, label: Str?, new_label: Str?) -> Text? {
  if label is some(from) and new_label is some(to) and keeps_edge(prices, from, to) {
    to
  } else {
    none
  }
}

spec fn has_kept_edges(edges: SpecMap<Ends, Text>, pair: Pair, partners: [Size?]) -> Bool {
  every ends: Ends { edges.get(ends) == kept_edge(pair, partners, ends) }
}

spec fn joins_only_kept_nodes(edges: SpecMap<Ends, Text>, partners: [Size?]) -> Bool {
  every ends, _ in edges {
    partner_of(partners, ends.0) is not none and partner_of(partners, ends.1) is not none
  }
}

// The first so many nodes are relabeled or removed, and the rest are as they were.
spec fn has_changed_nodes(
  edited: Replay,
  first: Graph,
  second: Graph,
  partners: [Size?],
  count: Int,
) -> Bool {
  edited.did_all_fit
    and edited.direction == first.direction
    and edited.nodes.size == first.nodes.size
    and every node, label in edited.nodes {
      if node >= count {
        label == first.nodes[node]
      } else if partner_of(partners, node) is some(other) {
        label == second.nodes.get(other)
      } else {
        label is none
      }
    }
}

spec fn has_added_nodes(edited: Replay, before: Replay, second: Graph, added: [Size]) -> Bool {
  edited.did_all_fit == before.did_all_fit
    and edited.direction == before.direction
    and identical(edited.edges, before.edges)
    and edited.nodes.size == before.nodes.size + added.size
    and every number, label in edited.nodes {
      if number < before.nodes.size {
        label == before.nodes[number]
      } else {
        label == second.nodes.get(added[number - before.nodes.size])
      }
    }
}

// All of the second graph's nodes are there, with just the edges that were kept.
spec fn is_ready_for_edges(edited: Replay, pair: Pair, numbers: [Size]) -> Bool {
  edited.did_all_fit
    and edited.direction == pair.second.direction
    and numbers.size == pair.second.nodes.size
    and numbers.all_distinct(number => number)
    and (every number in numbers { edited.label(number) is not none })
    and every a, from in numbers {
      every b, to in numbers {
        edited.edge(from, to)
          == if_kept(pair.costs.edges, pair.first.edge(from, to), pair.second.edge(a, b))
      }
    }
}

// The second graph's edges are there too, apart from those that are `left`.
spec fn has_added_edges(
  edited: Replay,
  before: Replay,
  second: Graph,
  numbers: [Size],
  left: SpecMap<Ends, Text>,
) -> Bool {
  edited.did_all_fit
    and edited.direction == before.direction
    and edited.nodes == before.nodes
    and numbers.size == second.nodes.size
    and (every a, from in numbers {
      every b, to in numbers {
        if left.has(second.direction.ends(a, b)) {
          edited.edge(from, to) == before.edge(from, to)
        } else {
          edited.edge(from, to) == second.edge(a, b)
        }
      }
    })
    and every ends: Ends {
      not edited.edges.has(ends)
        or before.edges.has(ends)
        or ends == before.direction.ends(ends.0, ends.1)
          and before.label(ends.0) is not none
          and before.label(ends.1) is not none
    }
}

// The nodes that `change_nodes` and `add_nodes` leave.
spec fn has_final_nodes(edited: Replay, pair: Pair, partners: [Size?], added: [Size]) -> Bool {
  edited.did_all_fit
    and edited.direction == pair.first.direction
    and edited.nodes.size == partners.size + added.size
    and every number, label in edited.nodes {
      if node_for(partners, added, number) is some(node) {
        label == pair.second.nodes.get(node)
      } else {
        label is none
      }
    }
}

proof fn numbers_go_both_ways(pair: Pair, partners: [Size?], added: [Size], numbers: [Size]) {
  require is_plan(pair, partners, added, numbers)
  claim every number in 0..partners.size + added.size {
    if node_for(partners, added, number) is some(node) {
      node < numbers.size and numbers[node] == number
    }
  }
}

spec fn is_plan(pair: Pair, partners: [Size?], added: [Size], numbers: [Size]) -> Bool {
  pair.allows(partners)
    and pair.first.direction == pair.second.direction
    and are_unmatched(added, partners, pair.second.nodes.size)
    and are_numbers(numbers, partners, added, pair.second.nodes.size)
}

proof fn edges_can_be_added(
  pair: Pair,
  partners: [Size?],
  added: [Size],
  numbers: [Size],
  edited: Replay,
) {
  require is_plan(pair, partners, added, numbers)
  require has_final_nodes(edited, pair, partners, added),
    has_kept_edges(edited.edges, pair, partners)
  claim is_ready_for_edges(edited, pair, numbers)
}

proof fn stages_give_second(
  pair: Pair,
  partners: [Size?],
  added: [Size],
  numbers: [Size],
  before: Replay,
  edited: Replay,
) {
  require is_plan(pair, partners, added, numbers)
  require has_final_nodes(before, pair, partners, added),
    has_kept_edges(before.edges, pair, partners)
  require has_added_edges(edited, before, pair.second, numbers, SpecMap())

  spec all = partners + added.map(node => some(node))
  claim is_renumbered(edited, pair.second, all)

  numbers_go_both_ways(pair, partners, added, numbers)
  prove every number, node in all { node == node_for(partners, added, number) }
}
