// Why edits that give the second graph still do once `apply` has closed the gaps.

part of alignments

proof fn joined_without_gaps(slots: [Size?], added: [Size]) {
  spec all = slots + added.map(node => some(node))
  claim without_gaps(all, all.size) == slots.filter_map(slot => slot) + added
}

// Closing the gaps keeps each partner, at the position that the earlier ones leave it.
proof fn closing_keeps_partners(slots: [Size?], size: Int, end: Int) {
  require is_correspondence(slots, slots.size, size), 0 <= end <= slots.size

  spec closed = without_gaps(slots, end)
  claim every at in 0..end {
    if slots[at] is some(node) { closed.get(without_gaps(slots, at).size) == node }
  }

  claim every node in closed {
    any at in 0..end { slots[at] == node }
  }

  claim closed.all_distinct(node => node)

  if end > 0 { closing_keeps_partners(slots, size, end - 1) }
}

proof fn closing_keeps_labels(edited: Replay, second: Graph, slots: [Size?], end: Int) {
  require is_renumbered(edited, second, slots), 0 <= end <= slots.size

  spec labels = edited.labels_before(end)
  spec partners = without_gaps(slots, end)
  claim labels.size == partners.size and every at, node in partners {
    node < second.nodes.size and labels[at] == second.nodes[node]
  }

  if end > 0 { closing_keeps_labels(edited, second, slots, end - 1) }
}

proof fn closed_nodes_match(
  edited: Replay,
  second: Graph,
  slots: [Size?],
  closed: Graph,
  partners: [Size],
) {
  require is_renumbered(edited, second, slots),
    edited.closes_up_to(closed),
    partners == without_gaps(slots, slots.size)
  claim closed.direction == second.direction, closed.nodes.size == partners.size
  claim every at, node in partners {
    node < second.nodes.size and closed.nodes[at] == second.nodes[node]
  }

  claim are_unmatched(partners, [], second.nodes.size)

  closing_keeps_partners(slots, second.nodes.size, slots.size)
  closing_keeps_labels(edited, second, slots, slots.size)
}

proof fn closed_edges_match(
  edited: Replay,
  second: Graph,
  slots: [Size?],
  closed: Graph,
  partners: [Size],
) {
  require is_renumbered(edited, second, slots),
    edited.closes_up_to(closed),
    partners == without_gaps(slots, slots.size)
  claim every at, edge in closed.edges.entry_list() {
    partners.get(edge.key.0) is some(from)
      and partners.get(edge.key.1) is some(to)
      and second.edge(from, to) == edge.value
  } by {
    open = edited.edges.entry_list()[at]
    unfold is_renumbered(edited, second, slots)
    closing_keeps_partners(slots, second.nodes.size, slots.size)
    closing_keeps_labels(edited, second, slots, open.key.0)
  }
}

spec fn stands_for(second: Graph, slots: [Size?], ends: Ends, other: Ends) -> Bool {
  partner_of(slots, ends.0) is some(from)
    and partner_of(slots, ends.1) is some(to)
    and second.direction.ends(from, to) == other
}

proof fn edges_are_as_many(edited: Replay, second: Graph, slots: [Size?]) {
  require is_renumbered(edited, second, slots), slots.size <= 1 << 49

  spec edges = edited.edges.entry_list()
  spec others = second.edges.entry_list()
  claim edges.size == others.size

  unfold is_renumbered(edited, second, slots)
  prove every edge in edges {
    edge.key == second.direction.ends(edge.key.0, edge.key.1)
      and any other in others { stands_for(second, slots, edge.key, other.key) }
  } by {
    prove edited.edges.get(edge.key) == edge.value
  }

  prove every other in others {
    any edge in edges { stands_for(second, slots, edge.key, other.key) }
  } by {
    if slots.find_where(slot => slot == other.key.0) is some(from)
        and slots.find_where(slot => slot == other.key.1) is some(to) {
      prove edited.edge(from, to) == other.value
    }
  }

  sums.equal_by_pairs(
    edges,
    others,
    _ => 1,
    _ => 1,
    (edge, other) => stands_for(second, slots, edge.key, other.key),
  )
}

proof fn sorts_to_all(sorted: [Size], nodes: [Size], all: [Size]) {
  require sorted.is_sorted(), is_permutation(sorted, nodes)
  require are_unmatched(nodes, [], all.size), every at, node in all { node == at }
  claim sorted == all

  prove every node in sorted { node < all.size and all[node] == node }

  same_members_sorted(sorted, all, (a, b) => a < b)
}
