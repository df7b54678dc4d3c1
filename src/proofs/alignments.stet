// Why an alignment's edits cost what its correspondence does.

part of alignments

spec fn are_unmatched(added: [Size], correspondence: [Size?], size: Int) -> Bool {
  added.all_distinct(node => node)
    and (every node in added { node < size and not correspondence.has(node) })
    and every node in 0..size {
      (any other in added { other == node }) or any partner in correspondence { partner == node }
    }
}

// The second graph's node that a number in the edits stands for.
spec fn node_for(correspondence: [Size?], added: [Size], number: Int) -> Size? {
  if number < correspondence.size {
    partner_of(correspondence, number)
  } else {
    try added.get(number - correspondence.size)
  }
}

spec fn are_numbers(numbers: [Size], correspondence: [Size?], added: [Size], size: Int) -> Bool {
  numbers.size == size
    and every node, number in numbers { node_for(correspondence, added, number) == node }
}

spec fn to_keep_or_remove(pair: Pair, partners: [Size?], ends: Ends, label: Str) -> Int {
  if pair.image(partners, ends) is some(new_label)
      and keeps_edge(pair.costs.edges, label, new_label) {
    pair.costs.edges.to_relabel(label, new_label)
  } else {
    pair.costs.edges.to_remove(label)
  }
}

spec fn to_add_unless_kept(pair: Pair, numbers: [Size], ends: Ends, label: Str) -> Int {
  if numbers.get(ends.0) is some(from)
      and numbers.get(ends.1) is some(to)
      and pair.first.edge(from, to) is some(old_label)
      and keeps_edge(pair.costs.edges, old_label, label) {
    0
  } else {
    pair.costs.edges.to_add(label)
  }
}

// `Pair.cost` charges a replaced edge's addition to the first graph's edge, and the edits charge it
// to the second's.
spec fn to_add_again(prices: Prices, label: Str?, new_label: Str?) -> Int {
  if label is some(from) and new_label is some(to) and not keeps_edge(prices, from, to) {
    prices.to_add(to)
  } else {
    0
  }
}

proof fn stages_add_up(pair: Pair, partners: [Size?], added: [Size], numbers: [Size]) {
  require is_plan(pair, partners, added, numbers)

  spec edges = pair.first.edges.entry_list()
  spec others = pair.second.edges.entry_list()
  claim pair.cost(partners)
    == edges.sum(edge => to_keep_or_remove(pair, partners, edge.key, edge.value))
      + range_list(0, pair.first.nodes.size).sum(node => pair.to_change_node(partners, node))
      + added.sum(node => pair.to_add_node([], node))
      + others.sum(edge => to_add_unless_kept(pair, numbers, edge.key, edge.value))

  prices = pair.costs.edges
  added_nodes_cost(pair, partners, added)
  prove every edge in others {
    pair.origin(partners, edge.key) == pair.first.edge(numbers[edge.key.0], numbers[edge.key.1])
  }

  distances.sum_by_images(
    pair,
    partners,
    (from, to) => to_add_again(prices, from, to),
    edge => to_add_again(prices, edge.value, pair.image(partners, edge.key)),
    edge => to_add_again(prices, pair.origin(partners, edge.key), edge.value),
  )
  sums.splits(
    edges,
    edge => pair.to_change_edge(partners, edge.key, edge.value),
    edge => to_keep_or_remove(pair, partners, edge.key, edge.value),
    edge => to_add_again(prices, edge.value, pair.image(partners, edge.key)),
  )
  sums.splits(
    others,
    edge => to_add_unless_kept(pair, numbers, edge.key, edge.value),
    edge => pair.to_add_edge(partners, edge.key, edge.value),
    edge => to_add_again(prices, pair.origin(partners, edge.key), edge.value),
  )
}

proof fn added_nodes_cost(pair: Pair, partners: [Size?], added: [Size]) {
  require are_unmatched(added, partners, pair.second.nodes.size)

  spec all = range_list(0, pair.second.nodes.size)
  claim added.sum(node => pair.to_add_node([], node))
    == all.sum(node => pair.to_add_node(partners, node))

  prove every node in added { all[node] == node }
  sums.equal_by_pairs(
    added,
    all,
    node => pair.to_add_node([], node),
    node => pair.to_add_node(partners, node),
    (a, b) => a == b,
  )
}
