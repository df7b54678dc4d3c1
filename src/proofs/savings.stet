// Why a correspondence costs what it would to rebuild the graph, less its savings.

part of savings

pub proof fn cost_by_pairs(pair: Pair, partners: [Size?]) {
  require pair.allows(partners), pair.first.direction == pair.second.direction

  spec nodes = range_list(0, pair.first.nodes.size)
  claim 2 * (rebuilding(pair) - pair.cost(partners)) == nodes.sum(a => with_all(pair, partners, a))

  nodes_cost(pair, partners)
  edges_cost(pair, partners)
  edges_by_ends(pair, partners)
  prove every a in nodes {
    with_all(pair, partners, a)
      == 2 * by_node(pair, partners, a)
        + by_edges_from(pair, partners, a)
        + by_edges_to(pair, partners, a)
  } by {
    parts_of_all(pair, partners, a)
  }

  sum_by_rows_or_columns(
    nodes,
    nodes,
    (a, b) => by_edge(pair, partners, a, b),
    a => by_edges_from(pair, partners, a),
    b => by_edges_to(pair, partners, b),
  )
  sums.splits(
    nodes,
    a => with_all(pair, partners, a),
    a => by_node(pair, partners, a) + by_edges_from(pair, partners, a),
    a => by_node(pair, partners, a) + by_edges_to(pair, partners, a),
  )
  sums.splits(
    nodes,
    a => by_node(pair, partners, a) + by_edges_from(pair, partners, a),
    a => by_node(pair, partners, a),
    a => by_edges_from(pair, partners, a),
  )
  sums.splits(
    nodes,
    a => by_node(pair, partners, a) + by_edges_to(pair, partners, a),
    a => by_node(pair, partners, a),
    a => by_edges_to(pair, partners, a),
  )
}

spec fn by_node(pair: Pair, partners: [Size?], node: Int) -> Int {
  label = pair.first.nodes.get(node) else return 0
  partner = partner_of(partners, node) else return 0
  new_label = pair.second.nodes.get(partner) else return 0
  of_labels(pair.costs.nodes, label, new_label)
}

// What's saved by the edge that's stored under these ends, if any.
spec fn by_edge(pair: Pair, partners: [Size?], from: Int, to: Int) -> Int {
  opaque

  if not (0 <= from < pair.first.nodes.size and 0 <= to < pair.first.nodes.size) { return 0 }
  label = pair.first.edges.get((from, to)) else return 0
  start = partner_of(partners, from) else return 0
  end = partner_of(partners, to) else return 0
  of_edges(pair.costs.edges, label, pair.second.edge(start, end))
}

spec fn by_edges_from(pair: Pair, partners: [Size?], from: Int) -> Int {
  range_list(0, pair.first.nodes.size).sum(to => by_edge(pair, partners, from, to))
}

spec fn by_edges_to(pair: Pair, partners: [Size?], to: Int) -> Int {
  range_list(0, pair.first.nodes.size).sum(from => by_edge(pair, partners, from, to))
}

proof fn parts_of_all(pair: Pair, partners: [Size?], a: Int) {
  require pair.allows(partners),
    pair.first.direction == pair.second.direction,
    0 <= a < partners.size
  claim with_all(pair, partners, a)
    == 2 * by_node(pair, partners, a)
      + by_edges_from(pair, partners, a)
      + by_edges_to(pair, partners, a)

  nodes = range_list(0, pair.first.nodes.size)

  sum_differs_at(
    nodes,
    a,
    b => together(pair, partners, a, b),
    b => by_edge(pair, partners, a, b) + by_edge(pair, partners, b, a),
  )
}

// What it would have cost to add a node's partner.
spec fn to_add_partner(pair: Pair, partners: [Size?], node: Int) -> Int {
  partner = partner_of(partners, node) else return 0
  pair.to_add_node([], partner)
}

proof fn nodes_cost(pair: Pair, partners: [Size?]) {
  require pair.allows(partners)

  spec nodes = range_list(0, pair.first.nodes.size)
  spec others = range_list(0, pair.second.nodes.size)
  claim nodes.sum(a => pair.to_change_node(partners, a))
      + others.sum(x => pair.to_add_node(partners, x))
    == pair.first.nodes.sum(label => Int(pair.costs.nodes.to_remove(label)))
      + pair.second.nodes.sum(label => Int(pair.costs.nodes.to_add(label)))
      - nodes.sum(a => by_node(pair, partners, a))

  sums.by_position(
    pair.first.nodes,
    label => Int(pair.costs.nodes.to_remove(label)),
    a => pair.to_change_node([], a),
  )
  sums.by_position(
    pair.second.nodes,
    label => Int(pair.costs.nodes.to_add(label)),
    x => pair.to_add_node([], x),
  )
  correspondences.sum_by_partners(
    partners,
    pair.second.nodes.size,
    a => to_add_partner(pair, partners, a),
    x => pair.to_add_node([], x) - pair.to_add_node(partners, x),
  )
  prove nodes.sum(a => pair.to_change_node(partners, a))
      + nodes.sum(a => by_node(pair, partners, a))
    == nodes.sum(a => pair.to_change_node([], a))
      + nodes.sum(a => to_add_partner(pair, partners, a))
  prove others.sum(x => pair.to_add_node([], x) - pair.to_add_node(partners, x))
    == others.sum(x => pair.to_add_node([], x)) - others.sum(x => pair.to_add_node(partners, x))
}

// What it would have cost to add the edge that this one lines up with.
spec fn to_add_image(pair: Pair, partners: [Size?], ends: Ends) -> Int {
  new_label = pair.image(partners, ends) else return 0
  pair.costs.edges.to_add(new_label)
}

proof fn edges_cost(pair: Pair, partners: [Size?]) {
  require pair.allows(partners), pair.first.direction == pair.second.direction

  spec edges = pair.first.edges.entry_list()
  spec others = pair.second.edges.entry_list()
  claim edges.sum(edge => pair.to_change_edge(partners, edge.key, edge.value))
      + others.sum(edge => pair.to_add_edge(partners, edge.key, edge.value))
    == edges.sum(edge => Int(pair.costs.edges.to_remove(edge.value)))
      + others.sum(edge => Int(pair.costs.edges.to_add(edge.value)))
      - edges.sum(edge => by_edge(pair, partners, edge.key.0, edge.key.1))

  distances.sum_by_images(
    pair,
    partners,
    (_, new_label) => Int(pair.costs.edges.to_add(new_label)),
    edge => to_add_image(pair, partners, edge.key),
    edge => pair.costs.edges.to_add(edge.value) - pair.to_add_edge(partners, edge.key, edge.value),
  )
  prove every edge in edges {
    pair.to_change_edge(partners, edge.key, edge.value)
        + by_edge(pair, partners, edge.key.0, edge.key.1)
      == pair.costs.edges.to_remove(edge.value) + to_add_image(pair, partners, edge.key)
  }

  prove edges.sum(edge => pair.to_change_edge(partners, edge.key, edge.value))
      + edges.sum(edge => by_edge(pair, partners, edge.key.0, edge.key.1))
    == edges.sum(edge => Int(pair.costs.edges.to_remove(edge.value)))
      + edges.sum(edge => to_add_image(pair, partners, edge.key))
}

spec fn by_edge_if_from(pair: Pair, partners: [Size?], from: Int, ends: Ends) -> Int {
  if ends.0 == from { by_edge(pair, partners, ends.0, ends.1) } else { 0 }
}

proof fn edges_by_ends(pair: Pair, partners: [Size?]) {
  spec edges = pair.first.edges.entry_list()
  spec nodes = range_list(0, pair.first.nodes.size)
  claim edges.sum(edge => by_edge(pair, partners, edge.key.0, edge.key.1))
    == nodes.sum(a => by_edges_from(pair, partners, a))

  prove every edge in edges {
    by_edge(pair, partners, edge.key.0, edge.key.1)
      == nodes.sum(a => by_edge_if_from(pair, partners, a, edge.key))
  } by {
    sum_differs_at(nodes, edge.key.0, a => by_edge_if_from(pair, partners, a, edge.key), _ => 0)
  }

  prove every a in nodes {
    by_edges_from(pair, partners, a)
      == edges.sum(edge => by_edge_if_from(pair, partners, a, edge.key))
  } by {
    edges_from(pair, partners, a)
  }

  sum_by_rows_or_columns(
    edges,
    nodes,
    (edge, a) => by_edge_if_from(pair, partners, a, edge.key),
    edge => by_edge(pair, partners, edge.key.0, edge.key.1),
    a => by_edges_from(pair, partners, a),
  )
}

proof fn edges_from(pair: Pair, partners: [Size?], from: Int) {
  spec edges = pair.first.edges.entry_list()
  claim by_edges_from(pair, partners, from)
    == edges.sum(edge => by_edge_if_from(pair, partners, from, edge.key))

  nodes = range_list(0, pair.first.nodes.size)
  prove every edge in edges { nodes[edge.key.1] == edge.key.1 }

  sums.equal_by_pairs(
    nodes,
    edges,
    to => by_edge(pair, partners, from, to),
    edge => by_edge_if_from(pair, partners, from, edge.key),
    (to, edge) => edge.key.0 == from and edge.key.1 == to,
  )
}
