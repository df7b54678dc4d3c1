// How much less it costs to turn one part into another than to remove it and add the other.

import ./costs { Costs, Prices }
import ./graphs { Graph }
import ./sides { Link }

// What it costs to remove all of the first graph and add all of the second.
pub fn cost_to_rebuild(first: Graph, second: Graph, costs: Costs) -> Int {
  var total = 0
  for label in first.nodes { total += costs.nodes.to_remove(label) }
  for _, label in first.edges { total += costs.edges.to_remove(label) }
  for label in second.nodes { total += costs.nodes.to_add(label) }
  for _, label in second.edges { total += costs.edges.to_add(label) }
  total
}

pub fn of_labels(prices: Prices, from: Str, to: Str) -> Int {
  Int(prices.to_remove(from)) + Int(prices.to_add(to)) - Int(prices.to_relabel(from, to))
}

// An edge never loses by lining up with another, since it can still be removed and added.
pub fn of_edges(prices: Prices, from: Str?, to: Str?) -> Int {
  if from is some(label) and to is some(new_label) {
    max(of_labels(prices, label, new_label), 0)
  } else {
    0
  }
}

pub fn of_links(prices: Prices, from: Link, to: Link) -> Int {
  of_edges(prices, from.outgoing, to.outgoing) + of_edges(prices, from.incoming, to.incoming)
}

// What two nodes and their loops save.
pub spec fn of_nodes(first: Graph, second: Graph, costs: Costs, node: Size, partner: Size) -> Int {
  require node < first.nodes.size, partner < second.nodes.size

  of_labels(costs.nodes, first.nodes[node], second.nodes[partner])
    + of_edges(costs.edges, first.edge(node, node), second.edge(partner, partner))
}
