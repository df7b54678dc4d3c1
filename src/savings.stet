// How much less it costs to turn one part into another than to remove it and add the other.

part proofs/savings, proofs/turning

import ./correspondences { are_inverse, inverse_of, partner_of }
import ./costs { Costs, Prices }
import ./distances { Pair }
import ./graphs { Ends, Graph }
import ./sides { Link, link_of }
import ./sums

// What it costs to remove all of the first graph and add all of the second.
pub fn cost_to_rebuild(first: Graph, second: Graph, costs: Costs) -> Int {
  claim result == rebuilding(Pair { first, second, costs })

  var total = 0
  for label in first.nodes { total += costs.nodes.to_remove(label) }
  for _, label in first.edges { total += costs.edges.to_remove(label) }
  for label in second.nodes { total += costs.nodes.to_add(label) }
  for _, label in second.edges { total += costs.edges.to_add(label) }
  total
}

pub fn of_labels(prices: Prices, from: Str, to: Str) -> Int {
  Int(prices.to_remove(from)) + Int(prices.to_add(to)) - Int(prices.to_relabel(from, to))
}

// An edge never loses by lining up with another, since it can still be removed and added.
pub fn of_edges(prices: Prices, from: Str?, to: Str?) -> Int {
  if from is some(label) and to is some(new_label) {
    max(of_labels(prices, label, new_label), 0)
  } else {
    0
  }
}

pub fn of_links(prices: Prices, from: Link, to: Link) -> Int {
  of_edges(prices, from.outgoing, to.outgoing) + of_edges(prices, from.incoming, to.incoming)
}

// Whether no two parts save more on the way from the second graph to the first than on the way
// there. Only these graphs' labels count, and adding needn't cost the same as removing.
pub fn are_no_greater_back(first: Graph, second: Graph, costs: Costs) -> Bool {
  claim result == never_gains_by_turning(Pair { first, second, costs })

  other_nodes = second.node_labels()
  other_edges = second.edge_labels()
  first.node_labels().all(a => {
    other_nodes.all(b => of_labels(costs.nodes, b, a) <= of_labels(costs.nodes, a, b))
  })
    and first.edge_labels().all(a => {
      other_edges.all(b => of_edges(costs.edges, b, a) <= of_edges(costs.edges, a, b))
    })
}

pub spec fn never_gains_by_turning(pair: Pair) -> Bool {
  opaque

  (every a in pair.first.nodes {
    every b in pair.second.nodes {
      of_labels(pair.costs.nodes, b, a) <= of_labels(pair.costs.nodes, a, b)
    }
  })
    and every _, a in pair.first.edges {
      every _, b in pair.second.edges {
        of_edges(pair.costs.edges, b, a) <= of_edges(pair.costs.edges, a, b)
      }
    }
}

// What two nodes and their loops save.
pub spec fn of_nodes(first: Graph, second: Graph, costs: Costs, node: Size, partner: Size) -> Int {
  require node < first.nodes.size, partner < second.nodes.size

  of_labels(costs.nodes, first.nodes[node], second.nodes[partner])
    + of_edges(costs.edges, first.edge(node, node), second.edge(partner, partner))
}

pub spec fn rebuilding(pair: Pair) -> Int {
  pair.first.nodes.sum(label => Int(pair.costs.nodes.to_remove(label)))
    + pair.first.edges.entry_list().sum(edge => Int(pair.costs.edges.to_remove(edge.value)))
    + pair.second.nodes.sum(label => Int(pair.costs.nodes.to_add(label)))
    + pair.second.edges.entry_list().sum(edge => Int(pair.costs.edges.to_add(edge.value)))
}

// How much more it costs to rebuild on the way back, which may be negative.
pub spec fn shift(pair: Pair) -> Int { rebuilding(pair.turned_around()) - rebuilding(pair) }

// What two of the first graph's nodes save together. A link is counted from both ends, so a node
// with itself counts its own saving twice.
pub spec fn together(pair: Pair, partners: [Size?], a: Int, b: Int) -> Int {
  opaque

  x = partner_of(partners, a) else return 0
  y = partner_of(partners, b) else return 0
  if max(a, b) >= pair.first.nodes.size or x >= pair.second.nodes.size { return 0 }
  if a == b {
    2 * of_nodes(pair.first, pair.second, pair.costs, a, x)
  } else {
    of_links(pair.costs.edges, link_of(pair.first, a, b), link_of(pair.second, x, y))
  }
}

pub spec fn with_all(pair: Pair, partners: [Size?], a: Int) -> Int {
  range_list(0, pair.first.nodes.size).sum(b => together(pair, partners, a, b))
}
