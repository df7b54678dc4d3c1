// A slow, plain account of edit distance. It reads the package's data, and calls none of its code.

import ../graphdistance { Alignment, Costs, Graph, Prices }

// The least cost of any correspondence, found by trying them all.
pub fn distance(first: Graph, second: Graph, costs: Costs) -> Int {
  all = correspondences(first.nodes.size, second.nodes.size)
  all.map(partners => cost_of(first, second, costs, partners)).min()
    else panic("there's always one")
}

// Every way to give some of the first graph's nodes a partner of their own.
pub fn correspondences(first_size: Size, second_size: Size) -> List<List<Size?>> {
  var all: List<List<Size?>> = [[]]
  for _ in 0..first_size {
    var longer = List<List<Size?>>()
    for partners in all {
      longer.push(partners + [none])
      for node in 0..second_size {
        if not partners.has(node) { longer.push(partners + [some(node)]) }
      }
    }

    all = longer
  }

  all
}

pub fn cost_of(first: Graph, second: Graph, costs: Costs, partners: [Size?]) -> Int {
  var total = 0
  for node, label in first.nodes {
    total += if partners[node] is some(other) {
      relabeling(costs.nodes, label, second.nodes[other])
    } else {
      removing(costs.nodes, label)
    }
  }

  for node, label in second.nodes {
    if not partners.has(node) { total += adding(costs.nodes, label) }
  }

  var covered = List<(Size, Size)>()
  for (from, to), label in first.edges {
    if partners[from] is some(start)
        and partners[to] is some(end)
        and second.edges.get(key(second, start, end)) is some(new_label) {
      covered.push(key(second, start, end))
      replacing = removing(costs.edges, label) + adding(costs.edges, new_label)
      total += min(relabeling(costs.edges, label, new_label), replacing)
    } else {
      total += removing(costs.edges, label)
    }
  }

  for ends, label in second.edges {
    if not covered.has(ends) { total += adding(costs.edges, label) }
  }

  total
}

// Makes the edits one by one, expects to end with the second graph, and returns what they cost.
pub fn replay(first: Graph, second: Graph, costs: Costs, alignment: Alignment) -> Int {
  var nodes = Map<Size, Text>(), edges = copy first.edges, next: Size = first.nodes.size, total = 0
  for node, label in first.nodes { nodes[node] = label }
  for change in alignment.edits {
    match change {
      :add_node(node, label) => {
        expect node == next
        next += 1
        nodes[node] = label
        total += adding(costs.nodes, label)
      }
      :remove_node(node, label) => {
        expect nodes.swap_remove(node) == label
        expect edges.all((ends, _) => ends.0 != node and ends.1 != node)
        total += removing(costs.nodes, label)
      }
      :relabel_node(node, label, new_label) => {
        expect nodes.get(node) == label and label != new_label
        nodes[node] = new_label
        total += relabeling(costs.nodes, label, new_label)
      }
      :add_edge(from, to, label) => {
        expect nodes.has(from) and nodes.has(to) and not edges.has(key(first, from, to))
        edges[key(first, from, to)] = label
        total += adding(costs.edges, label)
      }
      :remove_edge(from, to, label) => {
        expect edges.swap_remove(key(first, from, to)) == label
        total += removing(costs.edges, label)
      }
      :relabel_edge(from, to, label, new_label) => {
        expect edges.get(key(first, from, to)) == label and label != new_label
        edges[key(first, from, to)] = new_label
        total += relabeling(costs.edges, label, new_label)
      }
    }
  }

  // This has the second graph's node for each number that the edits use.
  partners = alignment.correspondence + alignment.added.map(node => some(node))
  expect partners.size == next
    and nodes.size == second.nodes.size
    and edges.size == second.edges.size
  for node, label in second.nodes {
    expect partners.find(node) is some(number) and nodes.get(number) == label
  }

  for (from, to), label in second.edges {
    expect partners.find(from) is some(start)
      and partners.find(to) is some(end)
      and edges.get(key(first, start, end)) == label
  }

  total
}

fn key(graph: Graph, from: Size, to: Size) -> (Size, Size) {
  if graph.direction == :directed { (from, to) } else { (min(from, to), max(from, to)) }
}

fn adding(prices: Prices, label: Str) -> Int { prices.add_by_label.get(label) else prices.add }

fn removing(prices: Prices, label: Str) -> Int {
  prices.remove_by_label.get(label) else prices.remove
}

fn relabeling(prices: Prices, from: Str, to: Str) -> Int {
  if from == to { 0 } else { prices.relabel_by_labels.get((from, to)) else prices.relabel }
}
