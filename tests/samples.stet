// Made-up graphs and costs. It's a plain module, so that scripts and benchmarks can use it too.

import random { Rng }
import ../graphdistance { Cost, Costs, Direction, Graph, Limit, Prices }

// With so few labels, ties and symmetries are common.
const labels: List<Text> = ["a", "b", "c"]

pub data Pair { first: Graph, second: Graph, costs: Costs }

pub fn pair(edit rng: Rng, most_nodes: Size) -> Pair {
  direction = any_direction(edit rng)
  first = graph(edit rng, direction, rng.below(most_nodes + 1))
  second = graph(edit rng, direction, rng.below(most_nodes + 1))
  Pair { first, second, costs: costs(edit rng) }
}

pub data Library { query: Graph, collection: List<Graph>, costs: Costs }

// The collection may be empty, or have a graph twice.
pub fn library(edit rng: Rng, size: Size) -> Library {
  direction = any_direction(edit rng)
  query = graph(edit rng, direction, size)
  var collection = List<Graph>()
  for _ in 0..rng.below(8) {
    fresh = graph(edit rng, direction, size - 1 + rng.below(3))
    collection.push(
      if rng.chance(0.2) and rng.choice(collection) is some(again) { again } else { fresh }
    )
  }

  Library { query, collection, costs: costs(edit rng) }
}

pub fn any_direction(edit rng: Rng) -> Direction {
  if rng.chance(0.5) { :directed } else { :undirected }
}

// A graph of any density, which may have loops.
pub fn graph(edit rng: Rng, direction: Direction, size: Size) -> Graph {
  variety = 1 + rng.below(labels.size)
  density = rng.float()
  var made = Graph(direction)
  for _ in 0..size { _ = made.add_node(labels[rng.below(variety)]) }
  for from in 0..size {
    for to in 0..size {
      is_possible = direction == :directed or from <= to
      if is_possible and rng.chance(if from == to { density / 4.0 } else { density }) {
        made.add_edge(from, to, labels[rng.below(variety)])
      }
    }
  }

  made
}

// Nodes with these labels, each joined to the next.
pub fn chain(direction: Direction, nodes: [Str], edge_label: Str) -> Graph {
  var made = Graph(direction, nodes)
  for at in 1..nodes.size { made.add_edge(at - 1, at, edge_label) }
  made
}

pub fn tree(edit rng: Rng, size: Size) -> Graph {
  var made = Graph(:undirected)
  for node in 0..size {
    _ = made.add_node(labels[rng.below(labels.size)])
    if node > 0 { made.add_edge(rng.below(node), node, "a") }
  }

  made
}

// A chain of mostly carbon, with branches and rings. Its neighborhoods are so alike that the search
// has to go deep.
pub fn molecule(edit rng: Rng, size: Size) -> Graph {
  var made = Graph(:undirected)
  for node in 0..size {
    _ = made.add_node(if rng.chance(0.85) { "C" } else { "O" })
    if node > 0 {
      bond = if rng.chance(0.85) { "-" } else { "=" }
      made.add_edge(node - 1 - rng.below(min(node, 3)), node, bond)
    }

    if node >= 5 and rng.chance(0.125) { made.add_edge(node - 5, node, "-") }
  }

  made
}

// Gives each atom hydrogens until it has four neighbors.
pub fn with_hydrogens(take graph: Graph) -> Graph {
  for node in 0..graph.nodes.size {
    for _ in graph.edges.count((ends, _) => ends.0 == node or ends.1 == node)..4 {
      hydrogen = graph.add_node("H")
      graph.add_edge(node, hydrogen, "-")
    }
  }

  graph
}

// Copies of a part, each joined in the same way to a hub, and maybe to a second one.
pub fn like_parts(edit rng: Rng, part: Graph, count: Size) -> Graph {
  has_end = rng.chance(0.5)
  var made = Graph(part.direction, ["hub", "hub"][..1 + Int(has_end)])
  for _ in 0..count {
    start = made.nodes.size
    for label in part.nodes { _ = made.add_node(label) }
    for (from, to), label in part.edges { made.add_edge(start + from, start + to, label) }
    made.add_edge(0, start, "a")
    if has_end { made.add_edge(made.nodes.size - 1, 1, "a") }
  }

  made
}

// Puts a new node into one edge, or moves one of its ends, or relabels or removes it.
pub fn with_edge_changed(edit rng: Rng, original: Graph) -> Graph {
  changed = rng.choice(original.edges.keys()) else return original
  var made = Graph(original.direction)
  for label in original.nodes { _ = made.add_node(label) }
  for ends, label in original.edges {
    if ends != changed { made.add_edge(ends.0, ends.1, label) }
  }

  (from, to) = changed
  match rng.below(3) {
    0 => {
      added = made.add_node("a")
      made.add_edge(from, added, "a")
      if from != to { made.add_edge(added, to, "a") }
    }
    1 => made.add_edge(from, to, "c")
    else => {
      other = rng.below(made.nodes.size)
      if made.edge(other, to) is none { made.add_edge(other, to, "a") }
    }
  }

  made
}

// Leaves out edges or adds some, until the graph has so many. It has to have room for them.
pub fn with_edge_count(edit rng: Rng, original: Graph, count: Size) -> Graph {
  var made = Graph(original.direction), kept = original.edges.entry_list()
  for label in original.nodes { _ = made.add_node(label) }
  rng.shuffle(edit kept)
  for edge in kept.first_items(count) { made.add_edge(edge.key.0, edge.key.1, edge.value) }
  while made.edges.size < count {
    from = rng.below(made.nodes.size)
    to = rng.below(made.nodes.size)
    if made.edge(from, to) is none { made.add_edge(from, to, labels[rng.below(labels.size)]) }
  }

  made
}

// A renumbered copy of a graph, and the number that each of the original's nodes has in it.
pub data Variant { graph: Graph, numbers: List<Size?> }

// Each change relabels a node or removes an edge.
pub fn variant(edit rng: Rng, original: Graph, changes: Size) -> Variant {
  var nodes = copy original.nodes, edges = copy original.edges
  for _ in 0..changes {
    if rng.chance(0.5) {
      nodes[rng.below(nodes.size)] = "S"
    } else if rng.choice(edges.keys()) is some(ends) {
      _ = edges.swap_remove(ends)
    }
  }

  var order = List.filled_by(nodes.size, node => node)
  rng.shuffle(edit order)
  var made = Graph(original.direction), numbers = List.filled(nodes.size, Size(0))
  for node in order { numbers[node] = made.add_node(nodes[node]) }
  for (from, to), label in edges { made.add_edge(numbers[from], numbers[to], label) }
  Variant { graph: made, numbers: numbers.map(number => some(number)) }
}

// Costs that may be free, lopsided or as large as they can be, and that needn't make sense
// together.
pub fn costs(edit rng: Rng) -> Costs {
  if rng.chance(0.25) { return Costs {} }
  scale = rng.below(4)
  nodes = prices(edit rng, scale)
  Costs { nodes, edges: prices(edit rng, scale) }
}

fn prices(edit rng: Rng, scale: Int) -> Prices {
  var made = Prices {
    add: cost(edit rng, scale),
    remove: cost(edit rng, scale),
    relabel: cost(edit rng, scale),
  }

  for label in labels {
    if rng.chance(0.2) { made.add_by_label[label] = cost(edit rng, scale) }
    if rng.chance(0.2) { made.remove_by_label[label] = cost(edit rng, scale) }
    for other in labels {
      if rng.chance(0.2) {
        made.relabel_by_labels[(label, other)] = cost(edit rng, scale)
      }
    }
  }

  made
}

fn cost(edit rng: Rng, scale: Int) -> Cost {
  match scale {
    0 => u32(rng.below(4))
    1 => u32(10 * rng.below(6))
    2 => u32(rng.below(1000))
    else => if rng.chance(0.5) { u32.max_value() } else { u32(rng.below(3)) }
  }
}

// A molecule's costs. Each price is about `usual`, but for a share that are any power of ten.
pub fn molecule_costs(edit rng: Rng, usual: Size, odd_share: F64) -> Costs {
  nodes = prices_by_label(edit rng, ["C", "O"], usual, odd_share)
  Costs { nodes, edges: prices_by_label(edit rng, ["-", "="], usual, odd_share) }
}

fn prices_by_label(edit rng: Rng, names: [Str], usual: Size, odd_share: F64) -> Prices {
  var made = Prices {}
  for label in names {
    made.add_by_label[label] = usual_or_odd(edit rng, usual, odd_share)
    made.remove_by_label[label] = usual_or_odd(edit rng, usual, odd_share)
    for other in names {
      made.relabel_by_labels[(label, other)] = usual_or_odd(edit rng, usual, odd_share)
    }
  }

  made
}

fn usual_or_odd(edit rng: Rng, usual: Size, odd_share: F64) -> Cost {
  u32(if rng.chance(odd_share) { 10.pow(rng.below(10)) } else { usual + rng.below(usual + 1) })
}

// A limit that's usually one of these distances, or just to either side of it.
pub fn limit_near(edit rng: Rng, distances: [Int]) -> Limit {
  if rng.chance(0.1) {
    return if rng.chance(0.5) { 0 } else { Int.max_value() }
  }

  distance = rng.choice(distances) else return 0
  max(distance - 1 + rng.below(3), 0)
}
