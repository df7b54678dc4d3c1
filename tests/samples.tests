// Random graphs and costs for the tests.

import random { Rng }
import ../graphdistance { Cost, Costs, Direction, Graph, Prices }

// With so few labels, ties and symmetries are common.
const labels: List<Text> = ["a", "b", "c"]

pub data Pair { first: Graph, second: Graph, costs: Costs }

pub fn pair(edit rng: Rng, most_nodes: Size) -> Pair {
  direction = any_direction(edit rng)
  first = graph(edit rng, direction, rng.below(most_nodes + 1))
  second = graph(edit rng, direction, rng.below(most_nodes + 1))
  Pair { first, second, costs: costs(edit rng) }
}

pub fn any_direction(edit rng: Rng) -> Direction {
  if rng.chance(0.5) { :directed } else { :undirected }
}

// A graph of any density, which may have loops.
pub fn graph(edit rng: Rng, direction: Direction, size: Size) -> Graph {
  variety = 1 + rng.below(labels.size)
  density = rng.float()
  var made = Graph(direction)
  for _ in 0..size { _ = made.add_node(labels[rng.below(variety)]) }
  for from in 0..size {
    for to in 0..size {
      is_possible = direction == :directed or from <= to
      if is_possible and rng.chance(if from == to { density / 4.0 } else { density }) {
        made.add_edge(from, to, labels[rng.below(variety)])
      }
    }
  }

  made
}

pub fn tree(edit rng: Rng, size: Size) -> Graph {
  var made = Graph(:undirected)
  for node in 0..size {
    _ = made.add_node(labels[rng.below(labels.size)])
    if node > 0 { made.add_edge(rng.below(node), node, "a") }
  }

  made
}

// Costs that may be free, lopsided or as large as they can be, and that needn't make sense
// together.
pub fn costs(edit rng: Rng) -> Costs {
  if rng.chance(0.25) { return Costs {} }
  scale = rng.below(4)
  nodes = prices(edit rng, scale)
  Costs { nodes, edges: prices(edit rng, scale) }
}

fn prices(edit rng: Rng, scale: Int) -> Prices {
  var made = Prices {
    add: cost(edit rng, scale),
    remove: cost(edit rng, scale),
    relabel: cost(edit rng, scale),
  }

  for label in labels {
    if rng.chance(0.2) { made.add_by_label[label] = cost(edit rng, scale) }
    if rng.chance(0.2) { made.remove_by_label[label] = cost(edit rng, scale) }
    for other in labels {
      if rng.chance(0.2) {
        made.relabel_by_labels[(label, other)] = cost(edit rng, scale)
      }
    }
  }

  made
}

fn cost(edit rng: Rng, scale: Int) -> Cost {
  match scale {
    0 => u32(rng.below(4))
    1 => u32(10 * rng.below(6))
    2 => u32(rng.below(1000))
    else => if rng.chance(0.5) { u32.max_value() } else { u32(rng.below(3)) }
  }
}
