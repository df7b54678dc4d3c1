// A comparison has to fit in the memory that README.md gives.

import random { Rng }
import tasks { Limits }
import ../graphdistance { Costs, Direction, Graph, compare }
import ./samples

fn labeled(edit rng: Rng, direction: Direction, size: Size, labels: Size) -> Graph {
  density = rng.float()
  var made = Graph(direction, List.filled(size, "node"))
  for from in 0..size {
    for to in 0..size {
      if (direction == :directed or from <= to) and rng.chance(density) {
        made.add_edge(from, to, "{rng.below(labels)}")
      }
    }
  }

  made
}

// One of these is the kind of two nodes that aren't joined.
fn kinds_of_link(graph: Graph) -> Size {
  var kinds = Set<Text>()
  for from in 0..graph.nodes.size {
    for to in 0..graph.nodes.size {
      kinds.add("{graph.edge(from, to) else "none"} {graph.edge(to, from) else "none"}")
    }
  }

  kinds.size
}

test "a comparison takes 8 bytes for each two kinds of link, and 500 for each two nodes" {
  set_time_limit(120s)
  var rng = random.new(each(0..16))
  direction = samples.any_direction(edit rng)
  labels = rng.between(1, 100)
  first = labeled(edit rng, direction, 30, labels)
  second = labeled(edit rng, direction, 30, labels)
  memory = 8 * kinds_of_link(first) * kinds_of_link(second) + 500 * 30 * 30
  expect tasks.isolated(
    limits: Limits { memory },
    () => compare(first, second, Costs {}, 8).bounds(),
  ) succeeds
}
