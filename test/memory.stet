// Compares a graph that has as many kinds of link as 100 nodes can, in the memory that README.md
// gives for it. That's too slow for a test, so it's a script.

import tasks { Limits }
import ../graphdistance { Costs, Graph, compare }

fn main() {
  var graph = Graph(:directed, List.filled(100, "node"))
  for from in 0..100 {
    for to in 0..100 {
      if from != to { graph.add_edge(from, to, "e{from}") }
    }
  }

  bounds = tasks.isolated(limits: Limits { memory: 800_000_000 }, () => {
    compare(graph, graph, Costs {}, 1).bounds()
  })

  if "{bounds}" != "exactly 0" { panic("the distance is wrong") }
}
