// It shouldn't matter which of two graphs a caller puts first.

import random
import ../graphdistance { Costs, Graph, Prices, compare, select }
import ./checks { exactly, expect_distance_both_ways }
import ./samples

// A first job, two stages of so many parallel jobs, and a last job.
fn stages(width: Size) -> Graph {
  var made = Graph(:directed, List.filled(2 * width + 2, "job"))
  for job in 1..=width { made.add_edge(0, job, "next") }
  for job in 1..=width {
    for later in width + 1..=2 * width { made.add_edge(job, later, "next") }
  }

  for job in width + 1..=2 * width { made.add_edge(job, 2 * width + 1, "next") }
  made
}

fn in_a_row(jobs: Size) -> Graph { samples.chain(:directed, List.filled(jobs, "job"), "next") }

test "22 jobs in stages are exactly 118 from a chain with shortcuts, both ways" {
  set_time_limit(300s)
  var shortcuts = in_a_row(22)
  for job in 0..=18 by 3 { shortcuts.add_edge(job, job + 2, "next") }
  expect_distance_both_ways(stages(10), shortcuts, 118)
}

test "24 jobs in stages are exactly 140 from a plain chain, both ways" {
  set_time_limit(300s)
  expect_distance_both_ways(stages(11), in_a_row(24), 140)
}

test "a path and a star of one size are as far both ways, but take other steps" {
  path = samples.chain(:undirected, List.filled(7, "node"), "edge")
  var star = Graph(:undirected, List.filled(7, "node"))
  for point in 1..=6 { star.add_edge(0, point, "edge") }
  costs = Costs { edges: Prices { add: 2, remove: 5 } }

  var there = compare(path, star, costs, 0), back = compare(star, path, costs, 0)
  expect "{there.bounds()}" == "14 to 28"
  expect there.refine(1000) == 36 and there.bounds() == exactly(28)
  expect back.refine(1000) == 12 and back.bounds() == exactly(28)
}

// If they have as many nodes and as many edges, the order still matters, as README.md says.
test "at even prices, graphs that differ in size have the same bounds both ways at any budget" (
  seed: u32,
) {
  var rng = random.new(seed)
  direction = samples.any_direction(edit rng)
  a = samples.graph(edit rng, direction, rng.between(8, 9))
  b = samples.graph(edit rng, direction, rng.between(8, 9))
  if a.nodes.size == b.nodes.size and a.edges.size == b.edges.size { return }
  price = u32(rng.between(1, 9))
  costs = Costs { edges: Prices { add: price, remove: price } }

  var there = compare(a, b, costs, 0), back = compare(b, a, costs, 0)
  for _ in 0..10 {
    expect there.bounds() == back.bounds()
    expect there.refine(20) == back.refine(20)
  }

  limit = there.bounds().lower
  expect select(a, [b], costs, limit, 100).bounds(0) == select(b, [a], costs, limit, 100).bounds(0)
}
