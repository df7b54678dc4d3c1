// It shouldn't matter which of two graphs a caller puts first.

import ../graphdistance { Graph }
import ./checks { expect_distance_both_ways }

// A first job, two stages of so many parallel jobs, and a last job.
fn stages(width: Size) -> Graph {
  var made = Graph(:directed, List.filled(2 * width + 2, "job"))
  for job in 1..=width { made.add_edge(0, job, "next") }
  for job in 1..=width {
    for later in width + 1..=2 * width { made.add_edge(job, later, "next") }
  }

  for job in width + 1..=2 * width { made.add_edge(job, 2 * width + 1, "next") }
  made
}

fn chain(size: Size) -> Graph {
  var made = Graph(:directed, List.filled(size, "job"))
  for job in 1..size { made.add_edge(job - 1, job, "next") }
  made
}

test "22 jobs in stages are exactly 118 from a chain with shortcuts, both ways" {
  set_time_limit(300s)
  var shortcuts = chain(22)
  for job in 0..=18 by 3 { shortcuts.add_edge(job, job + 2, "next") }
  expect_distance_both_ways(stages(10), shortcuts, 118)
}

test "24 jobs in stages are exactly 140 from a plain chain, both ways" {
  set_time_limit(300s)
  expect_distance_both_ways(stages(11), chain(24), 140)
}
