// Graphs that have the same part many times, such as parallel branches or like rooms.

import random { Rng }
import ../graphdistance { Costs, Graph, compare, select }
import ./checks { expect_distance_both_ways, expect_sound_edits, indexes }
import ./model
import ./samples

// Each branch goes from the start through a build and a test to the end. The first `lints` of
// them have one more step between those two. `last_label` is on the edge between the last one's.
fn workflow(branches: Size, lints: Size, last_label: Str = "next") -> Graph {
  var made = Graph(:directed, ["start", "end"])
  for branch in 0..branches {
    build = made.add_node("build")
    check = made.add_node("test")
    made.add_edge(0, build, "next")
    if branch >= lints {
      made.add_edge(build, check, if branch == branches - 1 { last_label } else { "next" })
    }

    made.add_edge(check, 1, "next")
  }

  for branch in 0..lints {
    lint = made.add_node("lint")
    made.add_edge(2 * branch + 2, lint, "next")
    made.add_edge(lint, 2 * branch + 3, "next")
  }

  made
}

// A hall with 14 rooms. Each has its own bath, but the first bath is entered from this node.
fn floor_plan(first_bath_from: Size) -> Graph {
  var made = Graph(:undirected, ["hall"] + List.filled(14, ["room", "bath"]).flat_map(pair => pair))
  for at in 0..14 {
    made.add_edge(0, 2 * at + 1, "door")
    made.add_edge(if at == 0 { first_bath_from } else { 2 * at + 1 }, 2 * at + 2, "door")
  }

  made
}

test "a step that's put into one of many like branches is exactly 4 away" {
  branches = each(12, 20)
  plain = workflow(branches, lints: 0)
  linted = workflow(branches, lints: 1)
  expect_distance_both_ways(plain, linted, 4)

  selection = select(plain, [linted, plain], Costs {}, limit: 3, budget: 1_000_000)
  expect selection.is_exact() and indexes(selection.within()) == [1]
}

test "a step that's put into three of 12 like branches is settled in 5,000 steps" {
  expect_distance_both_ways(workflow(12, lints: 0), workflow(12, lints: 3), 12, budget: 5000)
}

test "a branch that only looks like the others is told from them" {
  retrying = workflow(12, lints: 0, last_label: "retry")
  linted = workflow(12, lints: 1)
  expect_distance_both_ways(retrying, linted, 4)

  edits = compare(retrying, linted, Costs {}, 1_000_000).alignment().edits
  expect edits.size == 4
  expect edits[..2] == [:remove_edge(24, 25, "retry"), :add_node(26, "lint")]
  expect edits.has(:add_edge(24, 26, "next")) and edits.has(:add_edge(26, 25, "next"))

  same_numbers = List<Size?>.filled_by(26, node => node)
  expect model.cost_of(retrying, linted, Costs {}, same_numbers) == 5
}

test "a door that's moved between two of many like rooms is exactly 2 away" {
  expect_distance_both_ways(floor_plan(first_bath_from: 1), floor_plan(first_bath_from: 3), 2)
}

test "with their hydrogens, neopentane and pentane are exactly 8 apart" {
  carbons = List.filled(5, "C")
  star = Graph(:undirected, carbons, [(0, 1, "-"), (0, 2, "-"), (0, 3, "-"), (0, 4, "-")])
  neopentane = samples.with_hydrogens(star)
  pentane = samples.with_hydrogens(samples.chain(:undirected, carbons, "-"))
  expect [neopentane, pentane].all(graph => graph.nodes.size == 17 and graph.edges.size == 16)
  expect_distance_both_ways(neopentane, pentane, 8, budget: 1000)
}

// Ten to sixteen like parts of any shape, which may come in like groups.
fn repetitive(edit rng: Rng) -> Graph {
  part = samples.graph(edit rng, samples.any_direction(edit rng), rng.between(2, 4))
  if rng.chance(0.7) {
    return samples.like_parts(edit rng, part, rng.between(10, 16))
  }

  group = samples.like_parts(edit rng, part, rng.between(3, 4))
  samples.like_parts(edit rng, group, 4)
}

// Ten parts have over three million orders. This is a standard to meet and not a law for every
// seed.
test "however like parts are shaped, nested and numbered, two changes among them settle soon" {
  set_time_limit(300s)
  var rng = random.new(each(0..60))
  original = repetitive(edit rng)
  changed = samples.with_edge_changed(edit rng, original)
  var pair = if rng.chance(0.5) {
    [changed, samples.with_edge_changed(edit rng, original)]
  } else {
    [original, samples.with_edge_changed(edit rng, changed)]
  }

  rng.shuffle(edit pair)
  first = samples.variant(edit rng, pair[0], 0).graph
  second = samples.variant(edit rng, pair[1], 0).graph
  comparison = compare(first, second, Costs {}, 5000)
  expect comparison.bounds().is_exact() and comparison.bounds().upper <= 8
  expect_sound_edits(comparison)
}
