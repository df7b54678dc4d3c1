import random
import ../graphdistance { Bounds, Costs, Graph, MixedDirections, Prices, compare }
import ../src/problems { Problem }
import ./checks { exactly, expect_sound_edits }
import ./drugs
import ./model
import ./samples

test "ethanol is one edit from ethylamine" {
  ethanol = Graph(:undirected, ["C", "C", "O"], [(0, 1, "-"), (1, 2, "-")])
  ethylamine = Graph(:undirected, ["N", "C", "C"], [(0, 1, "-"), (1, 2, "-")])
  comparison = compare(ethanol, ethylamine, Costs {}, 0)
  expect "{comparison.bounds()}" == "exactly 1"
  expect comparison.alignment().correspondence == [2, 1, 0]
  expect comparison.alignment().edits == [:relabel_node(2, "O", "N")]
}

test "an empty graph is as far from another as it costs to add or remove that one" {
  empty = Graph(:directed)
  other = Graph(:directed, ["a", "b"], [(0, 1, "x"), (1, 1, "x")])
  costs = Costs { nodes: Prices { add: 1, remove: 10 }, edges: Prices { add: 100, remove: 1000 } }
  expect compare(empty, empty, costs, 0).bounds() == exactly(0)
  expect compare(empty, other, costs, 0).bounds() == exactly(202)
  expect compare(other, empty, costs, 0).bounds() == exactly(2020)
}

test "a directed graph isn't compared with an undirected one" {
  expect compare(Graph(:directed), Graph(:undirected), Costs {}, 0) fails MixedDirections {}
}

test "labels are compared byte for byte, and may be empty" {
  first = Graph(:undirected, ["\u{e9}", "c", ""], [(0, 1, ""), (1, 2, "x")])
  second = Graph(:undirected, ["e\u{301}", "C", ""], [(0, 1, ""), (1, 2, "x")])
  comparison = compare(first, second, Costs {}, 100)
  expect comparison.bounds() == exactly(2)
  expect comparison.alignment().edits
    == [:relabel_node(0, "\u{e9}", "e\u{301}"), :relabel_node(1, "c", "C")]
}

test "the bounds hold the true distance at every step, tighten, and meet" (seed: u32) {
  var rng = random.new(seed)
  for _ in 0..3 {
    samples.Pair { first, second, costs } = samples.pair(edit rng, 5)
    distance = model.distance(first, second, costs)
    var comparison = compare(first, second, costs, 0)
    for _ in 0..10_000 {
      before = comparison.bounds()
      expect before.lower <= distance <= before.upper
      expect_sound_edits(comparison)
      if comparison.refine(1) == 0 { break }
      expect comparison.bounds().lower >= before.lower and comparison.bounds().upper <= before.upper
    }

    expect comparison.bounds().is_exact()
  }
}

test "a budget gives the same answer however it's split" (seed: u32, budgets: [u8; 3]) {
  var rng = random.new(seed)
  samples.Pair { first, second, costs } = samples.pair(edit rng, 10)
  var in_parts = compare(first, second, costs, 0), at_once = compare(first, second, costs, 0)
  var spent = 0
  for budget in budgets { spent += in_parts.refine(budget) }
  expect at_once.refine(budgets.sum(budget => Int(budget))) == spent
  expect compare(first, second, costs, spent).bounds() == at_once.bounds()
  expect in_parts.bounds() == at_once.bounds() and in_parts.alignment() == at_once.alignment()
}

fn rings(count: Size, size: Size) -> Graph {
  var graph = Graph(:undirected)
  for _ in 0..count * size { _ = graph.add_node("C") }
  for node in 0..count * size {
    graph.add_edge(node, node - node % size + (node + 1) % size, "-")
  }

  graph
}

test "one ring is told from two, though all their neighborhoods are alike" {
  var comparison = compare(rings(1, 12), rings(2, 6), Costs {}, 0)
  expect comparison.bounds().lower == 0 and not comparison.bounds().is_exact()
  expect comparison.refine(100_000) < 100_000
  expect comparison.bounds() == exactly(4)
}

// Branch and bound alone is still over 70 after these steps.
test "a small budget finds good edits for graphs that are too large to settle" {
  var rng = random.new(1)
  first = samples.tree(edit rng, 50)
  second = samples.tree(edit rng, 50)
  comparison = compare(first, second, Costs {}, 500)
  expect comparison.bounds().upper <= 50
  expect_sound_edits(comparison)
}

fn reversed(prices: Prices) -> Prices {
  Prices {
    add: prices.remove,
    remove: prices.add,
    relabel: prices.relabel,
    add_by_label: prices.remove_by_label,
    remove_by_label: prices.add_by_label,
    relabel_by_labels: Map.of_pairs(
      prices.relabel_by_labels.map((labels, cost) => ((labels.1, labels.0), cost))
    ),
  }
}

fn expect_way_back_as_far(first: Graph, second: Graph, costs: Costs) {
  back = Costs { nodes: reversed(costs.nodes), edges: reversed(costs.edges) }
  bounds = compare(first, second, costs, 1_000_000).bounds()
  expect bounds.is_exact() and bounds == compare(second, first, back, 1_000_000).bounds()
}

// These are too large for the model, so two searches check each other.
test "the way back is as far, at the reversed prices" (seed: u32) {
  var rng = random.new(seed)
  direction = samples.any_direction(edit rng)
  first = samples.graph(edit rng, direction, 7)
  second = samples.graph(edit rng, direction, 7)
  costs = samples.costs(edit rng)

  // If one graph has fewer edges, it gives the rows both ways, so this only checks the tables.
  expect_way_back_as_far(first, second, costs)

  // With as many edges, one search's rows are the other's columns.
  other = samples.with_edge_count(edit rng, second, first.edges.size)
  expect Problem(first, other, costs).rows.neighbors
    == Problem(other, first, costs).columns.neighbors
  expect_way_back_as_far(first, other, costs)
}

// Each double bond is all but forbidden to change.
test "the lower bound keeps rising when one price is far above the rest" {
  var rng = random.new(1)
  first = samples.molecule(edit rng, 30)
  second = samples.molecule(edit rng, 30)
  bonds = Prices {
    remove_by_label: Map.of_pairs([("=", 1_000_000)]),
    relabel_by_labels: Map.of_pairs([(("=", "-"), 1_000_000)]),
  }

  // No price is below 1, so the distance is at least what it is with every price at 1.
  at_least = compare(first, second, Costs {}, 1000).bounds().lower
  expect compare(first, second, Costs { edges: bonds }, 10_000).bounds().lower >= at_least
}

test "one ring of six is within 4 of two rings of three, and beyond 3" {
  var comparison = compare(rings(1, 6), rings(2, 3), Costs {}, 0)
  expect comparison.bounds() == Bounds { lower: 0, upper: 4 }
  expect comparison.verdict(3) == :open and comparison.verdict(4) == :within
  expect comparison.refine_toward(4, 100) == 0
  _ = comparison.refine_toward(3, 100)
  expect comparison.verdict(3) == :beyond
}

test "a limit is settled long before the distance is, and then another can be" {
  var comparison = compare(drugs.sildenafil(), drugs.gefitinib(), Costs {}, 0)
  expect comparison.refine_toward(24, 100_000) <= 200
  expect comparison.verdict(24) == :within and not comparison.bounds().is_exact()
  _ = comparison.refine_toward(15, 1000)
  expect comparison.verdict(15) == :beyond
}

test "a limit may be above the highest price" {
  costs = Costs { nodes: Prices { remove: 4_294_967_295 } }
  there = compare(drugs.ethanol(), Graph(:undirected), costs, 100)
  expect there.verdict(12_884_901_887) == :within and there.verdict(12_884_901_886) == :beyond
  expect there.verdict(Int.max_value()) == :within
  expect compare(Graph(:undirected), drugs.ethanol(), costs, 100).verdict(5) == :within
}

test "refining toward a limit takes the usual steps, up to the first that settles it" (seed: u32) {
  var rng = random.new(seed)
  samples.Pair { first, second, costs } = samples.pair(edit rng, 5)
  distance = model.distance(first, second, costs)
  var toward = compare(first, second, costs, 0), by_hand = compare(first, second, costs, 0)
  for _ in 0..3 {
    limit = samples.limit_near(edit rng, [distance])
    budget = if rng.chance(0.5) { rng.below(4) } else { 10_000 }
    var steps = 0
    while steps < budget and by_hand.bounds().lower <= limit < by_hand.bounds().upper {
      steps += by_hand.refine(1)
    }

    expect toward.refine_toward(limit, budget) == steps
    expect toward.bounds() == by_hand.bounds() and toward.alignment() == by_hand.alignment()
    match toward.verdict(limit) {
      :within => expect distance <= limit
      :beyond => expect distance > limit
      :open => expect steps == budget and budget < 10_000
    }
  }

  expect toward.refine(10_000) == by_hand.refine(10_000) and toward.bounds().upper == distance
}
