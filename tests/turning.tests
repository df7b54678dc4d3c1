import random { Rng }
import ../graphdistance { Bounds, Comparison, Costs, Graph, Prices, compare, rank, select }
import ./checks { exactly, expect_sound_edits, indexes }
import ./drugs
import ./model
import ./samples

// Turns a comparison around, and expects all that holds of that whatever the prices are.
fn checked_turn(there: Comparison) -> Comparison {
  back = there.turned_around()
  expect back.first == there.second and back.second == there.first and back.costs == there.costs
  expect back.bounds().is_within(compare(there.second, there.first, there.costs, 0).bounds())
  expect_sound_edits(back)

  matched = there.alignment().correspondence
  same_nodes: List<Size?> = List.filled_by(back.first.nodes.size, node => matched.find(node))
  expect back.alignment().correspondence == same_nodes
    or back.bounds().upper < model.cost_of(back.first, back.second, back.costs, same_nodes)

  back
}

test "a workflow's edits are taken back, and its edges keep their direction" {
  longer = Graph(:directed, ["order", "pay", "ship"], [(0, 1, "next"), (1, 2, "next")])
  shorter = Graph(:directed, ["pay", "order"], [(1, 0, "next")])
  there = compare(longer, shorter, Costs {}, 100)
  back = checked_turn(there)
  expect there.bounds() == exactly(2) and back.bounds() == exactly(2)
  expect back.alignment().correspondence == [1, 0] and back.alignment().added == [2]
  expect back.alignment().edits == [:add_node(2, "ship"), :add_edge(0, 2, "next")]
}

test "the way back is at the same prices" {
  methylamine = drugs.small_collection()[0]
  costs = Costs { nodes: Prices { add: 2, remove: 2, relabel: 3 } }
  there = compare(drugs.ethanol(), methylamine, costs, 100)
  var back = checked_turn(there)
  expect back.first == methylamine and back.second == drugs.ethanol()
  expect there.bounds() == exactly(6) and back.bounds() == exactly(6) and back.refine(100) == 0
  expect back.alignment().cost(costs) == 6 and back.alignment().turns(methylamine, drugs.ethanol())
}

test "a selection's copy is turned around, and the selection stays as it was" {
  selection = select(drugs.ethanol(), drugs.small_collection(), Costs {}, limit: 1, budget: 100)
  back = checked_turn(selection.comparison(1))
  expect back.bounds() == exactly(1)
  expect back.alignment().edits == [:relabel_edge(1, 2, "double", "single")]
  expect indexes(selection.within()) == [1, 2, 4]
}

test "removing all of a graph turns into adding it, and back again" {
  there = compare(drugs.ethanol(), Graph(:undirected), Costs {}, 100)
  back = checked_turn(there)
  expect there.bounds() == exactly(5) and back.bounds() == exactly(5)
  expect back.alignment().edits == [
    :add_node(0, "C"),
    :add_node(1, "C"),
    :add_node(2, "O"),
    :add_edge(0, 1, "single"),
    :add_edge(1, 2, "single"),
  ]

  again = checked_turn(back)
  expect again.first == drugs.ethanol() and again.bounds() == exactly(5)
  expect again.alignment().edits == [
    :remove_edge(0, 1, "single"),
    :remove_edge(1, 2, "single"),
    :remove_node(0, "C"),
    :remove_node(1, "C"),
    :remove_node(2, "O"),
  ]
}

test "the way back may be nearer or farther, and match other nodes" {
  costs = Costs { nodes: Prices { relabel_by_labels: Map.of_pairs([(("F", "Cl"), 100)]) } }
  fluorine = Graph(:undirected, ["F"])
  chlorine = Graph(:undirected, ["Cl"])

  dear = compare(fluorine, chlorine, costs, 100)
  expect dear.bounds() == exactly(2) and checked_turn(dear).bounds() == exactly(1)

  cheap = compare(chlorine, fluorine, costs, 100)
  expect cheap.bounds() == exactly(1) and checked_turn(cheap).bounds() == exactly(2)
}

test "the bounds hold the true distance through any turns and steps, and meet" (seed: u32) {
  var rng = random.new(seed)
  samples.Pair { first, second, costs } = samples.pair(edit rng, 5)
  distances = [model.distance(first, second, costs), model.distance(second, first, costs)]
  var comparison = compare(first, second, costs, 0)
  var last_left: Bounds? = none
  for turns in 1..=5 {
    _ = comparison.refine(if rng.chance(0.7) { rng.below(8) } else { 10_000 })
    left = comparison.bounds()
    comparison = checked_turn(comparison)
    if replace(edit last_left, left) is some(known) { expect comparison.bounds().is_within(known) }
    expect comparison.bounds().lower <= distances[turns % 2] <= comparison.bounds().upper
  }

  _ = comparison.refine(10_000)
  expect comparison.bounds() == exactly(distances[1])
  expect_sound_edits(comparison)
}

test "a ranking's copies are turned around, and then settle a limit" (seed: u32) {
  var rng = random.new(seed)
  samples.Library { query, collection, costs } = samples.library(edit rng, 3)
  ranking = rank(query, collection, costs, 2, rng.below(20))
  for index, graph in collection {
    distance = model.distance(graph, query, costs)
    limit = samples.limit_near(edit rng, [distance])
    var back = checked_turn(ranking.comparison(index))
    _ = back.refine_toward(limit, 10_000)
    expect back.verdict(limit) == if distance <= limit { :within } else { :beyond }
  }
}

test "the budget before and after turning around can be split" (seed: u32, budgets: [u8; 4]) {
  var rng = random.new(seed)
  samples.Pair { first, second, costs } = samples.pair(edit rng, 10)
  var there = compare(first, second, costs, budgets[0])
  _ = there.refine(budgets[1])
  var in_parts = there.turned_around()
  var at_once = compare(first, second, costs, Int(budgets[0]) + budgets[1]).turned_around()
  expect in_parts.refine(budgets[2]) + in_parts.refine(budgets[3])
    == at_once.refine(Int(budgets[2]) + budgets[3])
  expect in_parts.bounds() == at_once.bounds() and in_parts.alignment() == at_once.alignment()
}

test "bounds that took 10,000 steps hold for the way back" {
  back = checked_turn(compare(drugs.sildenafil(), drugs.ciprofloxacin(), Costs {}, 10_000))
  expect back.bounds() == Bounds { lower: 29, upper: 32 }
  expect back.verdict(28) == :beyond and back.verdict(32) == :within

  anew = compare(drugs.ciprofloxacin(), drugs.sildenafil(), Costs {}, 0)
  expect anew.bounds() == Bounds { lower: 21, upper: 66 }
}

test "a comparison, the one that it turns into and a copy of that each go their own way" {
  var there = compare(drugs.sildenafil(), drugs.gefitinib(), Costs {}, 1000)
  expect there.bounds() == Bounds { lower: 18, upper: 23 }

  var in_parts = checked_turn(there), at_once = copy in_parts
  expect in_parts.refine(300) + in_parts.refine(700) == at_once.refine(1000)
  expect in_parts.bounds() == at_once.bounds() and in_parts.alignment() == at_once.alignment()
  expect at_once.bounds().is_within(Bounds { lower: 18, upper: 23 })

  _ = there.refine(1000)
  unturned = compare(drugs.sildenafil(), drugs.gefitinib(), Costs {}, 2000)
  expect there.bounds() == unturned.bounds() and there.alignment() == unturned.alignment()
}

test "prices for labels that neither graph has don't lose the lower bound" {
  costs = Costs {
    nodes: Prices { relabel_by_labels: Map.of_pairs([(("Br", "C"), 9), (("C", "I"), 9)]) },
    edges: Prices { remove_by_label: Map.of_pairs([("triple", 1_000_000)]) },
  }

  there = compare(drugs.sildenafil(), drugs.gefitinib(), costs, 1000)
  expect checked_turn(there).bounds() == there.bounds()
}

test "without prices by label, the bounds are no further apart on the way back" (seed: u32) {
  var rng = random.new(seed)
  samples.Pair { first, second, costs } = samples.pair(edit rng, 8)
  plain = Costs { nodes: without_tables(costs.nodes), edges: without_tables(costs.edges) }
  there = compare(first, second, plain, rng.below(200))
  back = checked_turn(there).bounds()
  expect back.upper - back.lower <= there.bounds().upper - there.bounds().lower
}

fn without_tables(prices: Prices) -> Prices {
  Prices { add: prices.add, remove: prices.remove, relabel: prices.relabel }
}

// Prices with many digits, which are the same both ways.
fn fine_prices(edit rng: Rng, labels: [Str]) -> Prices {
  var prices = Prices { relabel: u32(rng.between(1_000_000, 2_000_000)) }
  for label in labels {
    prices.add_by_label[label] = u32(rng.between(1_000_000, 2_000_000))
  }

  Prices { ..prices, remove_by_label: prices.add_by_label }
}

// A round is lost in turning, so this is a standard to meet and not a law for every pair.
test "finishing a search that was turned around halfway takes fewer steps than a new one" {
  set_time_limit(120s)
  var rng = random.new(1), anew = 0, after_turning = 0
  for _ in 0..10 {
    nodes = fine_prices(edit rng, ["C", "O"])
    costs = Costs { nodes, edges: fine_prices(edit rng, ["-", "="]) }
    first = samples.molecule(edit rng, 13)
    second = samples.molecule(edit rng, rng.between(12, 14))
    var swapped = compare(second, first, costs, 0)
    steps = swapped.refine(100_000)
    var back = compare(first, second, costs, steps / 2).turned_around()
    anew += steps
    after_turning += back.refine(100_000)
    expect back.bounds().is_exact() and back.bounds() == swapped.bounds()
  }

  expect after_turning < anew
}

test "turning around twice loses nothing, though the way back is another problem" {
  costs = Costs { edges: Prices { remove_by_label: Map.of_pairs([("double", 1_000_000)]) } }
  there = compare(drugs.sildenafil(), drugs.ciprofloxacin(), costs, 1000)
  again = checked_turn(checked_turn(there))
  expect again.bounds() == there.bounds()
  expect there.bounds().lower > compare(there.first, there.second, costs, 0).bounds().lower
}
