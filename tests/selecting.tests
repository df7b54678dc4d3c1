import random { Rng }
import ../graphdistance { Bounds, Costs, Graph, Match, MixedDirections, Prices, Selection, select }
import ./checks { indexes }
import ./drugs
import ./model
import ./samples

fn all_bounds(selection: Selection) -> List<Bounds> {
  List.filled_by(selection.collection.size, index => selection.bounds(index))
}

// Expects the lists to follow from each graph's bounds and the limit.
fn expect_right_lists(selection: Selection) {
  limit = selection.limit
  all = List.filled_by(selection.collection.size, index => Match {
    index,
    bounds: selection.bounds(index),
  })

  expect selection.within() == all.filter(found => found.bounds.upper <= limit)
  expect selection.open() == all.filter(found => found.bounds.lower <= limit < found.bounds.upper)
  expect selection.is_exact() == selection.open().is_empty()
}

// Refines a step at a time, and expects each step to go to an open graph and keep its bounds true.
fn expect_sound_steps(edit selection: Selection, distances: [Int], budget: Size) {
  for _ in 0..budget {
    expect_right_lists(selection)
    before = all_bounds(selection)
    open = indexes(selection.open())
    expect selection.refine(1) == Int(not open.is_empty())
    for index, now in all_bounds(selection) {
      expect before[index].lower <= now.lower <= distances[index]
      expect distances[index] <= now.upper <= before[index].upper
      expect now == before[index] or open.has(index)
    }

    if open.is_empty() { break }
  }
}

fn expect_settled(selection: Selection, distances: [Int]) {
  all = List.filled_by(distances.size, index => Size(index))
  expect selection.is_exact()
  expect indexes(selection.within()) == all.filter(index => distances[index] <= selection.limit)
}

test "the graphs within a limit of ethanol follow it up and down" {
  var selection = select(drugs.ethanol(), drugs.small_collection(), Costs {}, limit: 1, budget: 100)
  expect indexes(selection.within()) == [1, 2, 4] and selection.is_exact()

  selection.set_limit(2)
  _ = selection.refine(100)
  expect indexes(selection.within()) == [1, 2, 3, 4]

  selection.set_limit(0)
  expect indexes(selection.within()) == [2] and selection.is_exact() and selection.refine(100) == 0
}

test "a hard graph doesn't keep the others from being settled" {
  set_time_limit(120s)
  collection: List<Graph> = [drugs.imatinib(), drugs.ciprofloxacin(), drugs.gefitinib()]
  var selection = select(drugs.sildenafil(), collection, Costs {}, limit: 26, budget: 0)
  spent = selection.refine(10_000)
  expect indexes(selection.within()) == [2] and selection.bounds(1).lower > 26
  expect selection.bounds(0).lower > 26
    or indexes(selection.open()) == [0] and not selection.is_exact() and spent == 10_000

  selection.set_limit(35)
  expect indexes(selection.within()) == [0, 1, 2] and selection.is_exact()
  expect selection.refine(100) == 0
}

test "distances run from the query, and a limit may be above the highest price" {
  costs = Costs { nodes: Prices { remove: 4_294_967_295 } }
  empty = Graph(:undirected)
  expect indexes(select(drugs.ethanol(), [empty], costs, 12_884_901_887, 100).within()) == [0]
  beyond = select(drugs.ethanol(), [empty], costs, 12_884_901_886, 100)
  expect beyond.within().is_empty() and beyond.is_exact()
  expect indexes(select(empty, [drugs.ethanol()], costs, 5, 100).within()) == [0]
}

test "an empty collection's selection is empty and exact" {
  selection = select(drugs.ethanol(), [], Costs {}, limit: each(0, 5), budget: 100)
  expect selection.within().is_empty() and selection.open().is_empty() and selection.is_exact()
}

test "one directed graph in an undirected collection is refused, even at a limit of 0" {
  collection = drugs.small_collection() + [Graph(:directed)]
  expect select(drugs.ethanol(), collection, Costs {}, 0, 100) fails MixedDirections {}
}

test "only open graphs are refined, and an exact selection is right, as the limit moves" (
  seed: u32,
) {
  var rng = random.new(seed)
  samples.Library { query, collection, costs } = samples.library(edit rng, 4)
  distances = collection.map(graph => model.distance(query, graph, costs))
  var selection = select(query, collection, costs, samples.limit_near(edit rng, distances), 0)
  expect_sound_steps(edit selection, distances, 10_000)
  expect_settled(selection, distances)
  for _ in 0..6 {
    before = all_bounds(selection)
    selection.set_limit(samples.limit_near(edit rng, distances))
    expect all_bounds(selection) == before
    expect_sound_steps(edit selection, distances, rng.below(4))
  }

  expect_sound_steps(edit selection, distances, 10_000)
  expect_settled(selection, distances)
  for index, known in all_bounds(selection) {
    expect selection.comparison(index).alignment().cost(costs) == known.upper
  }
}

test "a selection takes just the steps that its pairs would take one at a time" (seed: u32) {
  var rng = random.new(seed)
  query = samples.molecule(edit rng, 12)
  collection = List.filled_by(5, _ => samples.molecule(edit rng, rng.between(10, 14)))
  var selection = select(query, collection, Costs {}, 0, 0)
  var pairs = collection.map(graph => graphdistance.compare(query, graph, Costs {}, 0))
  for _ in 0..3 {
    selection.set_limit(rng.between(4, 12))
    var by_hand = 0
    for edit comparison in pairs {
      by_hand += comparison.refine_toward(selection.limit, 1_000_000)
    }

    expect selection.refine(1_000_000) == by_hand and selection.is_exact()
    expect all_bounds(selection) == pairs.map(comparison => comparison.bounds())
  }
}

test "the budget between changes of limit gives the same selection however it's split" (
  seed: u32,
  rounds: [[u8; 2]; 3],
) {
  var rng = random.new(seed)
  query = samples.molecule(edit rng, 16)
  collection = List.filled_by(4, _ => samples.molecule(edit rng, rng.between(14, 18)))
  var in_parts = select(query, collection, Costs {}, 12, 0), at_once = copy in_parts
  for budgets in rounds {
    var spent = 0
    for budget in budgets {
      spent += in_parts.refine(budget)
      in_parts.set_limit(in_parts.limit)  // This isn't a change.
    }

    expect at_once.refine(budgets.sum(budget => Int(budget))) == spent
    expect all_bounds(in_parts) == all_bounds(at_once)
    limit = rng.between(8, 16)
    in_parts.set_limit(limit)
    at_once.set_limit(limit)
  }
}

// Each copy is open at both limits, and its upper bound comes down to 29 in about 120 steps.
test "open graphs take turns, whether the limit stays or goes back and forth" {
  budget = each(10, 64, 100)
  other_limit = each(26, 27)
  collection = List.filled(3, drugs.imatinib())
  var selection = select(drugs.sildenafil(), collection, Costs {}, limit: 26, budget: 0)
  for round in 0..600 / budget {
    selection.set_limit(if round % 2 == 0 { 26 } else { other_limit })
    expect selection.refine(budget) == budget
  }

  expect all_bounds(selection).all(known => known.upper <= 29)
}
