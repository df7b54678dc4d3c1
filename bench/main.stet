// Times the package on made-up molecules and on dense graphs, with every change costing 1.

import random { Rng }
import ../graphdistance { Costs, Graph, Limit, compare, rank, select }
import ../tests/samples { variant, with_hydrogens }

const atoms: List<Text> = ["C", "C", "C", "C", "C", "C", "C", "N", "O", "O"]
const bonds: List<Text> = ["-", "-", "-", "="]

// A tree of mostly carbon, with a ring for about every eight atoms.
fn molecule(edit rng: Rng, size: Size) -> Graph {
  var graph = Graph(:undirected)
  for node in 0..size {
    _ = graph.add_node(atoms[rng.below(atoms.size)])
    if node > 0 {
      graph.add_edge(node - 1 - rng.below(min(node, 3)), node, bonds[rng.below(bonds.size)])
    }

    if node >= 5 and rng.chance(0.125) { graph.add_edge(node - 5, node, "-") }
  }

  graph
}

// A directed graph with a third of the possible edges.
fn dense(edit rng: Rng, size: Size) -> Graph {
  var graph = Graph(:directed)
  for _ in 0..size { _ = graph.add_node(atoms[rng.below(atoms.size)]) }
  for from in 0..size {
    for to in 0..size {
      if from != to and rng.below(3) == 0 { graph.add_edge(from, to, bonds[rng.below(bonds.size)]) }
    }
  }

  graph
}

// A variant's pair is 5 edits apart at most, and the others are unrelated.
type Family = molecules | hydrogenated | variants | dense_graphs | dense_variants

fn pair(edit rng: Rng, family: Family, size: Size) -> (Graph, Graph) {
  first = match family {
    :molecules | :variants => molecule(edit rng, size)
    :hydrogenated => with_hydrogens(molecule(edit rng, size))
    :dense_graphs | :dense_variants => dense(edit rng, size)
  }

  second = match family {
    :molecules => molecule(edit rng, size)
    :hydrogenated => with_hydrogens(molecule(edit rng, size))
    :dense_graphs => dense(edit rng, size)
    :variants | :dense_variants => variant(edit rng, first, 5).graph
  }

  (first, second)
}

fn time_pairs(family: Family, size: Size, budget: Size) {
  count = 10
  var rng = random.new(size), exact = 0, lower = 0, upper = 0, steps = 0
  start = Clock.monotonic()
  for _ in 0..count {
    (first, second) = pair(edit rng, family, size)
    var comparison = compare(first, second, Costs {}, 0)
    steps += comparison.refine(budget)
    bounds = comparison.bounds()
    exact += Int(bounds.is_exact())
    lower += bounds.lower
    upper += comparison.alignment().cost(Costs {})
  }

  means = "bounds {F64(lower) / F64(count)} to {F64(upper) / F64(count)}, {steps / count} steps"
  time = (Clock.monotonic() - start) / count
  Console.print(
    "{family.name} of {size}, budget {budget}: {exact} of {count} exact, {means}, {time.ms()} ms"
  )
}

// A query of 20 atoms, and a collection in which ten molecules are variants of it.
fn library(size: Size) -> (Graph, List<Graph>) {
  var rng = random.new(size)
  query = molecule(edit rng, 20)
  var collection = List.filled_by(size - 10, _ => molecule(edit rng, rng.between(10, 30)))
  for changes in 0..10 { collection.push(variant(edit rng, query, changes).graph) }
  rng.shuffle(edit collection)
  (query, collection)
}

fn time_ranking(size: Size, count: Size, budget: Size, limit: Limit? = none) {
  (query, collection) = library(size)
  start = Clock.monotonic()
  var ranking = rank(query, collection, Costs {}, count, 0, limit)
  assigned = Clock.monotonic()
  steps = ranking.refine(budget)
  times =
    "{(assigned - start).ms()} ms to assign, {(Clock.monotonic() - assigned).ms()} ms to refine"
  verdict = if ranking.is_exact() { "exact" } else { "not exact" }
  within = if limit is some(farthest) { " within {farthest}" } else { "" }
  Console.print("nearest {count} of {size}{within}: {verdict} after {steps} steps, {times}")
}

// Takes one selection through each limit in turn, with this budget for each.
fn time_selection(size: Size, limits: [Limit], budget: Size) {
  (query, collection) = library(size)
  var start = Clock.monotonic(), selection = select(query, collection, Costs {}, 0, 0)
  for limit in limits {
    selection.set_limit(limit)
    steps = selection.refine(budget)
    found = "{selection.within().size} within and {selection.open().size} open"
    time = Clock.monotonic() - start
    Console.print("all of {size} within {limit}: {found} after {steps} steps, {time.ms()} ms")
    start = Clock.monotonic()
  }
}

fn main() {
  for size in [10, 15, 20] { time_pairs(:molecules, size, 1_000_000) }
  time_pairs(:hydrogenated, 10, 1_000_000)
  time_pairs(:dense_graphs, 10, 1_000_000)
  for budget in [0, 100, 1000, 10_000] { time_pairs(:molecules, 50, budget) }
  for budget in [0, 1000] { time_pairs(:dense_graphs, 25, budget) }
  time_pairs(:variants, 100, 10_000)
  time_pairs(:dense_variants, 50, 1000)
  time_pairs(:molecules, 500, 100)

  time_ranking(1000, 20, 1_000_000)
  time_ranking(100_000, 10, 1_000_000)
  time_ranking(10_000, 10_000, 1_000_000)
  time_ranking(100_000, 100_000, 1_000_000, limit: 6)
  time_selection(100_000, [6, 9, 3, 15], 1_000_000)
}
