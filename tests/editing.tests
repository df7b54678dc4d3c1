// The claims compare the lower bound with correspondences. Here it's compared with lists of edits
// that were made up with no correspondence in mind, and that may edit one part many times.

import random { Rng }
import ../graphdistance { Costs, Edit, Graph, Prices, apply, compare }
import ./checks { exactly }
import ./samples

const labels: List<Text> = ["a", "b", "C", "-"]

// An edit that fits the graph.
fn any_edit(edit rng: Rng, graph: Graph) -> Edit {
  size = graph.nodes.size
  label = labels[rng.below(labels.size)]
  if size == 0 or rng.chance(0.15) { return :add_node(size, label) }

  node = rng.below(size)
  if rng.chance(0.3) {
    is_alone = graph.edges.all((ends, _) => ends.0 != node and ends.1 != node)
    if is_alone { return :remove_node(node, graph.nodes[node]) }
    return :relabel_node(node, graph.nodes[node], label)
  }

  (from, to) = if rng.chance(0.6) and rng.choice(graph.edges.keys()) is some(ends) {
    ends
  } else {
    (node, rng.below(size))
  }

  present = graph.edge(from, to) else return :add_edge(from, to, label)
  if rng.chance(0.5) {
    :remove_edge(from, to, present)
  } else {
    :relabel_edge(from, to, present, label)
  }
}

// With one price for each kind of edit, editing a part twice is never cheaper than doing it once.
fn plain_prices(edit rng: Rng) -> Prices {
  Prices { add: u32(rng.below(5)), remove: u32(rng.below(5)), relabel: u32(rng.below(9)) }
}

test "no list of edits costs less than the lower bound for the graph that it gives" (seed: u32) {
  var rng = random.new(seed)
  costs = Costs { nodes: plain_prices(edit rng), edges: plain_prices(edit rng) }
  first = if rng.chance(0.5) {
    samples.molecule(edit rng, rng.between(10, 40))
  } else {
    samples.graph(edit rng, samples.any_direction(edit rng), rng.below(9))
  }

  var edited = copy first, paid = 0
  for _ in 0..rng.below(12) {
    change = any_edit(edit rng, edited)
    edited = apply(edited, [change])
    paid += change.cost(costs)
  }

  second = samples.variant(edit rng, edited, 0).graph
  expect compare(first, second, costs, 200).bounds().lower <= paid
}

// Otherwise a high price wouldn't forbid a change.
test "with prices by label, the distance ignores a cheaper list that edits one node twice" {
  oxygen = Graph(:undirected, ["O"])
  nothing = Graph(:undirected)
  costs = Costs { nodes: Prices { remove_by_label: Map.of_pairs([("O", 100)]) } }
  detour: List<Edit> = [:relabel_node(0, "O", "C"), :remove_node(0, "C")]
  expect apply(oxygen, detour) == nothing and detour.sum(change => Int(change.cost(costs))) == 2
  expect compare(oxygen, nothing, costs, 0).bounds() == exactly(100)

  comparison = compare(oxygen, nothing, costs, 10)
  expect "{comparison.bounds()}" == "exactly 100"
  expect comparison.alignment().edits == [:remove_node(0, "O")]
}
