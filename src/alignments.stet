// Turns a correspondence between two graphs' nodes into the edits that it calls for.

part proofs/alignments

import ./correspondences { partner_of }
import ./costs { Costs, Prices }
import ./distances { Pair }
import ./edits { Edit }
import ./graphs { Ends, Graph }
import ./sums

// One way to turn a first graph into a second.
pub data Alignment {
  // For each node of the first graph, the second's node that it becomes, or none if it's removed.
  correspondence: List<Size?>,
  // The second graph's other nodes, in the order that the edits add them.
  added: List<Size>,
  edits: List<Edit>,
}

// Returns the cheapest edits that follow a correspondence, in which no two nodes share a partner.
pub fn align(first: Graph, second: Graph, costs: Costs, correspondence: [Size?]) -> Alignment {
  require correspondence.size == first.nodes.size
  spec pair = Pair { first, second, costs }
  spec is_possible = first.direction == second.direction and pair.allows(correspondence)
  claim result.correspondence == correspondence
  claim if is_possible { total(result.edits, costs) == pair.cost(correspondence) }

  added = unmatched(correspondence, second.nodes.size)
  numbers = numbers_of(correspondence, added, second.nodes.size)
  var changes = List<Edit>()
  change_edges(first, second, costs, correspondence, edit changes)
  change_nodes(first, second, correspondence, edit changes)
  add_nodes(first, second, added, edit changes)
  add_edges(first, second, costs, numbers, edit changes)
  proof if is_possible { stages_add_up(pair, correspondence, added, numbers) }
  Alignment { correspondence, added, edits: changes }
}

fn unmatched(correspondence: [Size?], size: Size) -> List<Size> {
  claim are_unmatched(result, correspondence, size)

  List.filled_by(size, node => Size(node)).filter(node => not correspondence.has(node))
}

// The number that the edits use for each of the second graph's nodes.
fn numbers_of(correspondence: [Size?], added: [Size], size: Size) -> List<Size> {
  proved require are_unmatched(added, correspondence, size)
  claim are_numbers(result, correspondence, added, size)

  var numbers = List.filled(size, Size(0))
  for at, node in added {
    invariant every done in 0..at { numbers[added[done]] == correspondence.size + done }

    numbers[node] = correspondence.size + at
  }

  for node, partner in correspondence {
    invariant every at, other in added { numbers[other] == correspondence.size + at }
    invariant every done in 0..node {
      if correspondence[done] is some(other) { partner_of(correspondence, numbers[other]) == other }
    }

    if partner is some(other) { numbers[other] = node }
  }

  numbers
}

fn change_edges(
  first: Graph,
  second: Graph,
  costs: Costs,
  correspondence: [Size?],
  edit changes: List<Edit>,
) {
  spec pair = Pair { first, second, costs }
  claim total(changes, costs)
    == total(old changes, costs) + first.edges.entry_list()
      .sum(edge => to_keep_or_remove(pair, correspondence, edge.key, edge.value))

  for (from, to), label in first.edges {
    if correspondence[from] is some(start)
        and correspondence[to] is some(end)
        and second.edge(start, end) is some(new_label)
        and keeps_edge(costs.edges, label, new_label) {
      if label != new_label { changes.push(:relabel_edge(from, to, label, new_label)) }
    } else {
      changes.push(:remove_edge(from, to, label))
    }
  }
}

fn change_nodes(first: Graph, second: Graph, correspondence: [Size?], edit changes: List<Edit>) {
  claim every costs: Costs {
    total(changes, costs)
      == total(old changes, costs) + range_list(0, first.nodes.size)
        .sum(node => Pair { first, second, costs }.to_change_node(correspondence, node))
  }

  for node, label in first.nodes {
    invariant every costs: Costs {
      total(changes, costs)
        == total(old changes, costs) + range_list(0, node)
          .sum(done => Pair { first, second, costs }.to_change_node(correspondence, done))
    }

    match correspondence[node] {
      none => changes.push(:remove_node(node, label))
      some(other) => if label != second.nodes[other] {
        changes.push(:relabel_node(node, label, second.nodes[other]))
      }
    }
  }
}

fn add_nodes(first: Graph, second: Graph, added: [Size], edit changes: List<Edit>) {
  claim every costs: Costs {
    total(changes, costs)
      == total(old changes, costs)
        + added.sum(node => Pair { first, second, costs }.to_add_node([], node))
  }

  for at, node in added {
    invariant every costs: Costs {
      total(changes, costs)
        == total(old changes, costs)
          + added[..at].sum(done => Pair { first, second, costs }.to_add_node([], done))
    }

    changes.push(:add_node(first.nodes.size + at, second.nodes[node]))
  }
}

fn add_edges(first: Graph, second: Graph, costs: Costs, numbers: [Size], edit changes: List<Edit>) {
  spec pair = Pair { first, second, costs }
  claim total(changes, costs)
    == total(old changes, costs) + second.edges.entry_list()
      .sum(edge => to_add_unless_kept(pair, numbers, edge.key, edge.value))

  for (from, to), label in second.edges {
    is_kept = first.edge(numbers[from], numbers[to]) is some(old_label)
      and keeps_edge(costs.edges, old_label, label)
    if not is_kept { changes.push(:add_edge(numbers[from], numbers[to], label)) }
  }
}

// An edge whose ends both stay can be relabeled, or removed and added again if that's cheaper.
fn keeps_edge(prices: Prices, label: Str, new_label: Str) -> Bool {
  Int(prices.to_relabel(label, new_label))
    <= Int(prices.to_remove(label)) + Int(prices.to_add(new_label))
}

pub fn Alignment.cost(self, costs: Costs) -> Int {
  claim result == total(@edits, costs)

  @edits.sum(change => Int(change.cost(costs)))
}

// Makes the edits, and says whether that gives the second graph, node for node and edge for edge,
// when its nodes are matched up as `correspondence` and `added` say.
pub fn Alignment.turns(self, first: Graph, second: Graph) -> Bool {
  edited = edits.apply(first, @edits) catch _ { return false }
  partners = @correspondence.filter_map(partner => partner) + @added

  @correspondence.size == first.nodes.size
    and edited.direction == second.direction
    and edited.nodes.size == second.nodes.size
    and partners.sorted() == List.filled_by(second.nodes.size, node => Size(node))
    and edited.nodes == partners.map(node => second.nodes[node])
    and edited.edges.size == second.edges.size
    and edited.edges.all((ends, label) => second.edge(partners[ends.0], partners[ends.1]) == label)
}

pub spec fn total(changes: [Edit], costs: Costs) -> Int {
  changes.sum(change => Int(change.cost(costs)))
}
