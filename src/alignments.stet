// Turns a correspondence between two graphs' nodes into the edits that it calls for.

import ./costs { Costs, Prices }
import ./edits { Edit }
import ./graphs { Graph }

// One way to turn a first graph into a second.
pub data Alignment {
  // For each node of the first graph, the second's node that it becomes, or none if it's removed.
  correspondence: List<Size?>,
  // The second graph's other nodes, in the order that the edits add them.
  added: List<Size>,
  edits: List<Edit>,
}

// Returns the cheapest edits that follow a correspondence, in which no two nodes share a partner.
pub fn align(first: Graph, second: Graph, costs: Costs, correspondence: [Size?]) -> Alignment {
  require correspondence.size == first.nodes.size

  added = List
    .filled_by(second.nodes.size, node => Size(node))
    .filter(node => not correspondence.has(node))

  // The number that the edits use for each of the second graph's nodes.
  var numbers = List.filled(second.nodes.size, Size(0))
  for at, node in added { numbers[node] = first.nodes.size + at }
  for node, partner in correspondence {
    if partner is some(other) { numbers[other] = node }
  }

  var changes = List<Edit>()
  for (from, to), label in first.edges {
    if correspondence[from] is some(start)
        and correspondence[to] is some(end)
        and second.edge(start, end) is some(new_label)
        and keeps_edge(costs.edges, label, new_label) {
      if label != new_label { changes.push(:relabel_edge(from, to, label, new_label)) }
    } else {
      changes.push(:remove_edge(from, to, label))
    }
  }

  for node, label in first.nodes {
    match correspondence[node] {
      none => changes.push(:remove_node(node, label))
      some(other) => if label != second.nodes[other] {
        changes.push(:relabel_node(node, label, second.nodes[other]))
      }
    }
  }

  for node in added { changes.push(:add_node(numbers[node], second.nodes[node])) }
  for (from, to), label in second.edges {
    is_kept = first.edge(numbers[from], numbers[to]) is some(old_label)
      and keeps_edge(costs.edges, old_label, label)
    if not is_kept { changes.push(:add_edge(numbers[from], numbers[to], label)) }
  }

  Alignment { correspondence, added, edits: changes }
}

// An edge whose ends both stay can be relabeled, or removed and added again if that's cheaper.
fn keeps_edge(prices: Prices, label: Str, new_label: Str) -> Bool {
  Int(prices.to_relabel(label, new_label))
    <= Int(prices.to_remove(label)) + Int(prices.to_add(new_label))
}

pub fn Alignment.cost(self, costs: Costs) -> Int { @edits.sum(change => Int(change.cost(costs))) }

// Makes the edits, and says whether that gives the second graph, node for node and edge for edge,
// when its nodes are matched up as `correspondence` and `added` say.
pub fn Alignment.turns(self, first: Graph, second: Graph) -> Bool {
  edited = edits.apply(first, @edits) catch _ { return false }
  partners = @correspondence.filter_map(partner => partner) + @added

  @correspondence.size == first.nodes.size
    and edited.direction == second.direction
    and edited.nodes.size == second.nodes.size
    and partners.sorted() == List.filled_by(second.nodes.size, node => Size(node))
    and edited.nodes == partners.map(node => second.nodes[node])
    and edited.edges.size == second.edges.size
    and edited.edges.all((ends, label) => second.edge(partners[ends.0], partners[ends.1]) == label)
}
