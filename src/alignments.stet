// Turns a correspondence between two graphs' nodes into the edits that it calls for.

part proofs/alignments, proofs/stages

import ./correspondences { is_correspondence, partner_of }
import ./costs { Costs, Prices }
import ./distances { Pair }
import ./edits { Draft, Edit }
import ./graphs { Ends, Graph }
import ./replays { Replay, replay }
import ./sums

// One way to turn a first graph into a second.
pub data Alignment {
  // For each node of the first graph, the second's node that it becomes, or none if it's removed.
  correspondence: List<Size?>,
  // The second graph's other nodes, in the order that the edits add them.
  added: List<Size>,
  edits: List<Edit>,
}

// Returns the cheapest edits that follow a correspondence, in which no two nodes share a partner.
pub fn align(first: Graph, second: Graph, costs: Costs, correspondence: [Size?]) -> Alignment {
  require correspondence.size == first.nodes.size
  spec pair = Pair { first, second, costs }
  spec is_possible = first.direction == second.direction and pair.allows(correspondence)
  claim result.correspondence == correspondence
  claim if is_possible { total(result.edits, costs) == pair.cost(correspondence) }
  claim if is_possible { result.gives(first, second) }

  added = unmatched(correspondence, second.nodes.size)
  numbers = numbers_of(correspondence, added, second.nodes.size)
  var changes = List<Edit>()
  change_edges(first, second, costs, correspondence, edit changes)
  change_nodes(first, second, correspondence, edit changes)
  add_nodes(first, second, added, edit changes)
  spec with_nodes = replay(first, changes)
  proof if is_possible {
    edges_can_be_added(pair, correspondence, added, numbers, with_nodes)
  }

  add_edges(first, second, costs, numbers, edit changes)
  proof if is_possible {
    stages_add_up(pair, correspondence, added, numbers)
    stages_give_second(pair, correspondence, added, numbers, with_nodes, replay(first, changes))
  }

  Alignment { correspondence, added, edits: changes }
}

fn unmatched(correspondence: [Size?], size: Size) -> List<Size> {
  claim are_unmatched(result, correspondence, size)

  List.filled_by(size, node => Size(node)).filter(node => not correspondence.has(node))
}

// The number that the edits use for each of the second graph's nodes.
fn numbers_of(correspondence: [Size?], added: [Size], size: Size) -> List<Size> {
  proved require are_unmatched(added, correspondence, size)
  claim are_numbers(result, correspondence, added, size)

  var numbers = List.filled(size, Size(0))
  for at, node in added {
    invariant every done in 0..at { numbers[added[done]] == correspondence.size + done }

    numbers[node] = correspondence.size + at
  }

  for node, partner in correspondence {
    invariant every at, other in added { numbers[other] == correspondence.size + at }
    invariant every done in 0..node {
      if correspondence[done] is some(other) { partner_of(correspondence, numbers[other]) == other }
    }

    if partner is some(other) { numbers[other] = node }
  }

  numbers
}

fn change_edges(
  first: Graph,
  second: Graph,
  costs: Costs,
  correspondence: [Size?],
  edit changes: List<Edit>,
) {
  spec pair = Pair { first, second, costs }
  claim total(changes, costs)
    == total(old changes, costs) + first.edges.entry_list()
      .sum(edge => to_keep_or_remove(pair, correspondence, edge.key, edge.value))

  spec is_first = (old changes).is_empty()
  claim if is_first {
    has_changed_nodes(replay(first, changes), first, second, correspondence, 0)
      and has_kept_edges(replay(first, changes).edges, pair, correspondence)
  }

  for (from, to), label in first.edges {
    invariant if is_first {
      has_changed_nodes(replay(first, changes), first, second, correspondence, 0)
    }

    invariant if is_first {
      every ends: Ends {
        replay(first, changes).edges.get(ends)
          == if _rest.has(ends) {
            first.edges.get(ends)
          } else {
            kept_edge(pair, correspondence, ends)
          }
      }
    }

    if correspondence[from] is some(start)
        and correspondence[to] is some(end)
        and second.edge(start, end) is some(new_label)
        and keeps_edge(costs.edges, label, new_label) {
      if label != new_label { changes.push(:relabel_edge(from, to, label, new_label)) }
    } else {
      changes.push(:remove_edge(from, to, label))
    }
  }
}

fn change_nodes(first: Graph, second: Graph, correspondence: [Size?], edit changes: List<Edit>) {
  claim every costs: Costs {
    total(changes, costs)
      == total(old changes, costs) + range_list(0, first.nodes.size)
        .sum(node => Pair { first, second, costs }.to_change_node(correspondence, node))
  }

  spec before = replay(first, old changes)
  spec is_ready = has_changed_nodes(before, first, second, correspondence, 0)
    and joins_only_kept_nodes(before.edges, correspondence)
  claim if is_ready {
    has_changed_nodes(replay(first, changes), first, second, correspondence, first.nodes.size)
  }

  claim identical(replay(first, changes).edges, before.edges)

  for node, label in first.nodes {
    invariant if is_ready {
      has_changed_nodes(replay(first, changes), first, second, correspondence, node)
    }

    invariant identical(replay(first, changes).edges, before.edges)
    invariant every costs: Costs {
      total(changes, costs)
        == total(old changes, costs) + range_list(0, node)
          .sum(done => Pair { first, second, costs }.to_change_node(correspondence, done))
    }

    match correspondence[node] {
      none => changes.push(:remove_node(node, label))
      some(other) => if label != second.nodes[other] {
        changes.push(:relabel_node(node, label, second.nodes[other]))
      }
    }
  }
}

fn add_nodes(first: Graph, second: Graph, added: [Size], edit changes: List<Edit>) {
  claim every costs: Costs {
    total(changes, costs)
      == total(old changes, costs)
        + added.sum(node => Pair { first, second, costs }.to_add_node([], node))
  }

  spec before = replay(first, old changes)
  claim if before.nodes.size == first.nodes.size {
    has_added_nodes(replay(first, changes), before, second, added)
  }

  for at, node in added {
    invariant if before.nodes.size == first.nodes.size {
      has_added_nodes(replay(first, changes), before, second, added[..at])
    }

    invariant every costs: Costs {
      total(changes, costs)
        == total(old changes, costs)
          + added[..at].sum(done => Pair { first, second, costs }.to_add_node([], done))
    }

    changes.push(:add_node(first.nodes.size + at, second.nodes[node]))
  }
}

fn add_edges(first: Graph, second: Graph, costs: Costs, numbers: [Size], edit changes: List<Edit>) {
  spec pair = Pair { first, second, costs }
  claim total(changes, costs)
    == total(old changes, costs) + second.edges.entry_list()
      .sum(edge => to_add_unless_kept(pair, numbers, edge.key, edge.value))

  spec before = replay(first, old changes)
  spec is_ready = is_ready_for_edges(before, pair, numbers)
  claim if is_ready {
    has_added_edges(replay(first, changes), before, second, numbers, SpecMap())
  }

  for (from, to), label in second.edges {
    invariant if is_ready {
      has_added_edges(replay(first, changes), before, second, numbers, _rest)
    }

    is_kept = first.edge(numbers[from], numbers[to]) is some(old_label)
      and keeps_edge(costs.edges, old_label, label)
    if not is_kept { changes.push(:add_edge(numbers[from], numbers[to], label)) }
  }
}

// An edge whose ends both stay can be relabeled, or removed and added again if that's cheaper.
fn keeps_edge(prices: Prices, label: Str, new_label: Str) -> Bool {
  Int(prices.to_relabel(label, new_label))
    <= Int(prices.to_remove(label)) + Int(prices.to_add(new_label))
}

pub fn Alignment.cost(self, costs: Costs) -> Int {
  claim result == total(@edits, costs)

  @edits.sum(change => Int(change.cost(costs)))
}

// Makes the edits, and says whether that gives the second graph, node for node and edge for edge,
// when its nodes are matched up as `correspondence` and `added` say.
pub fn Alignment.turns(self, first: Graph, second: Graph) -> Bool {
  claim result == @gives(first, second)

  edited = edits.draft_after(first, @edits) catch _ { return false }
  partners = @correspondence + @added.map(node => some(node))
  @correspondence.size == first.nodes.size
    and edited.direction == second.direction
    and has_same_nodes(edited, second, partners)
    and has_same_edges(edited, second, partners)
}

// Each of the second graph's nodes is the partner of one with its label, and the rest were removed.
fn has_same_nodes(edited: Draft, second: Graph, partners: [Size?]) -> Bool {
  claim result == are_same_nodes(edited.nodes, second, partners)

  if partners.size != edited.nodes.size { return false }
  for number, partner in partners {
    if partner is some(node) {
      if node >= second.nodes.size or partners.find(partner) != number { return false }
      if edited.nodes[number] != second.nodes[node] { return false }
    } else if edited.nodes[number] is not none {
      return false
    }
  }

  for node in 0..second.nodes.size {
    if not partners.has(node) { return false }
  }

  true
}

// Each edge on either side has one with its label on the other.
fn has_same_edges(edited: Draft, second: Graph, partners: [Size?]) -> Bool {
  claim if edited.direction == second.direction and are_same_nodes(edited.nodes, second, partners) {
    result == are_same_edges(edited.as_replay(), second, partners)
  }

  edited.edges.all((ends, label) => {
    partners[ends.0] is some(from)
      and partners[ends.1] is some(to)
      and second.edge(from, to) == label
  })
    and second.edges.all((ends, label) => {
      partners.find(ends.0) is some(from)
        and partners.find(ends.1) is some(to)
        and edited.edge(from, to) == label
    })
}

// Every edit fits, and they end with the second graph's nodes and edges, under other numbers.
pub spec fn Alignment.gives(self, first: Graph, second: Graph) -> Bool {
  @correspondence.size == first.nodes.size
    and is_renumbered(replay(first, @edits), second, @partners())
}

// The second graph's node for each number that the edits use.
spec fn Alignment.partners(self) -> List<Size?> { @correspondence + @added.map(node => some(node)) }

spec fn is_renumbered(edited: Replay, second: Graph, partners: [Size?]) -> Bool {
  opaque

  edited.did_all_fit
    and edited.direction == second.direction
    and are_same_nodes(edited.nodes, second, partners)
    and are_same_edges(edited, second, partners)
}

spec fn are_same_nodes(labels: [Text?], second: Graph, partners: [Size?]) -> Bool {
  is_correspondence(partners, labels.size, second.nodes.size)
    and (every node in 0..second.nodes.size {
      any partner in partners { partner == node }
    })
    and every number, partner in partners {
      if partner is some(node) {
        labels[number] == second.nodes[node]
      } else {
        labels[number] is none
      }
    }
}

spec fn are_same_edges(edited: Replay, second: Graph, partners: [Size?]) -> Bool {
  every ends: Ends {
    if ends == edited.direction.ends(ends.0, ends.1)
        and partner_of(partners, ends.0) is some(from)
        and partner_of(partners, ends.1) is some(to) {
      edited.edges.get(ends) == second.edge(from, to)
    } else {
      not edited.edges.has(ends)
    }
  }
}

pub spec fn total(changes: [Edit], costs: Costs) -> Int {
  changes.sum(change => Int(change.cost(costs)))
}
