// What the claims mean by making a list of edits. None of this runs.

import ./edits { Edit }
import ./graphs { Direction, Ends, Graph }

// A graph after some edits, in which a removed node leaves a gap.
pub spec data Replay {
  direction: Direction,
  nodes: List<Text?>,
  edges: SpecMap<Ends, Text>,
  did_all_fit: Bool = true,
}

pub spec fn replay(graph: Graph, changes: [Edit]) -> Replay {
  last = changes.last() else return unedited(graph)
  replay(graph, changes[..changes.size - 1]).after(last)
}

pub spec fn is_first_misfit(graph: Graph, changes: [Edit], position: Int) -> Bool {
  0 <= position < changes.size
    and replay(graph, changes[..position]).did_all_fit
    and not replay(graph, changes[..=position]).did_all_fit
}

pub spec fn unedited(graph: Graph) -> Replay {
  Replay {
    direction: graph.direction,
    nodes: graph.nodes.map(label => some(label)),
    edges: SpecMap.of(graph.edges),
  }
}

pub spec fn Replay.after(self, change: Edit) -> Replay {
  next = Replay { ..self, did_all_fit: @did_all_fit and @fits(change) }
  match change {
    :add_node(_, label) => Replay { ..next, nodes: @nodes + [some(label)] }
    :remove_node(node, _) => next.with_node(node, none)
    :relabel_node(node, _, label) => next.with_node(node, label)
    :add_edge(from, to, label) | :relabel_edge(from, to, _, label) => Replay {
      ..next,
      edges: @edges.with_entry(@direction.ends(from, to), label),
    }
    :remove_edge(from, to, _) => Replay { ..next, edges: @edges.without(@direction.ends(from, to)) }
  }
}

// An edit names its part's real label, adds nothing that's there, and leaves no edge dangling.
pub spec fn Replay.fits(self, change: Edit) -> Bool {
  match change {
    :add_node(node, _) => node == @nodes.size
    :remove_node(node, label) => @label(node) == label
      and every ends, _ in @edges { ends.0 != node and ends.1 != node }
    :relabel_node(node, label, _) => @label(node) == label
    :add_edge(from, to, _) =>
      @label(from) is not none and @label(to) is not none and @edge(from, to) is none
    :remove_edge(from, to, label) | :relabel_edge(from, to, label, _) => @edge(from, to) == label
  }
}

pub spec fn Replay.label(self, node: Int) -> Text? {
  if 0 <= node < @nodes.size { @nodes[node] } else { none }
}

pub spec fn Replay.edge(self, from: Size, to: Size) -> Text? {
  @edges.get(@direction.ends(from, to))
}

// The graph has the same nodes and edges, in the same order, with the gaps closed.
pub spec fn Replay.closes_up_to(self, graph: Graph) -> Bool {
  closed = graph.edges.entry_list()
  graph.direction == @direction
    and graph.nodes == @labels_before(@nodes.size)
    and closed.size == @edges.entry_list().size
    and every at, edge in @edges.entry_list() {
      (from, to) = (@labels_before(edge.key.0).size, @labels_before(edge.key.1).size)
      closed[at].value == edge.value
        and (closed[at].key == (from, to)
          or @direction == :undirected and closed[at].key == (to, from))
    }
}

pub spec fn Replay.labels_before(self, end: Int) -> List<Text> { without_gaps(@nodes, end) }

// The items before `end` that aren't none.
pub spec fn without_gaps<T: Exact>(slots: [T?], end: Int) -> List<T> {
  if end <= 0 { return [] }
  earlier = without_gaps(slots, end - 1)
  if end <= slots.size and slots[end - 1] is some(item) { earlier + [item] } else { earlier }
}

spec fn Replay.with_node(self, node: Size, label: Text?) -> Replay {
  if node < @nodes.size { Replay { ..self, nodes: @nodes.with_item_at(node, label) } } else { self }
}
