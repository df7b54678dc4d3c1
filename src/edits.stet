// Changes to a graph: what they cost, and what they make of it.

import ./costs { Cost, Costs }
import ./graphs { Ends, Graph }
import ./replays { Replay, is_first_misfit, replay, without_gaps }

// All through a list of edits, nodes keep the numbers that they had at its start, and each node
// that's added takes the next number. A node can only be removed once its edges have been.
pub type Edit =
  | add_node(node: Size, label: Text)
  | remove_node(node: Size, label: Text)
  | relabel_node(node: Size, label: Text, new_label: Text)
  | add_edge(from: Size, to: Size, label: Text)
  | remove_edge(from: Size, to: Size, label: Text)
  | relabel_edge(from: Size, to: Size, label: Text, new_label: Text)

pub Edit is Shown {
  fn text(self) -> Text {
    match self {
      :add_node(node, label) => "add node {node} ({label})"
      :remove_node(node, label) => "remove node {node} ({label})"
      :relabel_node(node, label, new_label) => "relabel node {node} ({label} to {new_label})"
      :add_edge(from, to, label) => "add edge {from}-{to} ({label})"
      :remove_edge(from, to, label) => "remove edge {from}-{to} ({label})"
      :relabel_edge(from, to, label, new_label) =>
        "relabel edge {from}-{to} ({label} to {new_label})"
    }
  }
}

pub fn Edit.cost(self, costs: Costs) -> Cost {
  match self {
    :add_node(_, label) => costs.nodes.to_add(label)
    :remove_node(_, label) => costs.nodes.to_remove(label)
    :relabel_node(_, label, new_label) => costs.nodes.to_relabel(label, new_label)
    :add_edge(_, _, label) => costs.edges.to_add(label)
    :remove_edge(_, _, label) => costs.edges.to_remove(label)
    :relabel_edge(_, _, label, new_label) => costs.edges.to_relabel(label, new_label)
  }
}

// The edit at this position in the list doesn't fit the graph as the earlier ones left it.
pub data InvalidEdit { position: Size }

pub InvalidEdit is Shown {
  fn text(self) -> Text { "edit {@position} doesn't fit the graph" }
}

// Returns the edited graph. Its nodes keep their order, and are renumbered to close the gaps that
// removed nodes leave.
pub fn apply(graph: Graph, edits: [Edit]) -> Graph fails InvalidEdit {
  claim succeeds == replay(graph, edits).did_all_fit
  claim if succeeds { replay(graph, edits).closes_up_to(result) }
  claim if fails InvalidEdit { position } { is_first_misfit(graph, edits, position) }

  draft_after(graph, edits).renumbered()
}

// Makes the edits, and leaves each node with the number that they use for it.
internal fn draft_after(graph: Graph, edits: [Edit]) -> Draft fails InvalidEdit {
  claim succeeds == replay(graph, edits).did_all_fit
  claim if succeeds { identical(result.as_replay(), replay(graph, edits)) }
  claim if fails InvalidEdit { position: at } { is_first_misfit(graph, edits, at) }

  var draft = Draft {
    direction: graph.direction,
    nodes: graph.nodes.map(label => some(label)),
    edges: graph.edges,
  }

  for position, change in edits {
    invariant identical(draft.as_replay(), replay(graph, edits[..position]))

    if not draft.fits(change) { fail InvalidEdit { position } }
    draft.make(change)
  }

  draft
}

// A graph that's being edited, in which a removed node leaves a gap.
internal type Draft {
  pub readonly direction: graphs.Direction,
  pub readonly nodes: List<Text?>,
  pub readonly edges: Map<Ends, Text>,
}
  claim every ends, _ in @edges { ends == @direction.ends(ends.0, ends.1) }

fn Draft.fits(self, change: Edit) -> Bool {
  claim result == @as_replay().fits(change)

  match change {
    :add_node(node, _) => node == @nodes.size
    :remove_node(node, label) => @label(node) == label and not @has_edges_at(node)
    :relabel_node(node, label, _) => @label(node) == label
    :add_edge(from, to, _) =>
      @label(from) is not none and @label(to) is not none and @edge(from, to) is none
    :remove_edge(from, to, label) | :relabel_edge(from, to, label, _) => @edge(from, to) == label
  }
}

fn Draft.make(edit self, change: Edit) {
  proved require @as_replay().fits(change)
  claim identical(@as_replay(), (old self).as_replay().after(change))

  match change {
    :add_node(_, label) => @nodes.push(label)
    :remove_node(node, _) => @nodes[node] = none
    :relabel_node(node, _, label) => @nodes[node] = label
    :add_edge(from, to, label) | :relabel_edge(from, to, _, label) =>
      @edges[@direction.ends(from, to)] = label
    :remove_edge(from, to, _) => _ = @edges.swap_remove(@direction.ends(from, to))
  }
}

fn Draft.label(self, node: Size) -> Str? {
  slot = try @nodes.get(node)
  try slot
}

internal fn Draft.edge(self, from: Size, to: Size) -> Str? {
  try @edges.get(@direction.ends(from, to))
}

fn Draft.has_edges_at(self, node: Size) -> Bool {
  @edges.any((ends, _) => ends.0 == node or ends.1 == node)
}

fn Draft.renumbered(self) -> Graph {
  claim @as_replay().closes_up_to(result)

  var labels = List<Str>(), numbers = List<Size>()
  for node, slot in @nodes {
    invariant labels == without_gaps(@nodes, node), numbers.size == node
    invariant every done, number in numbers { number == without_gaps(@nodes, done).size }

    numbers.push(labels.size)
    if slot is some(label) { labels.push(label) }
  }

  var edges = List<(Int, Int, Str)>()
  for (from, to), label in @edges { edges.push((numbers[from], numbers[to], label)) }
  Graph(@direction, labels, edges) catch e { panic("edits that fit leave a sound graph, but {e}") }
}

internal spec fn Draft.as_replay(self) -> Replay {
  Replay { direction: @direction, nodes: @nodes, edges: SpecMap.of(@edges) }
}
