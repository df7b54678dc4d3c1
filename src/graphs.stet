// Graphs whose nodes and edges have labels.

pub type Direction = undirected | directed

// The nodes that an edge goes from and to.
pub type Ends = (Size, Size)

// Nodes are numbered from 0, in the order that they were added. An edge may join a node to itself.
pub type Graph {
  pub readonly direction: Direction,
  pub readonly nodes: List<Text>,       // Each node's label.
  pub readonly edges: Map<Ends, Text>,  // An undirected edge has its lower node first.
}
  claim every ends, _ in @edges {
    ends.0 < @nodes.size and ends.1 < @nodes.size and (@direction == :directed or ends.0 <= ends.1)
  }

pub Graph is Equal

pub type GraphError = no_such_node(Int) | duplicate_edge(Int, Int)

pub GraphError is Shown {
  fn text(self) -> Text {
    match self {
      :no_such_node(node) => "the graph has no node {node}"
      :duplicate_edge(from, to) => "the graph already has an edge from {from} to {to}"
    }
  }
}

// Builds a graph from its nodes' labels and its edges, each as `(from, to, label)`.
pub fn Graph.new(direction: Direction, nodes: [Str] = [], edges: [(Int, Int, Str)] = []) -> Graph
    fails GraphError {
  claim if succeeds {
    result.direction == direction and result.nodes == nodes and result.has_just(edges)
  }

  var graph = Graph { direction, nodes: [], edges: Map() }
  for label in nodes { _ = graph.add_node(label) }

  for at, (from, to, label) in edges {
    invariant graph.has_just(edges[..at])

    graph.add_edge(from, to, label)
  }

  graph
}

// Returns the new node's number.
pub fn Graph.add_node(edit self, label: Str) -> Size {
  claim result == old @nodes.size and @nodes == old @nodes + [label]
  claim @direction == old @direction and identical(@edges, old @edges)

  @nodes.push(label)
  @nodes.size - 1
}

pub fn Graph.add_edge(edit self, from: Int, to: Int, label: Str) fails GraphError {
  claim if fails { identical(self, old self) }
  claim succeeds
    == (0 <= from < @nodes.size and 0 <= to < @nodes.size and (old self).edge(from, to) is none)
  claim if succeeds {
    @edge(from, to) == label and @edges.size == old @edges.size + 1
  }

  claim every ends, kept in old @edges { @edges.get(ends) == kept }

  ends = @direction.ends(@known_node(from), @known_node(to))

  // Keeping just one of two parallel edges would silently measure another graph.
  if @edges.has(ends) { fail GraphError.duplicate_edge(from, to) }
  @edges[ends] = label
}

// Returns the label of the edge from one node to another, if there is one.
pub fn Graph.edge(self, from: Size, to: Size) -> Str? {
  claim result == @edges.get(
    if @direction == :undirected and @edges.has((to, from)) { (to, from) } else { (from, to) }
  )

  try @edges.get(@direction.ends(from, to))
}

// The different labels that the nodes have.
internal fn Graph.node_labels(self) -> List<Str> {
  claim every label in @nodes { result.has(label) }
  claim every label in result {
    any node in @nodes { node == label }
  }

  var labels = List<Str>()
  for label in @nodes { labels.push_unique(label) }
  labels
}

internal fn Graph.edge_labels(self) -> List<Str> {
  claim every _, label in @edges { result.has(label) }
  claim every label in result {
    any _, edge in @edges { edge == label }
  }

  var labels = List<Str>()
  for _, label in @edges { labels.push_unique(label) }
  labels
}

fn Graph.known_node(self, node: Int) -> Size {
  if not (0 <= node < @nodes.size) { fail GraphError.no_such_node(node) }
  node
}

// Returns the key that an edge is stored under.
internal fn Direction.ends(self, from: Size, to: Size) -> Ends {
  if self == :undirected and to < from { (to, from) } else { (from, to) }
}

// The graph has these edges, in this order, and no others.
pub spec fn Graph.has_just(self, edges: [(Int, Int, Str)]) -> Bool {
  stored = @edges.entry_list()
  stored.size == edges.size and every at, (from, to, label) in edges {
    stored[at].value == label
      and (stored[at].key == (from, to)
        or @direction == :undirected and stored[at].key == (to, from))
  }
}
