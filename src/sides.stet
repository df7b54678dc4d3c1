// One graph's edges, in the form that the search reads them in.

import ./graphs { Graph }
import ./sums
import ./tables { cell }

// A link is all that joins one node to another, which in a directed graph may be an edge each way.
// Links with the same labels are of one kind, and kind 0 means that there's no edge.
pub data Neighbor { node: Size, kind: Size }

// The labels of a link's edges, as one of its nodes sees them. An undirected edge counts as
// outgoing.
pub data Link { outgoing: Str?, incoming: Str? }

// One graph's links.
pub type Side {
  pub readonly size: Size,
  pub readonly neighbors: List<List<Neighbor>>,  // For each node.
  kinds: List<u32>,                              // For each pair of nodes.
}
  claim @neighbors.size == @size
  claim every node, list in @neighbors { lists_links(list, @kinds, @size, node) }

// Returns a graph's links, with each node's in order of kind, and the labels of each kind.
pub fn side_of(graph: Graph) -> (Side, List<Link>) {
  claim result.0.describes(graph, result.1) and result.0.is_in_order()

  size = graph.nodes.size
  var side = Side {
    size,
    neighbors: List.filled(size, List<Neighbor>()),
    kinds: List.filled(size * size, u32(0)),
  }

  var links: List<Link> = [Link { outgoing: none, incoming: none }]
  for (a, b), _ in graph.edges {
    invariant side.size == size and links.size > 0 and links[0].is_empty()
    invariant every from in 0..size {
      every to in 0..size {
        kind = side.kind_at(from, to)
        kind == 0
          or from != to
            and kind < links.size
            and links[kind] == link_of(graph, from, to)
            and side.kind_at(to, from) != 0
      }
    }

    invariant every from in 0..size {
      every to in 0..size {
        if from != to and graph.edges.has((from, to)) and not _rest.has((from, to)) {
          side.kind_at(from, to) != 0
        }
      }
    }

    if a == b or side.kind(a, b) != 0 { continue }
    there = link_of(graph, a, b)
    back = link_of(graph, b, a)
    links.push_unique(there)
    links.push_unique(back)
    prove not there.is_empty() and not back.is_empty()
    side.add_link(a, b, links.find(there) else panic("it was just added"))
    side.add_link(b, a, links.find(back) else panic("it was just added"))
  }

  side.sort()
  (side, links)
}

pub fn link_of(graph: Graph, from: Size, to: Size) -> Link {
  incoming = if graph.direction == :directed { graph.edge(to, from) } else { none }
  Link { outgoing: graph.edge(from, to), incoming }
}

fn Side.add_link(edit self, from: Size, to: Size, kind: Size) {
  proved require from < @size, to < @size, from != to, kind != 0, @kind_at(from, to) == 0
  claim every a in 0..@size {
    every b in 0..@size {
      @kind_at(a, b) == if a == from and b == to { kind } else { (old self).kind_at(a, b) }
    }
  }

  @kinds[from * @size + to] = u32(kind)
  proof tables.writing_changes_one_cell(old @kinds, @size, from, to, kind)
  @neighbors[from].push(Neighbor { node: to, kind })
}

fn Side.sort(edit self) {
  claim @is_in_order()

  for node in 0..@size {
    invariant @neighbors.size == @size
    invariant every at, list in @neighbors { lists_links(list, @kinds, @size, at) }

    @neighbors[node].sort_by(neighbor => neighbor.kind)
  }
}

pub fn Side.kind(self, from: Size, to: Size) -> Size {
  claim result == @kind_at(from, to)

  @kinds[from * @size + to]
}

// Whether swapping just these two nodes leaves every link as it was. Unlike `can_swap`, it reads
// only their own links.
pub fn Side.can_swap_two(self, a: Size, b: Size) -> Bool {
  claim if result { @is_kept_by_two(a, b) }

  keeps_links = @neighbors[a].size == @neighbors[b].size
    and @neighbors[a].all(near => @kind(b, if near.node == b { a } else { near.node }) == near.kind)

  // The second node has as many links, so it has no others.
  proof if keeps_links {
    pigeonhole(
      @neighbors[a],
      near => counterpart_of(near.node, a, b),
      @neighbors[b].map(near => Int(near.node)),
    )
  }

  keeps_links
}

// Whether swapping every node with its counterpart leaves every link as it was.
pub fn Side.can_swap(self, swap: [Size]) -> Bool {
  claim if result { @is_kept_by(swap) }

  if swap.size != @size { return false }
  for node, counterpart in swap {
    invariant every done in 0..node {
      swap.get(swap[done]) == done
        and every near in @neighbors[done] { @kind_at(swap[done], swap[near.node]) == near.kind }
    }

    if swap[counterpart] != node { return false }
    if @neighbors[node].any(near => @kind(counterpart, swap[near.node]) != near.kind) {
      return false
    }
  }

  true
}

pub spec fn Side.kind_at(self, from: Int, to: Int) -> Int {
  claim result >= 0

  cell(@kinds, @size, from, to)
}

pub spec fn Link.is_empty(self) -> Bool { @outgoing is none and @incoming is none }

// The kind of each link stands for the labels that the graph has there. A loop isn't a link.
pub spec fn Side.describes(self, graph: Graph, links: [Link]) -> Bool {
  @size == graph.nodes.size and links.size > 0 and links[0].is_empty() and every from in 0..@size {
    every to in 0..@size {
      kind = @kind_at(from, to)
      if from == to {
        kind == 0
      } else {
        kind < links.size and links[kind] == link_of(graph, from, to)
      }
    }
  }
}

pub spec fn Side.is_in_order(self) -> Bool {
  every list in @neighbors { is_by_kind(list) }
}

// Each node is its counterpart's counterpart, and any two have the same link as their counterparts.
pub spec fn Side.is_kept_by(self, swap: [Size]) -> Bool {
  swap.size == @size and every a, x in swap {
    swap.get(x) == a and every b, y in swap { @kind_at(x, y) == @kind_at(a, b) }
  }
}

// The second node's links are the first one's, with the two nodes swapped.
pub spec fn Side.is_kept_by_two(self, a: Int, b: Int) -> Bool {
  every node in 0..@size { @kind_at(b, counterpart_of(node, a, b)) == @kind_at(a, node) }
}

// A node's counterpart when just these two swap.
pub spec fn counterpart_of(node: Int, a: Int, b: Int) -> Int {
  if node == a { b } else if node == b { a } else { node }
}

pub spec fn is_by_kind(list: [Neighbor]) -> Bool {
  every later in 0..list.size {
    every earlier in 0..later { list[earlier].kind <= list[later].kind }
  }
}

// The list has each of the node's links once, and nothing else.
spec fn lists_links(list: [Neighbor], kinds: [u32], size: Int, node: Int) -> Bool {
  list.all_distinct(near => near.node)
    and (every near in list {
      near.node < size
        and near.node != node
        and near.kind != 0
        and near.kind == cell(kinds, size, node, near.node)
    })
    and every other in 0..size {
      cell(kinds, size, node, other) == 0 or any near in list { near.node == other }
    }
}

// A sum over all the nodes only needs one node's neighbors, if the others' terms are 0.
pub proof fn sum_over_neighbors(
  side: Side,
  node: Int,
  by_node: fn(Int) -> Int,
  by_neighbor: fn(Neighbor) -> Int,
) {
  require 0 <= node < side.size
  require every other in 0..side.size { side.kind_at(node, other) != 0 or by_node(other) == 0 }
  require every near in side.neighbors[node] { by_neighbor(near) == by_node(near.node) }
  claim side.neighbors[node].sum(by_neighbor) == range_list(0, side.size).sum(by_node)

  prove every near in side.neighbors[node] { range_list(0, side.size)[near.node] == near.node }

  sums.equal_by_pairs(
    side.neighbors[node],
    range_list(0, side.size),
    by_neighbor,
    by_node,
    (near, other) => near.node == other,
  )
}
