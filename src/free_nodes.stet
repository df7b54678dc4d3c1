// The nodes on one side that no choice names.
//
// A node's shape is the kinds of its links to other free nodes. Real graphs have few shapes, so
// neighborhoods are compared once for each pair of shapes and not for each pair of nodes.

import ./choices { Choice }
import ./correspondences { partner_of }
import ./sides { Neighbor, Side }

pub type FreeNodes {
  pub readonly nodes: List<Size> = [],
  pub readonly positions: List<Size?> = [],  // Where each of the side's nodes is in `nodes`.
  pub readonly shapes: List<Size> = [],  // For each of `nodes`.
  shape_kinds: List<Size> = [],  // Each shape's kinds, one shape after another.
  shape_starts: List<Size> = [],  // Where each shape begins in `shape_kinds`, and then its size.
  pub readonly kinds_by_shape: ProofOnly<List<List<Size>>> = proof_only([]),
}

pub fn FreeNodes.new() -> FreeNodes { FreeNodes {} }

pub fn FreeNodes.reset(edit self, side: Side, chosen: [Choice], node_of: fn(Choice) -> Size?) {
  claim @is_of(side), @has_shapes(side, @nodes.size)
  claim every node, position in @positions {
    (position is none) == any choice in chosen { node_of(choice) == node }
  }

  @positions.clear()
  @positions.grow_by(side.size, 0)
  for at, choice in chosen {
    invariant every node, position in @positions {
      (position is none) == any done in 0..at { node_of(chosen[done]) == node }
    }

    if node_of(choice) is some(node) { @positions[node] = none }
  }

  @number()
  @find_shapes(side)
}

fn FreeNodes.number(edit self) {
  claim @is_numbered(@positions.size)
  claim every node, position in @positions {
    (position is none) == ((old @positions)[node] is none)
  }

  @nodes.clear()
  for node in 0..@positions.size {
    if @positions[node] is none { continue }
    @positions[node] = @nodes.size
    @nodes.push(node)
  }
}

fn FreeNodes.find_shapes(edit self, side: Side) {
  proved require @positions.size == side.size, @is_numbered(side.size)
  claim @stores_shapes(), @has_shapes(side, @nodes.size)

  @shapes.clear()
  @shape_kinds.clear()
  @shape_starts.clear()
  @shape_starts.push(0)
  @kinds_by_shape = proof_only([])
  for at in 0..@nodes.size { @push_shape(side.neighbors[@nodes[at]]) }
}

// Records the next node's shape, which is added unless an earlier node has it.
fn FreeNodes.push_shape(edit self, neighbors: [Neighbor]) {
  proved require @stores_shapes(), @shape_starts.last() == @shape_kinds.size
  claim @stores_shapes(), @shape_starts.last() == @shape_kinds.size
  claim (old @kinds_by_shape).is_prefix_of(@kinds_by_shape)
  claim @shapes.last() is some(added)
    and @shapes == old @shapes + [added]
    and added < @kinds_by_shape.size
    and @kinds_by_shape[added] == free_kinds(@positions, neighbors)

  start = @shape_kinds.size
  for neighbor in neighbors {
    if @positions[neighbor.node] is not none { @shape_kinds.push(neighbor.kind) }
  }

  prove @stores_shapes(), @shape_kinds[start..] == free_kinds(@positions, neighbors)
  for shape in 0..@shape_count() {
    if @shape(shape) == @shape_kinds[start..] {
      @shape_kinds.truncate(start)
      @shapes.push(shape)
      return
    }
  }

  @shapes.push(@shape_count())
  @shape_starts.push(@shape_kinds.size)
  @kinds_by_shape = proof_only(@kinds_by_shape + [@shape_kinds[start..]])
}

pub fn FreeNodes.shape_count(self) -> Size {
  claim if @stores_shapes() { result == @kinds_by_shape.size }

  @shape_starts.size - 1
}

pub fn FreeNodes.shape(self, shape: Size) -> [Size] {
  claim if @stores_shapes() {
    shape < @kinds_by_shape.size and result == @kinds_by_shape[shape]
  }

  @shape_kinds[@shape_starts[shape]..@shape_starts[shape + 1]]
}

pub spec fn FreeNodes.position(self, node: Int) -> Size? { partner_of(@positions, node) }

pub spec fn FreeNodes.has(self, node: Int) -> Bool { @position(node) is not none }

pub spec fn FreeNodes.is_of(self, side: Side) -> Bool {
  @positions.size == side.size and @is_numbered(side.size) and @stores_shapes()
}

// The first so many free nodes have their shapes.
pub spec fn FreeNodes.has_shapes(self, side: Side, count: Int) -> Bool {
  @shapes.size == count and count <= @nodes.size and every at, shape in @shapes {
    shape < @kinds_by_shape.size
      and @nodes[at] < side.size
      and @kinds_by_shape[shape] == free_kinds(@positions, side.neighbors[@nodes[at]])
  }
}

pub spec fn free_links(positions: [Size?], neighbors: [Neighbor]) -> [Neighbor] {
  neighbors.filter(near => partner_of(positions, near.node) is not none)
}

pub spec fn free_kinds(positions: [Size?], neighbors: [Neighbor]) -> [Size] {
  free_links(positions, neighbors).map(near => near.kind)
}

// `nodes` has just the free nodes before `end`, each where `positions` says.
spec fn FreeNodes.is_numbered(self, end: Int) -> Bool {
  (every at, node in @nodes { node < end and @position(node) == at })
    and every node, position in @positions {
      if node < end and position is some(at) { at < @nodes.size and @nodes[at] == node }
    }
}

spec fn FreeNodes.stores_shapes(self) -> Bool {
  are_pieces(@kinds_by_shape, @shape_kinds, @shape_starts)
}

spec fn are_pieces(pieces: [List<Size>], whole: [Size], starts: [Size]) -> Bool {
  opaque

  starts.size == pieces.size + 1 and every at, piece in pieces {
    starts[at] <= starts[at + 1] <= whole.size and piece == whole[starts[at]..starts[at + 1]]
  }
}
