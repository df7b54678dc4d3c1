// What the claims mean by a distance: the least cost of any correspondence. This is written from
// the graphs and the prices alone, and none of it runs.

part proofs/distances

import ./bounds { Bounds }
import ./correspondences { is_correspondence, partner_of }
import ./costs { Costs }
import ./graphs { Ends, Graph }
import ./sums

pub spec data Pair { first: Graph, second: Graph, costs: Costs }

pub spec fn Pair.turned_around(self) -> Pair {
  Pair { first: @second, second: @first, costs: @costs }
}

// No correspondence costs less than the lower bound, and one costs exactly the upper bound.
pub spec fn Pair.has_bounds(self, known: Bounds) -> Bool {
  opaque

  @costs_at_least(known.lower) and @can_cost(known.upper)
}

pub spec fn Pair.has_distance(self, distance: Int) -> Bool {
  @costs_at_least(distance) and @can_cost(distance)
}

pub spec fn Pair.costs_at_least(self, least: Int) -> Bool {
  every partners: List<Size?> {
    if @allows(partners) { @cost(partners) >= least }
  }
}

pub spec fn Pair.can_cost(self, total: Int) -> Bool {
  any partners: List<Size?> { @allows(partners) and @cost(partners) == total }
}

pub spec fn Pair.allows(self, partners: [Size?]) -> Bool {
  is_correspondence(partners, @first.nodes.size, @second.nodes.size)
}

// Each part of the first graph is changed or removed, and the second's other parts are added.
pub spec fn Pair.cost(self, partners: [Size?]) -> Int {
  opaque

  range_list(0, @first.nodes.size).sum(node => @to_change_node(partners, node))
    + range_list(0, @second.nodes.size).sum(node => @to_add_node(partners, node))
    + @first.edges.entry_list().sum(edge => @to_change_edge(partners, edge.key, edge.value))
    + @second.edges.entry_list().sum(edge => @to_add_edge(partners, edge.key, edge.value))
}

pub spec fn Pair.to_change_node(self, partners: [Size?], node: Int) -> Int {
  label = @first.nodes.get(node) else return 0
  if partner_of(partners, node) is some(partner) and @second.nodes.get(partner) is some(new_label) {
    @costs.nodes.to_relabel(label, new_label)
  } else {
    @costs.nodes.to_remove(label)
  }
}

pub spec fn Pair.to_add_node(self, partners: [Size?], node: Int) -> Int {
  label = @second.nodes.get(node) else return 0
  if partners.has(node) { 0 } else { @costs.nodes.to_add(label) }
}

// An edge that lines up with another is relabeled, or replaced if that's cheaper.
pub spec fn Pair.to_change_edge(self, partners: [Size?], ends: Ends, label: Str) -> Int {
  removing = @costs.edges.to_remove(label)
  if @image(partners, ends) is some(new_label) {
    min(
      Int(@costs.edges.to_relabel(label, new_label)),
      Int(removing) + @costs.edges.to_add(new_label),
    )
  } else {
    removing
  }
}

pub spec fn Pair.to_add_edge(self, partners: [Size?], ends: Ends, label: Str) -> Int {
  if @origin(partners, ends) is not none { 0 } else { @costs.edges.to_add(label) }
}

// The label of the second graph's edge between the partners of these nodes of the first.
pub spec fn Pair.image(self, partners: [Size?], ends: Ends) -> Str? {
  @second.edge(try partner_of(partners, ends.0), try partner_of(partners, ends.1))
}

// The label of the first graph's edge between the nodes that have these partners.
pub spec fn Pair.origin(self, partners: [Size?], ends: Ends) -> Str? {
  from = try partners.find(ends.0)
  to = try partners.find(ends.1)
  if max(from, to) < @first.nodes.size { @first.edge(from, to) } else { none }
}
