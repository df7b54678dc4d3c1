// Two graphs and their costs, reduced to the tables of numbers that the search works on.
//
// Removing all of the first graph and adding all of the second always works. Every correspondence
// costs that much, less a saving for each pair of nodes that it matches and each pair of edges that
// then line up. So a part without a partner needs no place in any table.
//
// The smaller graph's nodes are called rows, and the other's columns.

part proofs/problems

import ./correspondences { are_inverse, inverse, inverse_of, is_correspondence, partner_of }
import ./costs { Costs }
import ./distances { Pair }
import ./graphs { Graph }
import ./savings
import ./sides { Side, counterpart_of, link_of, side_of }
import ./sums
import ./tables { Table, divides }

pub type Problem {
  pub readonly rows: Side,
  pub readonly columns: Side,
  pub readonly rebuild_cost: Int,
  pub readonly unit: Int,  // Every saving is a multiple of this.
  // For each column, the last one before it that it can swap with while all the rest stay, such as
  // another hydrogen on the same carbon. See mirrors.stet.
  pub readonly earlier_twins: List<Size?>,
  is_flipped: Bool,     // Whether the rows are the second graph's nodes.
  node_savings: Table,  // These include the nodes' loops.
  link_savings: Table,  // By kind. None is negative.
}
  claim @rows.size <= @columns.size and @rows.is_in_order() and @columns.is_in_order()
  claim @node_savings.height == @rows.size and @node_savings.width == @columns.size
  claim @has_sound_links()
  claim @unit > 0 and divides_all(@unit, @node_savings) and divides_all(@unit, @link_savings)
  claim @earlier_twins.size == @columns.size
  claim every column, earlier in @earlier_twins {
    if earlier is some(twin) {
      twin < column and are_twins(@columns, @node_savings, column, twin)
    }
  }

pub fn Problem.new(first: Graph, second: Graph, costs: Costs) -> Problem {
  require first.direction == second.direction
  claim result.is_for(first, second, costs)

  is_flipped = is_larger(first, second)
  (first_side, first_links) = side_of(first)
  (second_side, second_links) = side_of(second)
  first_loops = loops_of(first)
  second_loops = loops_of(second)

  node_savings = Table(first.nodes.size, second.nodes.size, is_flipped, (a, b) => {
    savings.of_labels(costs.nodes, first.nodes[a], second.nodes[b])
      + savings.of_edges(costs.edges, first_loops[a], second_loops[b])
  })

  link_savings = Table(first_links.size, second_links.size, is_flipped, (a, b) => {
    savings.of_links(costs.edges, first_links[a], second_links[b])
  })

  (rows, columns) = if is_flipped { (second_side, first_side) } else { (first_side, second_side) }
  earlier_twins =
    List.filled_by(columns.size, column => earlier_twin(columns, node_savings, column))
  Problem {
    rows,
    columns,
    rebuild_cost: savings.cost_to_rebuild(first, second, costs),
    unit: unit_of(node_savings, link_savings),
    earlier_twins,
    is_flipped,
    node_savings,
    link_savings,
  }
}

// The assignment needs the rows to be no more than the columns. In a tie, the search is usually
// quicker with the sparser graph's nodes as its rows, and sometimes by hundreds of times.
fn is_larger(graph: Graph, other: Graph) -> Bool {
  (graph.nodes.size, graph.edges.size) > (other.nodes.size, other.edges.size)
}

pub fn Problem.node_saving(self, row: Size, column: Size) -> Int { @node_savings.at(row, column) }

pub fn Problem.link_saving(self, row_kind: Size, column_kind: Size) -> Int {
  @link_savings.at(row_kind, column_kind)
}

// The most that a row's link of this kind can save.
pub fn Problem.best_link_saving(self, row_kind: Size) -> Int {
  width = @link_savings.width
  @link_savings.cells[row_kind * width..(row_kind + 1) * width].max()
    else panic("kind 0 is always there")
}

// The cost of the edits that follow from giving each row this column, or none.
pub fn Problem.cost(self, partners: [Size?]) -> Int {
  require partners.size == @rows.size
  claim if @allows(partners) { result == @price(partners) }

  var total = @rebuild_cost
  for row, partner in partners {
    invariant if @allows(partners) {
      total == @rebuild_cost - range_list(0, row).sum(done => @saved_at(partners, done))
    }

    column = partner else continue
    total -= @node_saving(row, column)
    spec start = total
    for at, neighbor in @rows.neighbors[row] {
      invariant total
        == start
          - @rows.neighbors[row][..at].sum(near => @saved_with_earlier(partners, row, near.node))

      if neighbor.node < row and partners[neighbor.node] is some(other) {
        total -= @link_saving(neighbor.kind, @columns.kind(column, other))
      }
    }

    proof if @allows(partners) {
      sides.sum_over_neighbors(
        @rows,
        row,
        other => @saved_with_earlier(partners, row, other),
        near => @saved_with_earlier(partners, row, near.node),
      )
    }
  }

  total
}

// Restates the rows' partners as those of the first graph's nodes.
pub fn Problem.correspondence(self, partners: [Size?]) -> List<Size?> {
  claim if @allows(partners) { @restates(partners, result) }

  if @is_flipped { inverse(partners, @columns.size) } else { copy partners }
}

// Restates the partners of the first graph's nodes as those of the rows.
pub fn Problem.partners(self, correspondence: [Size?]) -> List<Size?> {
  claim if @allows_restated(correspondence) {
    @allows(result) and @restates(result, correspondence)
  }

  if @is_flipped { inverse(correspondence, @rows.size) } else { copy correspondence }
}

// Whether no price would change if each row were swapped with its counterpart.
pub fn Problem.can_swap_rows(self, swap: [Size]) -> Bool {
  claim if result { @has_like_rows(swap) }

  for row, counterpart in swap {
    if row != counterpart and not @node_savings.has_equal_rows(row, counterpart) { return false }
  }

  @rows.can_swap(swap)
}

pub fn Problem.can_swap_columns(self, swap: [Size]) -> Bool {
  claim if result { @has_like_columns(swap) }

  for column, counterpart in swap {
    if column != counterpart and not @node_savings.has_equal_columns(column, counterpart) {
      return false
    }
  }

  @columns.can_swap(swap)
}

fn earlier_twin(columns: Side, node_savings: Table, column: Size) -> Size? {
  claim if result is some(twin) {
    twin < column and are_twins(columns, node_savings, column, twin)
  }

  for other in reverse 0..column {
    if columns.can_swap_two(column, other) and node_savings.has_equal_columns(column, other) {
      return other
    }
  }

  none
}

fn unit_of(node_savings: Table, link_savings: Table) -> Int {
  claim result > 0 and divides_all(result, node_savings) and divides_all(result, link_savings)

  of_nodes = node_savings.common_divisor(0)
  of_both = link_savings.common_divisor(of_nodes)

  max(of_both, 1)
}

fn loops_of(graph: Graph) -> List<Str?> {
  List.filled_by(graph.nodes.size, node => graph.edge(node, node))
}

pub spec fn Problem.allows(self, partners: [Size?]) -> Bool {
  is_correspondence(partners, @rows.size, @columns.size)
}

pub spec fn Problem.allows_restated(self, correspondence: [Size?]) -> Bool {
  if @is_flipped {
    is_correspondence(correspondence, @columns.size, @rows.size)
  } else {
    @allows(correspondence)
  }
}

pub spec fn Problem.restates(self, partners: [Size?], correspondence: [Size?]) -> Bool {
  if @is_flipped {
    correspondence.size == @columns.size and are_inverse(partners, correspondence)
  } else {
    correspondence == partners
  }
}

// What `cost` works out.
pub spec fn Problem.price(self, partners: [Size?]) -> Int {
  opaque

  @rebuild_cost - range_list(0, @rows.size).sum(row => @saved_at(partners, row))
}

// What two rows save together. A link is counted from both ends, so a row with itself counts its
// node's saving twice.
pub spec fn Problem.saved(self, partners: [Size?], row: Int, other: Int) -> Int {
  column = partner_of(partners, row) else return 0
  other_column = partner_of(partners, other) else return 0
  if row == other {
    2 * @for_node(row, column)
  } else {
    @for_link(row, other, column, other_column)
  }
}

pub spec fn Problem.saved_with_all(self, partners: [Size?], row: Int) -> Int {
  range_list(0, @rows.size).sum(other => @saved(partners, row, other))
}

// What matching a row with a column saves.
pub spec fn Problem.for_node(self, row: Int, column: Int) -> Int {
  @node_savings.value(row, column)
}

// What the link between two rows saves, if they're matched with these two columns.
pub spec fn Problem.for_link(
  self,
  row: Int,
  other_row: Int,
  column: Int,
  other_column: Int,
) -> Int {
  @for_kinds(@rows.kind_at(row, other_row), @columns.kind_at(column, other_column))
}

pub spec fn Problem.for_kinds(self, row_kind: Int, column_kind: Int) -> Int {
  @link_savings.value(row_kind, column_kind)
}

// A link saves the same from either end, never loses, and saves nothing unless both sides have it.
pub spec fn Problem.is_sound_link(self, a: Int, b: Int, x: Int, y: Int) -> Bool {
  saved = @for_link(a, b, x, y)
  saved == @for_link(b, a, y, x)
    and saved >= 0
    and (saved == 0 or @rows.kind_at(a, b) != 0 and @columns.kind_at(x, y) != 0)
}

spec fn Problem.has_sound_links(self) -> Bool {
  opaque

  every a in 0..@rows.size {
    every b in 0..@rows.size {
      every x in 0..@columns.size {
        every y in 0..@columns.size { @is_sound_link(a, b, x, y) }
      }
    }
  }
}

pub spec fn Problem.has_like_rows(self, swap: [Size]) -> Bool {
  @rows.is_kept_by(swap) and every row, counterpart in swap {
    every column in 0..@columns.size { @for_node(counterpart, column) == @for_node(row, column) }
  }
}

// Each column is its counterpart's counterpart, and saves the same as that, and so do their links.
pub spec fn Problem.has_like_columns(self, swap: [Size]) -> Bool {
  swap.size == @columns.size and every x, new_x in swap {
    swap.get(new_x) == x and every a in 0..@rows.size {
      @for_node(a, new_x) == @for_node(a, x) and every y, new_y in swap {
        every b in 0..@rows.size { @for_link(a, b, new_x, new_y) == @for_link(a, b, x, y) }
      }
    }
  }
}

spec fn are_twins(columns: Side, node_savings: Table, a: Int, b: Int) -> Bool {
  opaque

  columns.is_kept_by_two(a, b) and every row in 0..node_savings.height {
    node_savings.value(row, a) == node_savings.value(row, b)
  }
}

// The tables are those of these graphs and costs.
pub spec fn Problem.is_for(self, first: Graph, second: Graph, costs: Costs) -> Bool {
  opaque

  (size, other_size) = (first.nodes.size, second.nodes.size)
  first.direction == second.direction
    and @rebuild_cost == savings.rebuilding(Pair { first, second, costs })
    and @is_flipped == is_larger(first, second)
    and @rows.size == min(size, other_size)
    and @columns.size == max(size, other_size)
    and (every a in 0..size {
      every x in 0..other_size {
        savings.of_nodes(first, second, costs, a, x)
          == if @is_flipped { @for_node(x, a) } else { @for_node(a, x) }
      }
    })
    and every a in 0..size {
      every b in 0..size {
        every x in 0..other_size {
          every y in 0..other_size {
            a == b
              or x == y
              or savings.of_links(costs.edges, link_of(first, a, b), link_of(second, x, y))
                == if @is_flipped { @for_link(x, y, a, b) } else { @for_link(a, b, x, y) }
          }
        }
      }
    }
}

spec fn divides_all(unit: Int, table: Table) -> Bool {
  opaque

  every value in table.cells { divides(unit, value) }
}
