// Two graphs and their costs, reduced to the tables of numbers that the search works on.
//
// Removing all of the first graph and adding all of the second always works. Every correspondence
// costs that much, less a saving for each pair of nodes that it matches and each pair of edges that
// then line up. So a part without a partner needs no place in any table.
//
// The smaller graph's nodes are called rows, and the other's columns.

import ./costs { Costs, Prices }
import ./graphs { Graph }
import ./sides { Side, side_of }

pub type Problem {
  pub readonly rows: Side,
  pub readonly columns: Side,
  pub readonly rebuild_cost: Int,
  pub readonly unit: Int,  // Every saving is a multiple of this.
  // For each column, the last one before it that no correspondence could tell it from, such as
  // another hydrogen on the same carbon.
  pub readonly earlier_twins: List<Size?>,
  is_flipped: Bool,     // Whether the rows are the second graph's nodes.
  node_savings: Table,  // These include the nodes' loops.
  link_savings: Table,  // By kind. None is negative.
}

type Table { width: Size, cells: List<Int> }

pub fn Problem.new(first: Graph, second: Graph, costs: Costs) -> Problem {
  require first.direction == second.direction

  is_flipped = first.nodes.size > second.nodes.size
  (first_side, first_links) = side_of(first)
  (second_side, second_links) = side_of(second)
  first_loops = loops_of(first)
  second_loops = loops_of(second)

  node_savings = table_of(first.nodes.size, second.nodes.size, is_flipped, (a, b) => {
    saving(costs.nodes, first.nodes[a], second.nodes[b])
      + edge_saving(costs.edges, first_loops[a], second_loops[b])
  })

  link_savings = table_of(first_links.size, second_links.size, is_flipped, (a, b) => {
    edge_saving(costs.edges, first_links[a].outgoing, second_links[b].outgoing)
      + edge_saving(costs.edges, first_links[a].incoming, second_links[b].incoming)
  })

  var unit = 0
  for cell in node_savings.cells { unit = unit.gcd(cell) }
  for cell in link_savings.cells { unit = unit.gcd(cell) }

  (rows, columns) = if is_flipped { (second_side, first_side) } else { (first_side, second_side) }
  earlier_twins =
    List.filled_by(columns.size, column => earlier_twin(columns, node_savings, column))
  Problem {
    rows,
    columns,
    rebuild_cost: cost_to_rebuild(first, second, costs),
    unit: max(unit, 1),
    earlier_twins,
    is_flipped,
    node_savings,
    link_savings,
  }
}

pub fn Problem.node_saving(self, row: Size, column: Size) -> Int { @node_savings.at(row, column) }

pub fn Problem.link_saving(self, row_kind: Size, column_kind: Size) -> Int {
  @link_savings.at(row_kind, column_kind)
}

// The most that a row's link of this kind can save.
pub fn Problem.best_link_saving(self, row_kind: Size) -> Int {
  width = @link_savings.width
  @link_savings.cells[row_kind * width..(row_kind + 1) * width].max()
    else panic("kind 0 is always there")
}

// The cost of the edits that follow from giving each row this column, or none.
pub fn Problem.cost(self, partners: [Size?]) -> Int {
  require partners.size == @rows.size

  var total = @rebuild_cost
  for row, partner in partners {
    column = partner else continue
    total -= @node_saving(row, column)
    for neighbor in @rows.neighbors[row] {
      if neighbor.node < row and partners[neighbor.node] is some(other) {
        total -= @link_saving(neighbor.kind, @columns.kind(column, other))
      }
    }
  }

  total
}

// Restates the rows' partners as those of the first graph's nodes.
pub fn Problem.correspondence(self, partners: [Size?]) -> List<Size?> {
  if not @is_flipped { return copy partners }
  List.filled_by(@columns.size, column => partners.find(column))
}

fn earlier_twin(columns: Side, node_savings: Table, column: Size) -> Size? {
  for other in reverse 0..column {
    if columns.can_swap(column, other) and node_savings.has_equal_columns(column, other) {
      return other
    }
  }

  none
}

fn cost_to_rebuild(first: Graph, second: Graph, costs: Costs) -> Int {
  var total = 0
  for label in first.nodes { total += costs.nodes.to_remove(label) }
  for _, label in first.edges { total += costs.edges.to_remove(label) }
  for label in second.nodes { total += costs.nodes.to_add(label) }
  for _, label in second.edges { total += costs.edges.to_add(label) }
  total
}

// How much less it costs to relabel a part than to remove it and add the other.
fn saving(prices: Prices, from: Str, to: Str) -> Int {
  Int(prices.to_remove(from)) + Int(prices.to_add(to)) - Int(prices.to_relabel(from, to))
}

// An edge never loses by lining up with another, since it can still be removed and added.
fn edge_saving(prices: Prices, from: Str?, to: Str?) -> Int {
  if from is some(label) and to is some(new_label) {
    max(saving(prices, label, new_label), 0)
  } else {
    0
  }
}

fn loops_of(graph: Graph) -> List<Str?> {
  List.filled_by(graph.nodes.size, node => graph.edge(node, node))
}

// `cell` is given the first graph's index and then the second's, whichever of them the rows are.
fn table_of(
  first_size: Size,
  second_size: Size,
  is_flipped: Bool,
  cell: fn(Size, Size) -> Int,
) -> Table {
  (height, width) = if is_flipped { (second_size, first_size) } else { (first_size, second_size) }
  var cells = List<Int>()
  for row in 0..height {
    for column in 0..width {
      cells.push(if is_flipped { cell(column, row) } else { cell(row, column) })
    }
  }

  Table { width, cells }
}

fn Table.at(self, row: Size, column: Size) -> Int { @cells[row * @width + column] }

fn Table.has_equal_columns(self, a: Size, b: Size) -> Bool {
  for start in 0..@cells.size by @width {
    if @cells[start + a] != @cells[start + b] { return false }
  }

  true
}
