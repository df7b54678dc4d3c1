// Measures the edit distance between two small labeled graphs: the least that it costs to turn one
// into the other by adding, removing and relabeling nodes and edges.

pub module

import ./src/costs
import ./src/edits
import ./src/graphs

pub type Direction = graphs.Direction
pub type Graph = graphs.Graph
pub type GraphError = graphs.GraphError

pub type Cost = costs.Cost
pub type Costs = costs.Costs
pub type Prices = costs.Prices

pub type Edit = edits.Edit
pub type InvalidEdit = edits.InvalidEdit

// Returns the edited graph. Its nodes keep their order, and are renumbered to close the gaps that
// removed nodes leave.
pub fn apply(graph: Graph, changes: [Edit]) -> Graph fails InvalidEdit {
  edits.apply(graph, changes)
}
