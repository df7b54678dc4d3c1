// Measures the edit distance between two small labeled graphs: the least that it costs to turn one
// into the other by adding, removing and relabeling nodes and edges.

pub module

import ./src/graphs

pub type Direction = graphs.Direction
pub type Graph = graphs.Graph
pub type GraphError = graphs.GraphError
