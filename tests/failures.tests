// Each failure has words that a caller can show.

import ../graphdistance { Costs, Graph, apply, rank }

test "a graph says which node it lacks, or which edge it already has" {
  expect Graph(:undirected, ["C"], [(0, 3, "-")]) fails e and "{e}" == "the graph has no node 3"
  expect Graph(:undirected, ["C", "O"], [(0, 1, "-"), (1, 0, "-")]) fails e
    and "{e}" == "the graph already has an edge from 1 to 0"
}

test "a ranking says that the directions are mixed, even if it's for no graphs" {
  expect rank(Graph(:undirected), [Graph(:directed)], Costs {}, count: 0, budget: 0) fails e
    and "{e}" == "a directed graph can't be compared with an undirected one"
}

test "applying edits says which one doesn't fit" {
  graph = Graph(:undirected, ["C", "O"], [(0, 1, "-")])
  expect apply(graph, [:relabel_node(1, "O", "N"), :remove_node(1, "N")]) fails e
    and "{e}" == "edit 1 doesn't fit the graph"
}
