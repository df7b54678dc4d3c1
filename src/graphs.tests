test "an undirected edge is found from both ends, and a directed one only from its start" {
  both_ways = Graph(:undirected, ["a", "b"], [(1, 0, "x")])
  expect both_ways.edge(0, 1) == "x" and both_ways.edge(1, 0) == "x"

  one_way = Graph(:directed, ["a", "b"], [(1, 0, "x")])
  expect one_way.edge(0, 1) is none and one_way.edge(1, 0) == "x"
}

test "an edge needs both of its nodes" {
  expect Graph(:directed, ["a"], [(0, 1, "")]) fails :no_such_node(1)
  expect Graph(:directed, ["a"], [(-1, 0, "")]) fails :no_such_node(-1)
}

test "a parallel edge is refused, but a loop and an opposite directed edge aren't" {
  expect Graph(:undirected, ["a", "b"], [(0, 1, "x"), (1, 0, "y")]) fails :duplicate_edge(1, 0)
  expect Graph(:directed, ["a", "b"], [(0, 1, "x"), (1, 0, "y"), (1, 1, "z")]).edges.size == 3
}

test "graphs are equal whatever order their edges were added in" {
  var graph = Graph(:undirected)
  a = graph.add_node("a")
  b = graph.add_node("b")
  graph.add_edge(b, b, "y")
  graph.add_edge(b, a, "x")
  expect graph == Graph(:undirected, ["a", "b"], [(0, 1, "x"), (1, 1, "y")])
}
