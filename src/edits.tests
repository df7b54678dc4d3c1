import ./costs { Prices }

fn ethanol() -> Graph {
  Graph(:undirected, ["C", "C", "O"], [(0, 1, "-"), (1, 2, "-")])
}

fn one_of_each() -> List<Edit> {
  [
    :remove_edge(1, 0, "-"),
    :remove_node(0, "C"),
    :relabel_node(2, "O", "N"),
    :relabel_edge(1, 2, "-", "="),
    :add_node(3, "H"),
    :add_edge(3, 2, "-"),
  ]
}

test "edits are made in order, and then the nodes are renumbered" {
  expected = Graph(:undirected, ["C", "N", "H"], [(0, 1, "="), (1, 2, "-")])
  expect apply(ethanol(), one_of_each()) == expected
}

test "each kind of edit has its own price and its own words" {
  prices = Costs {
    nodes: Prices { add: 1, remove: 2, relabel: 3 },
    edges: Prices { add: 4, remove: 5, relabel: 6 },
  }

  expect one_of_each().map(change => "{change}: {change.cost(prices)}") == [
    "remove edge 1-0 (-): 5",
    "remove node 0 (C): 2",
    "relabel node 2 (O to N): 3",
    "relabel edge 1-2 (- to =): 6",
    "add node 3 (H): 1",
    "add edge 3-2 (-): 4",
  ]
}

test "an edit that doesn't fit is refused" {
  earlier: List<Edit> = [:remove_edge(0, 1, "-"), :remove_node(0, "C")]
  misfits: List<Edit> = [
    :add_node(0, "C"),
    :add_node(4, "C"),
    :remove_node(0, "C"),
    :remove_node(1, "C"),
    :remove_node(2, "O"),
    :relabel_node(1, "N", "O"),
    :relabel_node(9, "C", "O"),
    :add_edge(0, 1, "-"),
    :add_edge(1, 3, "-"),
    :add_edge(2, 1, "="),
    :remove_edge(1, 2, "="),
    :relabel_edge(0, 1, "-", "="),
  ]

  expect apply(ethanol(), earlier + [misfits[each(0..12)]]) fails InvalidEdit { position: 2 }
}
