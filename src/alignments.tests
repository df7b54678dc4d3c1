import random
import /tests/model
import /tests/samples

test "every correspondence's edits give the second graph, at the model's cost" (seed: u32) {
  var rng = random.new(seed)
  samples.Pair { first, second, costs: prices } = samples.pair(edit rng, 4)
  for partners in model.correspondences(first.nodes.size, second.nodes.size) {
    found = align(first, second, prices, partners)
    expect found.turns(first, second)
    expect found.cost(prices) == model.replay(first, second, prices, found)
    expect found.cost(prices) == model.cost_of(first, second, prices, partners)
  }
}

test "an edge is replaced when relabeling it would cost more" {
  first = Graph(:directed, ["a", "b"], [(0, 1, "x")])
  second = Graph(:directed, ["a", "b"], [(0, 1, "y")])
  expect align(first, second, Costs { edges: Prices { relabel: 2 } }, [0, 1]).edits
    == [:relabel_edge(0, 1, "x", "y")]
  expect align(first, second, Costs { edges: Prices { relabel: 3 } }, [0, 1]).edits
    == [:remove_edge(0, 1, "x"), :add_edge(0, 1, "y")]
}

test "the check rejects a missing edit, an extra one and a wrong correspondence" {
  first = Graph(:directed, ["a", "a", "b"], [(0, 1, "x"), (1, 2, "x")])
  second = Graph(:directed, ["a", "a", "c", "d"], [(0, 1, "y"), (2, 3, "x")])
  right = align(first, second, Costs {}, [0, 1, 2])
  expect right.turns(first, second) and right.edits.size == 5

  for at in 0..right.edits.size {
    expect not Alignment { ..right, edits: right.edits[..at] + right.edits[at + 1..] }.turns(
      first, second,
    )
  }

  expect not Alignment { ..right, edits: right.edits + [:add_edge(1, 0, "y")] }.turns(first, second)
  expect not Alignment { ..right, edits: right.edits + [:add_node(4, "a")] }.turns(first, second)
  expect not Alignment { ..right, correspondence: [1, 0, 2] }.turns(first, second)
  expect not Alignment { ..right, correspondence: [0, 0, 2] }.turns(first, second)
  expect not Alignment { ..right, correspondence: [0, 1, 2, 3], added: [] }.turns(first, second)
  expect not Alignment { ..right, added: [7] }.turns(first, second)
}

test "the check rejects edits that give the second graph by another correspondence" {
  both = Graph(:undirected, ["C", "O"])
  oxygen = Graph(:undirected, ["O"])

  // This says that the carbon becomes the oxygen, but its edit removes the carbon.
  crossed = Alignment { correspondence: [0, none], added: [], edits: [:remove_node(0, "C")] }
  expect not crossed.turns(both, oxygen)
  expect Alignment { ..crossed, correspondence: [none, 0] }.turns(both, oxygen)

  // One says that the node is replaced, and keeps it. The other does the opposite.
  expect not Alignment { correspondence: [none], added: [0], edits: [] }.turns(oxygen, oxygen)
  replacing: List<Edit> = [:remove_node(0, "O"), :add_node(1, "O")]
  expect not Alignment { correspondence: [0], added: [], edits: replacing }.turns(oxygen, oxygen)
}

// The claim on `turns` doesn't rule out a panic, and a caller can build any Alignment.
test "the check answers for parts that are mixed up or made up" (seed: u32, made_up: Alignment) {
  var rng = random.new(seed)
  samples.Pair { first, second, costs: prices } = samples.pair(edit rng, 3)
  all = model.correspondences(first.nodes.size, second.nodes.size)
    .map(partners => align(first, second, prices, partners))
  right = all[rng.below(all.size)]
  for other in all + [made_up] {
    _ = other.turns(first, second)
    if Alignment { ..other, edits: right.edits }.turns(first, second) {
      expect other.correspondence.map(partner => partner is none)
        == right.correspondence.map(partner => partner is none)
    }
  }
}
