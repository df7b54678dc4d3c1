// Compares two molecules, and then finds the nearest ones in a small collection.

import ../graphdistance { Costs, Graph, Prices, compare, rank }

// A benzene ring, which is atoms 0 to 5, with more atoms and bonds after it.
fn ring_with(atoms: [Str], bonds: [(Int, Int, Str)]) -> Graph {
  var molecule = Graph(:undirected, ["C", "C", "C", "C", "C", "C"])
  for atom in 0..6 { molecule.add_edge(atom, (atom + 1) % 6, "aromatic") }
  for atom in atoms { _ = molecule.add_node(atom) }
  for (from, to, bond) in bonds { molecule.add_edge(from, to, bond) }
  molecule
}

fn aspirin() -> Graph {
  acid: List<(Int, Int, Str)> = [(0, 6, "single"), (6, 7, "double"), (6, 8, "single")]
  ester: List<(Int, Int, Str)> = [
    (1, 9, "single"),
    (9, 10, "single"),
    (10, 11, "double"),
    (10, 12, "single"),
  ]
  ring_with(["C", "O", "O", "O", "C", "O", "C"], acid + ester)
}

fn paracetamol() -> Graph {
  amide: List<(Int, Int, Str)> = [
    (3, 7, "single"),
    (7, 8, "single"),
    (8, 9, "double"),
    (8, 10, "single"),
  ]
  ring_with(["O", "N", "C", "O", "C"], amide + [(0, 6, "single")])
}

fn shelf() -> List<(Text, Graph)> {
  acid: List<(Int, Int, Str)> = [(0, 6, "single"), (6, 7, "double"), (6, 8, "single")]
  [
    ("ethanol", Graph(:undirected, ["C", "C", "O"], [(0, 1, "single"), (1, 2, "single")])),
    ("phenol", ring_with(["O"], [(0, 6, "single")])),
    ("benzoic acid", ring_with(["C", "O", "O"], acid)),
    ("salicylic acid", ring_with(["C", "O", "O", "O"], acid + [(1, 9, "single")])),
    ("paracetamol", paracetamol()),
  ]
}

fn main() {
  // An atom costs twice as much as a bond, but oxygen is cheap to turn into nitrogen.
  atoms = Prices {
    add: 2,
    remove: 2,
    relabel: 2,
    relabel_by_labels: Map.of_pairs([(("O", "N"), 1)]),
  }

  costs = Costs { nodes: atoms }

  var comparison = compare(aspirin(), paracetamol(), costs, budget: 0)
  Console.print("Aspirin to paracetamol, by the first assignment: {comparison.bounds()}")
  _ = comparison.refine(1000)
  Console.print("After a search: {comparison.bounds()}")
  for change in comparison.alignment().edits {
    Console.print("  {change}, for {change.cost(costs)}")
  }

  molecules = shelf()
  ranking = rank(aspirin(), molecules.map(entry => entry.1), costs, count: 3, budget: 1000)
  Console.print("Nearest to aspirin, {if ranking.is_exact() { "proved" } else { "so far" }}:")
  for found in ranking.nearest() {
    Console.print("  {molecules[found.index].0}: {found.bounds}")
  }
}
