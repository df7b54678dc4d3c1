// Real molecules, without their hydrogens.

import ../graphdistance { Graph }

pub fn sildenafil() -> Graph {
  molecule(
    atoms: "C C C C N N C C C N C N C O C C C C C C O C C S O O N C C N C C C",
    single: """
      0-1 1-2 2-3 5-6 19-20 20-21 21-22 16-23 23-26 26-27 27-28 28-29 29-30 29-31 31-32 26-32
      """,
    double: "12-13 23-24 23-25",
    aromatic: """
      3-4 4-5 5-7 7-8 3-8 8-9 9-10 10-11 11-12 7-12 10-14 14-15 15-16 16-17 17-18 18-19 14-19
      """,
  )
}

pub fn imatinib() -> Graph {
  molecule(
    atoms: "C C C C C N C O C C C C C N C C N C C C C C C C N C N C C C N C C C C N C",
    single: "0-1 4-5 5-6 6-8 11-12 12-13 13-14 14-15 15-16 16-17 16-18 18-19 13-19 23-24 24-25",
    double: "6-7",
    aromatic: """
      1-2 2-3 3-4 8-9 9-10 10-11 11-20 20-21 8-21 4-22 22-23 1-23 25-26 26-27 27-28 28-29 29-30
      25-30 29-31 31-32 32-33 33-34 34-35 35-36 31-36
      """,
  )
}

pub fn ciprofloxacin() -> Graph {
  molecule(
    atoms: "O C O C C N C C C C C C N C C N C C C F C C C O",
    single: "0-1 1-3 5-6 6-7 7-8 6-8 11-12 12-13 13-14 14-15 15-16 16-17 12-17 18-19",
    double: "1-2 22-23",
    aromatic: "3-4 4-5 5-9 9-10 10-11 11-18 18-20 20-21 9-21 21-22 3-22",
  )
}

pub fn gefitinib() -> Graph {
  molecule(
    atoms: "C O C C C N C N C N C C C C F C Cl C C C C O C C C N C C O C C",
    single: """
      0-1 1-2 8-9 9-10 13-14 15-16 20-21 21-22 22-23 23-24 24-25 25-26 26-27 27-28 28-29 29-30
      25-30
      """,
    double: "",
    aromatic: """
      2-3 3-4 4-5 5-6 6-7 7-8 10-11 11-12 12-13 13-15 15-17 10-17 8-18 4-18 18-19 19-20 2-20
      """,
  )
}

pub fn ethanol() -> Graph {
  molecule(atoms: "C C O", single: "0-1 1-2", double: "", aromatic: "")
}

// These are 3, 1, 0, 2, 1 and 5 from ethanol, with every price at 1.
pub fn small_collection() -> List<Graph> {
  [
    molecule(atoms: "C N", single: "0-1", double: "", aromatic: ""),
    molecule(atoms: "C C O", single: "0-1", double: "1-2", aromatic: ""),
    ethanol(),
    molecule(atoms: "C O C", single: "0-1 1-2", double: "", aromatic: ""),
    molecule(atoms: "C C C", single: "0-1 1-2", double: "", aromatic: ""),
    Graph(:undirected),
  ]
}

fn molecule(atoms: Str, single: Str, double: Str, aromatic: Str) -> Graph {
  var made = Graph(:undirected, atoms.words().list())
  add_bonds(edit made, single, "single")
  add_bonds(edit made, double, "double")
  add_bonds(edit made, aromatic, "aromatic")
  made
}

fn add_bonds(edit graph: Graph, bonds: Str, label: Str) {
  for bond in bonds.words() {
    ends = bond.split('-').map(end => end.to_int() else panic("a bond is two numbers"))
    graph.add_edge(ends[0], ends[1], label)
  }
}
