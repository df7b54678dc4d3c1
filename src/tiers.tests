import random
import /tests/model
import /tests/samples

fn least_cut_prices(costs: Costs) -> List<Cost> {
  ethanal = Graph(:undirected, ["C", "C", "O"], [(0, 1, "-"), (1, 2, "=")])
  methylamine = Graph(:undirected, ["C", "N"], [(0, 1, "-")])
  tiers_of(ethanal, methylamine, costs).map(tier => tier.least_cut_price)
}

test "each wide gap below the price of adding or removing an edge has a tier" {
  expect least_cut_prices(Costs { edges: Prices { remove: 4 } }) == [4]
  expect least_cut_prices(Costs { edges: Prices { add: 1000, remove: 2000 } }) == [1000]
  expect least_cut_prices(Costs { edges: Prices { add: u32.max_value(), remove: 1000 } })
    == [1000, u32.max_value()]
}

test "a price that's modest, free, a node's or unused makes no tier" {
  expect least_cut_prices(Costs { edges: Prices { remove: 3 } }).is_empty()
  expect least_cut_prices(Costs { nodes: Prices { relabel: 0 } }).is_empty()
  expect least_cut_prices(Costs { nodes: Prices { remove: 1000 } }).is_empty()
  unused = Prices { add_by_label: Map.of_pairs([("=", 1000)]) }
  expect least_cut_prices(Costs { edges: unused }).is_empty()
}

test "cutting down lowers just the prices that are above the ceiling" (seed: u32, ceiling: u8) {
  var rng = random.new(seed)
  real = samples.costs(edit rng).edges
  labels = Labels { first: ["a", "b"], second: ["b", "c"] }
  modest = labels.cut_down(real, ceiling)
  for from in labels.first {
    for to in labels.second {
      expect modest.to_remove(from) == min(real.to_remove(from), ceiling)
      expect modest.to_add(to) == min(real.to_add(to), ceiling)
      expect modest.to_relabel(from, to) == min(real.to_relabel(from, to), ceiling)
    }
  }
}

test "a tier agrees with the real prices on edits that are too cheap to pay a cut one" (seed: u32) {
  var rng = random.new(seed)
  first = samples.molecule(edit rng, rng.between(2, 4))
  second = samples.molecule(edit rng, rng.between(2, 4))
  real = samples.molecule_costs(edit rng, 1, 0.3)
  problem = Problem(first, second, real)
  for tier in tiers_of(first, second, real) {
    for partners in model.correspondences(problem.rows.size, problem.columns.size) {
      cost = problem.cost(partners)
      expect tier.problem.cost(partners) <= cost
      if cost < tier.least_cut_price { expect tier.problem.cost(partners) == cost }
    }
  }
}
