// All that a search reads about one pair. It's large, but can be built anew from the graphs, so a
// search may outlive it.

import ./costs { Costs }
import ./graphs { Graph }
import ./problems { Problem }
import ./tiers { Tier, tiers_of }

pub data PairTables { problem: Problem, tiers: List<Tier> }

pub fn PairTables.new(first: Graph, second: Graph, costs: Costs) -> PairTables {
  require first.direction == second.direction

  PairTables { problem: Problem(first, second, costs), tiers: tiers_of(first, second, costs) }
}
