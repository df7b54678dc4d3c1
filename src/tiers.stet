// Gentler versions of a problem for the walk, when some prices are far above others.
//
// No one temperature suits such prices. A walk that's hot enough to trade one dear edit for another
// is blind to the cheap ones, and a cooler one can't move a part that's dear to lose. So each wide
// gap in the prices gets a tier, in which those above the gap are cut down to a modest one.
//
// Tiers only steer the walk. The bounds always come from the real prices.

import ./costs { Cost, Costs, Prices }
import ./graphs { Graph }
import ./problems { Problem }

// A price is modest if it's at most this many times the next lower one. This was tuned on drugs,
// random molecules and dense graphs.
const modest_ratio = 3

// The problem has the same rows and columns as the real one.
pub data Tier { problem: Problem, least_cut_price: Cost }

// The different labels that one kind of part has in each graph.
type Labels { first: List<Str>, second: List<Str> }

// The tier with the lowest prices is first. If the prices are all alike, there are none.
pub fn tiers_of(first: Graph, second: Graph, costs: Costs) -> List<Tier> {
  nodes = Labels { first: first.node_labels(), second: second.node_labels() }
  edges = Labels { first: first.edge_labels(), second: second.edge_labels() }
  prices = (nodes.all_prices(costs.nodes) + edges.all_prices(costs.edges)).sorted()

  // Only these heat the walk, so a gap above them all does no harm.
  heating = edges.rebuild_prices(costs.edges)

  var found = List<Tier>()
  for at in 1..prices.size {
    ceiling = modest_ratio * Int(prices[at - 1])
    if 0 < ceiling < prices[at] and heating.any(price => price > ceiling) {
      modest = Costs {
        nodes: nodes.cut_down(costs.nodes, u32(ceiling)),
        edges: edges.cut_down(costs.edges, u32(ceiling)),
      }

      found.push(Tier { problem: Problem(first, second, modest), least_cut_price: prices[at] })
    }
  }

  found
}

// The prices of removing the first graph's parts and adding the second's.
fn Labels.rebuild_prices(self, prices: Prices) -> List<Cost> {
  @first.map(label => prices.to_remove(label)) + @second.map(label => prices.to_add(label))
}

fn Labels.all_prices(self, prices: Prices) -> List<Cost> {
  var found = Set.of(@rebuild_prices(prices))
  for from in @first {
    for to in @second { found.add(prices.to_relabel(from, to)) }
  }

  found.keys()
}

// Other labels are left out, since a caller's tables may be far larger than these graphs need.
fn Labels.cut_down(self, prices: Prices, ceiling: Cost) -> Prices {
  var modest = Prices { relabel: min(prices.relabel, ceiling) }
  for label in @first {
    modest.remove_by_label[label] = min(prices.to_remove(label), ceiling)
  }

  for label in @second {
    modest.add_by_label[label] = min(prices.to_add(label), ceiling)
  }

  for from in @first {
    for to in @second {
      price = min(prices.to_relabel(from, to), ceiling)
      if from != to and price != modest.relabel { modest.relabel_by_labels[(from, to)] = price }
    }
  }

  modest
}
