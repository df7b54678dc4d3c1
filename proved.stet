// Laws that are stated through the package's public calls. Users can't import this file.

import ./graphdistance { Comparison, Limit, Prices, Ranking, Selection, compare }
import ./src/savings

// A distance that's called exact is the least that any correspondence costs.
pub proof fn an_exact_distance_is_right(comparison: Comparison) {
  require comparison.bounds().is_exact()
  claim comparison.pair().has_distance(comparison.bounds().upper)
}

// A pair is called within a limit or beyond it only when that's true of its distance.
pub proof fn a_verdict_is_right(comparison: Comparison, limit: Limit, distance: Int) {
  require comparison.pair().has_distance(distance)
  claim if comparison.verdict(limit) == :within { distance <= limit }
  claim if comparison.verdict(limit) == :beyond { distance > limit }
}

// Turning a comparison around is never worse than comparing the swapped graphs with no budget.
pub proof fn turning_around_is_no_worse_than_starting_anew(there: Comparison) {
  claim if compare(there.second, there.first, there.costs, 0) returns anew
      and there.turned_around() returns back {
    back.bounds().is_within(anew.bounds())
  }
}

// At prices that are the same both ways, turning around loosens neither bound.
pub proof fn turning_around_at_even_prices_loses_nothing(there: Comparison) {
  require are_even(there.costs.nodes), are_even(there.costs.edges)
  claim if there.turned_around() returns back { back.bounds().is_within(there.bounds()) }

  prove savings.never_gains_by_turning(there.pair())
  prove savings.never_gains_by_turning(there.pair().turned_around())
  prove savings.shift(there.pair()) == 0
}

// Without prices by label, the bounds get no further apart, whatever adding and removing cost. So
// an exact distance stays exact.
pub proof fn turning_around_at_plain_prices_widens_nothing(there: Comparison) {
  require are_plain(there.costs.nodes), are_plain(there.costs.edges)
  claim if there.turned_around() returns back {
    back.bounds().upper - back.bounds().lower <= there.bounds().upper - there.bounds().lower
  }

  prove savings.never_gains_by_turning(there.pair())
  prove savings.never_gains_by_turning(there.pair().turned_around())
}

// At any prices, turning around twice loosens neither bound.
pub proof fn turning_around_twice_loses_nothing(there: Comparison) {
  claim if there.turned_around() returns back and back.turned_around() returns again {
    again.bounds().is_within(there.bounds())
  }
}

spec fn are_even(prices: Prices) -> Bool {
  every a: Text {
    prices.to_add(a) == prices.to_remove(a)
      and every b: Text { prices.to_relabel(a, b) == prices.to_relabel(b, a) }
  }
}

spec fn are_plain(prices: Prices) -> Bool {
  prices.add_by_label.is_empty()
    and prices.remove_by_label.is_empty()
    and prices.relabel_by_labels.is_empty()
}

// In an exact ranking, each graph that's listed is nearer than every graph that isn't listed before
// it, or ties and has a lower index.
pub proof fn an_exact_ranking_is_right(
  ranking: Ranking,
  place: Size,
  other: Size,
  near: Int,
  far: Int,
) {
  require ranking.is_exact(), place < ranking.nearest().size, other < ranking.collection.size
  require every found in ranking.nearest()[..=place] { found.index != other }

  spec listed = ranking.nearest()[place].index
  spec is_ahead = near < far or near == far and listed < other

  // The bounds alone show it, whatever the two distances are within them.
  claim if near <= ranking.bounds(listed).upper and ranking.bounds(other).lower <= far { is_ahead }

  // So it's true of the real distances.
  claim if ranking.pair(listed).has_distance(near) and ranking.pair(other).has_distance(far) {
    is_ahead
  }

  prove (ranking.bounds(listed).upper, listed) < (ranking.bounds(other).lower, other)
}

// A ranking lists no graph that's truly beyond its limit. If it's exact and has room, it lists
// every graph that's truly within.
pub proof fn a_ranking_keeps_to_its_limit(ranking: Ranking, index: Size, distance: Int) {
  require index < ranking.collection.size, ranking.pair(index).has_distance(distance)

  spec is_listed = any found in ranking.nearest() { found.index == index }
  spec has_room = ranking.nearest().size < ranking.places()

  claim if is_listed { ranking.allows(distance) }
  claim if ranking.is_exact() and has_room and ranking.allows(distance) { is_listed }
}

// A selection calls no graph within that's too far, and a graph that's close enough is either
// listed as within or still open. So an exact selection leaves none out.
pub proof fn a_selection_goes_by_true_distances(selection: Selection, index: Size, distance: Int) {
  require index < selection.collection.size, selection.pair(index).has_distance(distance)

  spec is_listed = any found in selection.within() { found.index == index }
  spec is_open = any found in selection.open() { found.index == index }

  claim if is_listed { distance <= selection.limit }
  claim if distance <= selection.limit { is_listed or is_open }
  claim if selection.is_exact() { is_listed == (distance <= selection.limit) }
}
