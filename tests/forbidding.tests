// A very high price is how a caller forbids a change.

import random
import ../graphdistance { Cost, Costs, Graph, Prices, compare, rank }
import ./checks { exactly, expect_sound_edits, indexes }
import ./drugs
import ./model
import ./samples

fn keeping_double_bonds(price: Cost) -> Costs {
  Costs { edges: Prices { remove_by_label: Map.of_pairs([("double", price)]) } }
}

test "however much it costs to remove a double bond, a small budget finds good edits" {
  costs = keeping_double_bonds(each(1000, 1_000_000, 4_294_967_295))
  comparison = compare(drugs.sildenafil(), drugs.imatinib(), costs, 2000)
  expect comparison.bounds().upper <= 38
  expect_sound_edits(comparison)
}

test "the lower bound goes on rising while double bonds are kept" {
  set_time_limit(120s)
  costs = keeping_double_bonds(1_000_000)
  var comparison = compare(drugs.sildenafil(), drugs.imatinib(), costs, 2000)
  _ = comparison.refine(18_000)

  known: List<Size?> = [
    6, 5, 4, 3, 2, 1, 0, 28, 27, 26, 25, 30, 29, 31, 8, 9, 10, 11, 20, 21, 24, 23, 22, 35, 36, 34,
    16, 15, 14, 13, 12, 19, 18,
  ]
  expect model.cost_of(comparison.first, comparison.second, costs, known) == 34
  expect 26 <= comparison.bounds().lower <= 34
}

test "a small budget finds good edits when double bonds may be neither added nor removed" {
  var costs = keeping_double_bonds(1_000_000)
  costs.edges.add_by_label["double"] = 1_000_000
  comparison = compare(drugs.ciprofloxacin(), drugs.gefitinib(), costs, 2000)
  expect comparison.bounds().upper <= 33
  expect_sound_edits(comparison)
}

test "a high price doesn't mislead a ranking" {
  collection: List<Graph> = [drugs.imatinib(), drugs.gefitinib()]
  ranking = rank(drugs.ciprofloxacin(), collection, keeping_double_bonds(1_000_000), 1, 4000)
  expect indexes(ranking.nearest()) == [1]
  expect ranking.is_exact()
}

test "a high price that can't be avoided is paid in full" {
  carbonyl = Graph(:undirected, ["C", "O"], [(0, 1, "double")])
  comparison = compare(carbonyl, Graph(:undirected, ["C"]), keeping_double_bonds(1_000_000), 100)
  expect comparison.bounds() == exactly(1_000_001)
}

test "with high prices, steps give the same answer in one call, in several or in a ranking" {
  var costs = keeping_double_bonds(1_000_000)
  costs.edges.add_by_label["single"] = 1000
  at_once = compare(drugs.sildenafil(), drugs.imatinib(), costs, 300)

  // The two copies stay in doubt, so the first gets two turns of 64 steps and half of a third.
  var ranking = rank(at_once.first, [at_once.second, at_once.second], costs, 1, 0)
  for _ in 0..32 { expect ranking.refine(9) == 9 }
  var resumed = ranking.comparison(0)
  for _ in 160..300 { expect resumed.refine(1) == 1 }
  expect resumed.bounds() == at_once.bounds() and resumed.alignment() == at_once.alignment()
}

type Change =
  | add_oxygen
  | remove_oxygen
  | relabel_oxygen
  | add_double
  | remove_double
  | relabel_double
  | add_single
  | remove_single

fn with_price(take costs: Costs, change: Change, price: Int) -> Costs {
  match change {
    :add_oxygen => costs.nodes.add_by_label["O"] = u32(price)
    :remove_oxygen => costs.nodes.remove_by_label["O"] = u32(price)
    :relabel_oxygen => costs.nodes.relabel_by_labels[("O", "C")] = u32(price)
    :add_double => costs.edges.add_by_label["="] = u32(price)
    :remove_double => costs.edges.remove_by_label["="] = u32(price)
    :relabel_double => costs.edges.relabel_by_labels[("=", "-")] = u32(price)
    :add_single => costs.edges.add_by_label["-"] = u32(price)
    :remove_single => costs.edges.remove_by_label["-"] = u32(price)
  }

  costs
}

// Draws pairs of molecules for which a modest price avoids this change, and maybe one more. Returns
// how many get clearly worse edits from a high price.
fn count_worse(change: Change, pairs: Size) -> Int {
  var rng = random.new(Int(change)), judged = 0, worse = 0
  while judged < pairs {
    usual = 10.pow(rng.below(3))
    var modest = samples.molecule_costs(edit rng, usual, 0.0)

    // One price far below the rest mustn't pass for the usual one.
    if rng.chance(0.3) { modest.nodes.relabel_by_labels[("C", "O")] = 1 }
    var high = copy modest
    for forbidden in [change, Change.all[rng.below(Change.all.size)]] {
      modest = with_price(modest, forbidden, 10 * usual)
      high = with_price(high, forbidden, 10.pow(rng.between(2, 7)) * usual)
    }

    first = samples.molecule(edit rng, rng.between(20, 35))
    second = samples.molecule(edit rng, rng.between(20, 35))
    standard = compare(first, second, modest, 500)
    avoids_forbidden =
      model.replay(first, second, high, standard.alignment()) == standard.bounds().upper
    if not avoids_forbidden { continue }

    comparison = compare(first, second, high, 500)
    expect_sound_edits(comparison)
    expect comparison.bounds().lower <= standard.bounds().upper
    judged += 1
    worse += Int(comparison.bounds().upper > standard.bounds().upper + 4 * usual)
  }

  worse
}

// This is a search, so it's a standard for most pairs and not a law for each.
test "whichever changes are forbidden, 7 pairs in 8 do about as well as with a modest price" {
  set_time_limit(300s)
  expect Change.all.sum(change => count_worse(change, 8)) <= Change.all.size
}
