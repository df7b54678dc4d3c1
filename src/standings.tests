import random
import ../graphdistance { Costs, Graph }

fn every_small_bounds() -> List<Bounds> {
  var all = List<Bounds>()
  for upper in 0..3 {
    for lower in 0..=upper { all.push(Bounds { lower, upper }) }
  }

  all
}

// The ranking for each choice of distances that the bounds allow.
fn possible_rankings(all: [Bounds], count: Size, limit: Limit?) -> List<List<Size>> {
  var worlds: List<List<Int>> = [[]]
  for each_bounds in all {
    worlds = worlds.flat_map(
      world => List.filled_by(
        each_bounds.upper - each_bounds.lower + 1,
        step => world + [each_bounds.lower + step],
      )
    )
  }

  indexes = List.filled_by(all.size, index => Size(index))
  worlds.map(world => {
    close_enough = indexes.filter(index => world[index] <= (limit else Int.max_value()))
    copy close_enough.sorted_by(index => world[index]).first_items(count)
  })
}

test "a ranking is exact just when no other is possible, and only possible members are in doubt" {
  limit: Limit? = each(none, 0, 1, 2)
  choices = every_small_bounds()
  for code in 0..choices.size.pow(4) {
    all = List.filled_by(4, place => choices[code / choices.size.pow(place) % choices.size])
    for count in 0..=5 {
      standings = Standings(all, count, limit)
      rankings = possible_rankings(all, count, limit)
      in_doubt =
        List.filled_by(4, index => Size(index)).filter(index => standings.is_in_doubt(index))
      expect in_doubt.is_empty() == rankings.all(ranking => ranking == standings.listed())
      expect in_doubt.all(index => rankings.any(ranking => ranking.has(index)))
    }
  }
}

test "tightening keeps the leaders as a fresh sort would have them" (seed: u32) {
  var rng = random.new(seed)
  count = rng.below(8)
  var standings = Standings(List.filled(6, Bounds { lower: 0, upper: 9 }), count)
  for _ in 0..20 {
    index = rng.below(6)
    before = standings.bounds[index]
    upper = max(before.upper - rng.below(3), before.lower)
    standings.tighten(index, Bounds { lower: min(before.lower + rng.below(2), upper), upper })
    expect standings.listed() == Standings(standings.bounds, count).listed()
  }
}

test "an empty collection's ranking is empty and exact" {
  ranking = graphdistance.rank(Graph(:directed), [], Costs {}, 3, 0)
  expect ranking.nearest().is_empty() and ranking.is_exact()
}
