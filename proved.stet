// Laws that are stated through the package's public calls. Users can't import this file.

import ./graphdistance { Ranking }

// An exact ranking can't mislead. Whatever the distances really are within their bounds, each graph
// that's listed is nearer than every graph that isn't listed before it, or ties and has a lower
// index.
pub proof fn an_exact_ranking_is_right(
  ranking: Ranking,
  distances: [Int],
  place: Size,
  other: Size,
) {
  require ranking.is_exact(), distances.size == ranking.collection.size
  require every index, distance in distances {
    ranking.bounds(index).lower <= distance <= ranking.bounds(index).upper
  }

  require place < ranking.nearest().size, other < distances.size
  require every found in ranking.nearest()[..=place] { found.index != other }

  spec listed = ranking.nearest()[place].index
  claim distances[listed] < distances[other]
    or distances[listed] == distances[other] and listed < other
}
