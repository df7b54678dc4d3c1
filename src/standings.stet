// What the bounds on a collection's distances say about which of its graphs are nearest.
//
// Graphs go by their index in the collection, and the lower index wins a tie. That makes an exact
// ranking the same whatever budget it was found with.

import ./bounds { Bounds }

pub type Standings {
  pub readonly bounds: List<Bounds>,
  // The graphs with the least upper bounds, in that order, and as many as were asked for.
  pub readonly leaders: List<Size>,
}

pub fn Standings.new(take all: List<Bounds>, count: Size) -> Standings {
  var leaders = List.filled_by(all.size, index => Size(index))
  leaders.sort_by(index => (all[index].upper, index))
  leaders.truncate(count)
  Standings { bounds: all, leaders }
}

pub fn Standings.tighten(edit self, index: Size, tighter: Bounds) {
  require index < @bounds.size, tighter.is_within(@bounds[index])

  @bounds[index] = tighter
  position = @leaders.find_where(leader => not leads(@bounds, leader, index)) else return

  // The graph moves up, from its place among the leaders or else in place of the last.
  _ = @leaders.remove(@leaders.find(index) else @leaders.size - 1)
  @leaders.insert(position, index)
}

// Whether the bounds prove that the leaders are the nearest graphs, and are in order.
pub fn Standings.is_exact(self) -> Bool {
  last = @leaders.last() else return true
  for at in 1..@leaders.size {
    if not is_surely_nearer(@bounds, @leaders[at - 1], @leaders[at]) { return false }
  }

  for index in 0..@bounds.size {
    if leads(@bounds, last, index) and not is_surely_nearer(@bounds, last, index) { return false }
  }

  true
}

// Whether tighter bounds on this graph could help to settle the ranking. Once that's false, it
// stays false.
pub fn Standings.is_in_doubt(self, index: Size) -> Bool {
  require index < @bounds.size

  last = @leaders.last() else return false
  if @bounds[index].is_exact() or is_surely_nearer(@bounds, last, index) { return false }
  if leads(@bounds, last, index) { return true }

  for other in 0..@bounds.size {
    is_apart = is_surely_nearer(@bounds, index, other) or is_surely_nearer(@bounds, other, index)
    if other != index and not is_apart { return true }
  }

  false
}

fn leads(all: [Bounds], a: Size, b: Size) -> Bool { (all[a].upper, a) < (all[b].upper, b) }

fn is_surely_nearer(all: [Bounds], a: Size, b: Size) -> Bool {
  (all[a].upper, a) < (all[b].lower, b)
}
