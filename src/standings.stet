// What the bounds on a collection's distances say about which of its graphs are nearest.
//
// Graphs go by their index in the collection, and the lower index wins a tie. That makes an exact
// ranking the same whatever budget it was found with.

import ./bounds { Bounds }

pub type Standings {
  pub readonly bounds: List<Bounds>,
  // The graphs with the least upper bounds, in that order, and as many as were asked for.
  pub readonly leaders: List<Size>,
}
  claim every leader in @leaders { leader < @bounds.size }
  claim every later in 0..@leaders.size {
    every earlier in 0..later { leads(@bounds, @leaders[earlier], @leaders[later]) }
  }
  claim every index in 0..@bounds.size {
    @leaders.has(index) or every leader in @leaders { leads(@bounds, leader, index) }
  }

pub fn Standings.new(take all: List<Bounds>, count: Size) -> Standings {
  claim result.bounds == old all and result.leaders.size == min(count, old all.size)

  var leaders = List.filled_by(all.size, index => Size(index))
  leaders.sort_by(index => (all[index].upper, index))
  leaders.truncate(count)
  Standings { bounds: all, leaders }
}

pub fn Standings.tighten(edit self, index: Size, tighter: Bounds) {
  require index < @bounds.size, tighter.is_within(@bounds[index])
  claim @bounds == (old @bounds).with_item_at(index, tighter) and @leaders.size == old @leaders.size
  claim if @leaders.last() is some(last) and (old @leaders).last() is some(was) {
    (@bounds[last].upper, last) <= ((old @bounds)[was].upper, was)
  }

  claim every other in 0..@bounds.size {
    if @doubts(other) { (old self).doubts(other) }
  } by {
    doubt_never_returns(old self, self, other)
  }

  @bounds[index] = tighter
  position = @leaders.find_where(leader => not leads(@bounds, leader, index)) else return

  // The graph moves up, from its place among the leaders or else in place of the last.
  _ = @leaders.remove(@leaders.find(index) else @leaders.size - 1)
  @leaders.insert(position, index)
}

// Whether the bounds prove that the leaders are the nearest graphs, and are in order.
pub fn Standings.is_exact(self) -> Bool {
  claim result == every at, leader in @leaders {
    every other in 0..@bounds.size {
      @leaders[..=at].has(other) or is_surely_nearer(@bounds, leader, other)
    }
  }

  last = @leaders.last() else return true
  for at in 1..@leaders.size {
    if not is_surely_nearer(@bounds, @leaders[at - 1], @leaders[at]) { return false }
  }

  for index in 0..@bounds.size {
    if leads(@bounds, last, index) and not is_surely_nearer(@bounds, last, index) { return false }
  }

  true
}

// Whether tighter bounds on this graph could help to settle the ranking. Once that's false, it
// stays false.
pub fn Standings.is_in_doubt(self, index: Size) -> Bool {
  require index < @bounds.size
  claim if result { not @is_ruled_out(index) }
  claim result == @doubts(index)

  last = @leaders.last() else return false
  if @bounds[index].is_exact() or is_surely_nearer(@bounds, last, index) { return false }

  // Any graph that's surely nearer than this one is a leader, and isn't the last of them.
  proof nearer_fit_in(@leaders[..@leaders.size - 1], @bounds, index, @bounds.size)
  if leads(@bounds, last, index) { return true }

  for other in 0..@bounds.size {
    is_apart = is_surely_nearer(@bounds, index, other) or is_surely_nearer(@bounds, other, index)
    if other != index and not is_apart { return true }
  }

  false
}

fn leads(all: [Bounds], a: Size, b: Size) -> Bool { (all[a].upper, a) < (all[b].upper, b) }

fn is_surely_nearer(all: [Bounds], a: Size, b: Size) -> Bool {
  claim result == (all[a].upper < all[b].lower or all[a].upper == all[b].lower and a < b)

  (all[a].upper, a) < (all[b].lower, b)
}

// Whether the bounds prove that as many graphs as were asked for are nearer than this one.
pub spec fn Standings.is_ruled_out(self, index: Int) -> Bool {
  0 <= index < @bounds.size and count_nearer(@bounds, index, @bounds.size) >= @leaders.size
}

// The graph isn't surely behind the last leader, and its bounds are open and overlap another's.
pub spec fn Standings.doubts(self, index: Int) -> Bool {
  opaque

  last = @leaders.last() else return false
  0 <= index < @bounds.size
    and not @bounds[index].is_exact()
    and not is_surely_nearer(@bounds, last, index)
    and any other in 0..@bounds.size {
      other != index
        and not is_surely_nearer(@bounds, index, other)
        and not is_surely_nearer(@bounds, other, index)
    }
}

proof fn doubt_never_returns(before: Standings, after: Standings, index: Int) {
  require after.bounds.size == before.bounds.size, after.leaders.size == before.leaders.size
  require every at, known in after.bounds { known.is_within(before.bounds[at]) }
  require if after.leaders.last() is some(last) and before.leaders.last() is some(was) {
    (after.bounds[last].upper, last) <= (before.bounds[was].upper, was)
  }

  claim if after.doubts(index) { before.doubts(index) }
}

pub proof fn exact_unless_in_doubt(table: Standings) {
  claim table.is_exact() == every index in 0..table.bounds.size { not table.doubts(index) }
}

pub proof fn ruled_out_is_not_in_doubt(table: Standings, index: Size) {
  require index < table.bounds.size
  claim not (table.is_ruled_out(index) and table.doubts(index))

  if table.doubts(index) {
    nearer_fit_in(table.leaders[..table.leaders.size - 1], table.bounds, index, table.bounds.size)
  }
}

// How many of the graphs before `end` are surely nearer than this one.
spec fn count_nearer(all: [Bounds], index: Int, end: Int) -> Int {
  require 0 <= index < all.size, end <= all.size <= 1 << 48

  if end <= 0 { return 0 }
  count_nearer(all, index, end - 1) + Int(is_surely_nearer(all, end - 1, index))
}

// A list that has every graph that's surely nearer is at least as long as their count.
proof fn nearer_fit_in(list: [Size], all: [Bounds], index: Size, end: Int) {
  require index < all.size, end <= all.size <= 1 << 48
  require every other in 0..end {
    if is_surely_nearer(all, other, index) { list.has(other) }
  }

  claim count_nearer(all, index, end) <= list.size

  if end > 0 {
    if list.find(end - 1) is some(at) {
      nearer_fit_in(list.without(at), all, index, end - 1)
    } else {
      nearer_fit_in(list, all, index, end - 1)
    }
  }
}
