// What the bounds on a collection's distances say about which of its graphs are nearest.
//
// Graphs go by their index in the collection, and the lower index wins a tie. That makes an exact
// ranking the same whatever budget it was found with.

import ./bounds { Bounds, Limit, Verdict }

pub type Standings {
  pub readonly bounds: List<Bounds>,
  // The graphs with the least upper bounds, in that order, and as many as were asked for.
  pub readonly leaders: List<Size>,
  pub readonly limit: Limit?,
}
  claim every leader in @leaders { leader < @bounds.size }
  claim every later in 0..@leaders.size {
    every earlier in 0..later { leads(@bounds, @leaders[earlier], @leaders[later]) }
  }
  claim every index in 0..@bounds.size {
    @leaders.has(index) or every leader in @leaders { leads(@bounds, leader, index) }
  }

pub fn Standings.new(take all: List<Bounds>, count: Size, limit: Limit? = none) -> Standings {
  claim result.bounds == old all and result.leaders.size == min(count, old all.size)
  claim result.limit == limit

  var leaders = List.filled_by(all.size, index => Size(index))
  leaders.sort_by(index => (all[index].upper, index))
  leaders.truncate(count)
  Standings { bounds: all, leaders, limit }
}

// With no limit, every graph is within.
pub fn Standings.verdict(self, index: Size) -> Verdict {
  require index < @bounds.size

  if @limit is some(limit) { @bounds[index].verdict(limit) } else { :within }
}

// The leaders that are within the limit, which all come before those that aren't.
pub fn Standings.listed(self) -> [Size] {
  @leaders[..@leaders.find_where(leader => @verdict(leader) != :within) else @leaders.size]
}

pub fn Standings.tighten(edit self, index: Size, tighter: Bounds) {
  require index < @bounds.size, tighter.is_within(@bounds[index])
  claim @bounds == (old @bounds).with_item_at(index, tighter) and @leaders.size == old @leaders.size
  claim @limit == old @limit
  claim if @leaders.last() is some(last) and (old @leaders).last() is some(was) {
    (@bounds[last].upper, last) <= ((old @bounds)[was].upper, was)
  }

  claim every other in 0..@bounds.size {
    if @doubts(other) { (old self).doubts(other) }
  } by {
    doubt_never_returns(old self, self, other)
  }

  @bounds[index] = tighter
  position = @leaders.find_where(leader => not leads(@bounds, leader, index)) else return

  // The graph moves up, from its place among the leaders or else in place of the last.
  _ = @leaders.remove(@leaders.find(index) else @leaders.size - 1)
  @leaders.insert(position, index)
}

// Whether the bounds prove that those listed are the nearest graphs within the limit, and are in
// order.
pub fn Standings.is_exact(self) -> Bool {
  claim result == (@is_surely_in_order() and @surely_misses_none())

  last = @leaders.last() else return true
  listed = @listed()
  for at in 1..listed.size {
    if not is_surely_nearer(@bounds, listed[at - 1], listed[at]) { return false }
  }

  // Neighbors that are surely in order put the whole list in order.
  prove every later in 0..listed.size {
    every earlier in 0..later { is_surely_nearer(@bounds, listed[earlier], listed[later]) }
  }

  // With a place to spare, every graph that's within is listed, and any that's open might be.
  if listed.size < @leaders.size {
    for index in 0..@bounds.size {
      if @verdict(index) == :open { return false }
    }

    return true
  }

  for index in 0..@bounds.size {
    if leads(@bounds, last, index) and not is_surely_nearer(@bounds, last, index) { return false }
  }

  true
}

// Whether tighter bounds on this graph could help to settle the ranking. Once that's false, it
// stays false.
pub fn Standings.is_in_doubt(self, index: Size) -> Bool {
  require index < @bounds.size
  claim if result { not @is_ruled_out(index) }
  claim result == @doubts(index)

  last = @leaders.last() else return false
  if @verdict(index) == :beyond { return false }
  if @bounds[index].is_exact() or is_surely_nearer(@bounds, last, index) { return false }

  // Any graph that's surely nearer than this one is a leader, and isn't the last of them.
  proof nearer_fit_in(@leaders[..@leaders.size - 1], @bounds, index, @bounds.size)
  if leads(@bounds, last, index) or @verdict(index) == :open { return true }

  for other in 0..@bounds.size {
    is_apart = is_surely_nearer(@bounds, index, other) or is_surely_nearer(@bounds, other, index)
    if other != index and not is_apart { return true }
  }

  false
}

fn leads(all: [Bounds], a: Size, b: Size) -> Bool { (all[a].upper, a) < (all[b].upper, b) }

fn is_surely_nearer(all: [Bounds], a: Size, b: Size) -> Bool {
  claim result == (all[a].upper < all[b].lower or all[a].upper == all[b].lower and a < b)

  (all[a].upper, a) < (all[b].lower, b)
}

// Each graph that's listed is surely nearer than every graph that isn't listed before it.
spec fn Standings.is_surely_in_order(self) -> Bool {
  every at, leader in @listed() {
    every other in 0..@bounds.size {
      @listed()[..=at].has(other) or is_surely_nearer(@bounds, leader, other)
    }
  }
}

// If fewer graphs are listed than were asked for, all the others are beyond the limit.
spec fn Standings.surely_misses_none(self) -> Bool {
  @listed().size == @leaders.size
    or every other in 0..@bounds.size { @listed().has(other) or @verdict(other) == :beyond }
}

// Whether the bounds prove that this graph is beyond the limit, or that as many graphs as were
// asked for are nearer.
pub spec fn Standings.is_ruled_out(self, index: Int) -> Bool {
  0 <= index < @bounds.size
    and (@verdict(index) == :beyond or count_nearer(@bounds, index, @bounds.size) >= @leaders.size)
}

// The graph isn't surely beyond the limit or behind the last leader, and its bounds aren't exact,
// and overlap the limit or another graph's.
pub spec fn Standings.doubts(self, index: Int) -> Bool {
  opaque

  last = @leaders.last() else return false
  0 <= index < @bounds.size
    and not @bounds[index].is_exact()
    and @verdict(index) != :beyond
    and not is_surely_nearer(@bounds, last, index)
    and (@verdict(index) == :open or any other in 0..@bounds.size {
      other != index
        and not is_surely_nearer(@bounds, index, other)
        and not is_surely_nearer(@bounds, other, index)
    })
}

proof fn doubt_never_returns(before: Standings, after: Standings, index: Int) {
  require after.bounds.size == before.bounds.size, after.leaders.size == before.leaders.size
  require after.limit == before.limit
  require every at, known in after.bounds { known.is_within(before.bounds[at]) }
  require if after.leaders.last() is some(last) and before.leaders.last() is some(was) {
    (after.bounds[last].upper, last) <= (before.bounds[was].upper, was)
  }

  claim if after.doubts(index) { before.doubts(index) }
}

pub proof fn exact_unless_in_doubt(table: Standings) {
  claim table.is_exact() == every index in 0..table.bounds.size { not table.doubts(index) }
}

pub proof fn ruled_out_is_not_in_doubt(table: Standings, index: Size) {
  require index < table.bounds.size
  claim not (table.is_ruled_out(index) and table.doubts(index))

  if table.doubts(index) {
    nearer_fit_in(table.leaders[..table.leaders.size - 1], table.bounds, index, table.bounds.size)
  }
}

// How many of the graphs before `end` are surely nearer than this one.
spec fn count_nearer(all: [Bounds], index: Int, end: Int) -> Int {
  require 0 <= index < all.size, end <= all.size <= 1 << 48

  if end <= 0 { return 0 }
  count_nearer(all, index, end - 1) + Int(is_surely_nearer(all, end - 1, index))
}

// A list that has every graph that's surely nearer is at least as long as their count.
proof fn nearer_fit_in(list: [Size], all: [Bounds], index: Size, end: Int) {
  require index < all.size, end <= all.size <= 1 << 48
  require every other in 0..end {
    if is_surely_nearer(all, other, index) { list.has(other) }
  }

  claim count_nearer(all, index, end) <= list.size

  if end > 0 {
    if list.find(end - 1) is some(at) {
      nearer_fit_in(list.without(at), all, index, end - 1)
    } else {
      nearer_fit_in(list, all, index, end - 1)
    }
  }
}
