// What the bounds on a collection's distances say about which of its graphs are nearest.
//
// Graphs go by their index in the collection, and the lower index wins a tie. That makes an exact
// ranking the same whatever budget it was found with.

import ./bounds { Bounds, Limit, Verdict }
import ./ropes { Item, Rope }

pub type Standings {
  pub readonly bounds: List<Bounds>,
  // Each graph's lower bound and index, in order of upper bound. It's asked about at every turn, so
  // no question may read all of it.
  order: Rope,
  pub readonly places: Size,  // So many were asked for, and the first so many are the leaders.
  pub readonly limit: Limit?,
}
  claim @places <= @order.size and is_order_of(@bounds, @order.items)

pub fn Standings.new(take all: List<Bounds>, count: Size, limit: Limit? = none) -> Standings {
  claim result.bounds == old all and result.places == min(count, old all.size)
  claim result.limit == limit

  var items = List<Item>.filled_by(all.size, index => (all[index].lower, index))
  items.sort_by(((_, index)) => (all[index].upper, index))
  Standings { places: min(count, all.size), bounds: all, order: Rope(items), limit }
}

// With no limit, every graph is within.
pub fn Standings.verdict(self, index: Size) -> Verdict {
  require index < @bounds.size

  if @limit is some(limit) { @bounds[index].verdict(limit) } else { :within }
}

// The leaders that are within the limit, which all come before those that aren't.
pub fn Standings.listed(self) -> List<Size> {
  claim result == @leaders_within() and every index in result { index < @bounds.size }

  // One more graph at the limit would come after all those that are within it.
  within = if @limit is some(limit) { @position(@bounds.size, limit) } else { @places }
  @order.first_items(min(within, @places)).map(item => item.1)
}

pub fn Standings.tighten(edit self, index: Size, tighter: Bounds) {
  require index < @bounds.size, tighter.is_within(@bounds[index])
  claim @bounds == (old @bounds).with_item_at(index, tighter) and @places == old @places
  claim @limit == old @limit
  claim if @last_leader() is some(last) and (old self).last_leader() is some(was) {
    (@bounds[last].upper, last) <= ((old @bounds)[was].upper, was)
  }

  claim every other in 0..@bounds.size {
    if @doubts(other) { (old self).doubts(other) }
  } by {
    doubt_never_returns(old self, self, other)
  }

  from = @place_of(index)
  to = @position(index, tighter.upper)
  proof moving_up_keeps_order(@bounds, @order.items, tighter, from, to)
  @bounds[index] = tighter
  @order = @order.removed(from).inserted(to, (tighter.lower, index))
}

fn Standings.place_of(self, index: Size) -> Size {
  require index < @bounds.size
  claim result < @order.size and @order.items[result].1 == index

  @position(index, @bounds[index].upper)
}

// Where a graph belongs in the order, if this is its upper bound.
fn Standings.position(self, index: Size, upper: Int) -> Size {
  claim result <= @order.size
  claim every at, item in @order.items {
    (at < result) == ((@bounds[item.1].upper, item.1) < (upper, index))
  }

  var low: Size = 0, high = @order.size
  while low < high {
    invariant high <= @order.size and every at, item in @order.items {
      low <= at < high or (at < low) == ((@bounds[item.1].upper, item.1) < (upper, index))
    }

    middle = (low + high) / 2
    other = @order.at(middle).1
    if (@bounds[other].upper, other) < (upper, index) { low = middle + 1 } else { high = middle }
  }

  low
}

fn Standings.last_leader(self) -> Size? {
  claim result == @leaders().last()
  claim if result is some(last) { last < @bounds.size }

  if @places == 0 { none } else { @order.at(@places - 1).1 }
}

// Whether tighter bounds on this graph could help to settle the ranking. Once that's false, it
// stays false.
pub fn Standings.is_in_doubt(self, index: Size) -> Bool {
  require index < @bounds.size
  claim if result { not @is_ruled_out(index) }
  claim result == @doubts(index)
  claim never panics  // A pool's claims can only go by a test that's known to return.

  last = @last_leader() else return false
  if @verdict(index) == :beyond { return false }
  if @bounds[index].is_exact() or is_surely_nearer(@bounds, last, index) { return false }

  // Any graph that's surely nearer than this one is a leader, and isn't the last of them.
  proof nearer_fit_in(@leaders()[..@places - 1], @bounds, index, @bounds.size)
  @verdict(index) == :open or @overlaps_another(index)
}

fn Standings.overlaps_another(self, index: Size) -> Bool {
  require index < @bounds.size
  claim result == any other in 0..@bounds.size { overlap(@bounds, index, other) }

  upper = @bounds[index].upper
  at = @place_of(index)
  if @order.has_under(at + 1, (upper, index)) { return true }
  if at == 0 { return false }

  // Of the graphs before it, the last has the highest upper bound.
  (_, before) = @order.at(at - 1)
  not is_surely_nearer(@bounds, before, index)
}

spec fn leads(all: [Bounds], a: Size, b: Size) -> Bool { (all[a].upper, a) < (all[b].upper, b) }

fn is_surely_nearer(all: [Bounds], a: Size, b: Size) -> Bool {
  claim result == (all[a].upper < all[b].lower or all[a].upper == all[b].lower and a < b)

  (all[a].upper, a) < (all[b].lower, b)
}

// They're two graphs, and either might be the nearer.
spec fn overlap(all: [Bounds], a: Size, b: Size) -> Bool {
  a != b and not is_surely_nearer(all, a, b) and not is_surely_nearer(all, b, a)
}

spec fn is_order_of(all: [Bounds], items: [Item]) -> Bool {
  items.size == all.size
    and (every item in items { item.1 < all.size and item.0 == all[item.1].lower })
    and (every index in 0..all.size {
      any item in items { item.1 == index }
    })
    and every later in 0..items.size {
      every earlier in 0..later { leads(all, items[earlier].1, items[later].1) }
    }
}

// The graphs with the least upper bounds, in that order, and as many as were asked for.
pub spec fn Standings.leaders(self) -> [Size] { @order.items[..@places].map(item => item.1) }

spec fn Standings.leaders_within(self) -> [Size] {
  @leaders()[..@leaders().find_where(leader => @verdict(leader) != :within) else @places]
}

// Whether the bounds prove that those listed are the nearest graphs within the limit, and are in
// order.
pub spec fn Standings.is_exact(self) -> Bool { @is_surely_in_order() and @surely_misses_none() }

// Each graph that's listed is surely nearer than every graph that isn't listed before it.
spec fn Standings.is_surely_in_order(self) -> Bool {
  every at, leader in @leaders_within() {
    every other in 0..@bounds.size {
      @leaders_within()[..=at].has(other) or is_surely_nearer(@bounds, leader, other)
    }
  }
}

// If fewer graphs are listed than were asked for, all the others are beyond the limit.
spec fn Standings.surely_misses_none(self) -> Bool {
  @leaders_within().size == @places
    or every other in 0..@bounds.size { @leaders_within().has(other) or @verdict(other) == :beyond }
}

// Whether the bounds prove that this graph is beyond the limit, or that as many graphs as were
// asked for are nearer.
pub spec fn Standings.is_ruled_out(self, index: Int) -> Bool {
  0 <= index < @bounds.size
    and (@verdict(index) == :beyond or count_nearer(@bounds, index, @bounds.size) >= @places)
}

// The graph isn't surely beyond the limit or behind the last leader, and its bounds aren't exact,
// and overlap the limit or another graph's.
pub spec fn Standings.doubts(self, index: Int) -> Bool {
  opaque

  last = @leaders().last() else return false
  0 <= index < @bounds.size
    and not @bounds[index].is_exact()
    and @verdict(index) != :beyond
    and not is_surely_nearer(@bounds, last, index)
    and (@verdict(index) == :open
      or any other in 0..@bounds.size { overlap(@bounds, index, other) })
}

proof fn moving_up_keeps_order(
  all: [Bounds],
  items: [Item],
  tighter: Bounds,
  from: Size,
  to: Size,
) {
  require is_order_of(all, items), from < items.size, to <= items.size

  spec index = items[from].1

  require tighter.upper <= all[index].upper
  require every at, item in items {
    (at < to) == ((all[item.1].upper, item.1) < (tighter.upper, index))
  }

  spec rest = items.without(from)
  spec moved = rest[..to] + [(tighter.lower, index)] + rest[to..]
  claim to <= from and is_order_of(all.with_item_at(index, tighter), moved)

  prove every at, item in items {
    moved[if at == from { to } else if to <= at < from { at + 1 } else { at }].1 == item.1
  }
}

proof fn doubt_never_returns(before: Standings, after: Standings, index: Int) {
  require after.bounds.size == before.bounds.size, after.places == before.places
  require after.limit == before.limit
  require every at, known in after.bounds { known.is_within(before.bounds[at]) }
  require if after.leaders().last() is some(last) and before.leaders().last() is some(was) {
    (after.bounds[last].upper, last) <= (before.bounds[was].upper, was)
  }

  claim if after.doubts(index) { before.doubts(index) }
}

pub proof fn exact_unless_in_doubt(table: Standings) {
  claim table.is_exact() == every index in 0..table.bounds.size { not table.doubts(index) }

  prove every index in 0..table.bounds.size { not (table.is_exact() and table.doubts(index)) } by {
    if table.is_exact() { exact_leaves_no_doubt(table, index) }
  }
}

proof fn exact_leaves_no_doubt(table: Standings, index: Size) {
  require table.is_exact(), index < table.bounds.size
  claim not table.doubts(index)

  listed = table.leaders_within()
  if listed.find(index) is some(at) {
    prove table.verdict(index) == :within
    prove every earlier in 0..at { is_surely_nearer(table.bounds, listed[earlier], index) }
    prove every other in 0..table.bounds.size { not overlap(table.bounds, index, other) }
  } else if listed.size == table.places and listed.last() is some(last) {
    prove table.leaders().last() == last and is_surely_nearer(table.bounds, last, index)
  }
}

pub proof fn ruled_out_is_not_in_doubt(table: Standings, index: Size) {
  require index < table.bounds.size
  claim not (table.is_ruled_out(index) and table.doubts(index))

  if table.doubts(index) {
    nearer_fit_in(table.leaders()[..table.places - 1], table.bounds, index, table.bounds.size)
  }
}

// How many of the graphs before `end` are surely nearer than this one.
spec fn count_nearer(all: [Bounds], index: Int, end: Int) -> Int {
  require 0 <= index < all.size, end <= all.size <= 1 << 48

  if end <= 0 { return 0 }
  count_nearer(all, index, end - 1) + Int(is_surely_nearer(all, end - 1, index))
}

// A list that has every graph that's surely nearer is at least as long as their count.
proof fn nearer_fit_in(list: [Size], all: [Bounds], index: Size, end: Int) {
  require index < all.size, end <= all.size <= 1 << 48
  require every other in 0..end {
    if is_surely_nearer(all, other, index) { list.has(other) }
  }

  claim count_nearer(all, index, end) <= list.size

  if end > 0 {
    if list.find(end - 1) is some(at) {
      nearer_fit_in(list.without(at), all, index, end - 1)
    } else {
      nearer_fit_in(list, all, index, end - 1)
    }
  }
}
