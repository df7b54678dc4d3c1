// What the bounds on a collection's distances say about which of its graphs are nearest.

part proofs/standings

import ./bounds { Bounds, Limit, Verdict }
import ./goals { Goal }
import ./ropes { Rope }
import ./scores { Score, at_best, at_worst }

pub type Standings {
  pub readonly bounds: List<Bounds>,
  // The graphs are sorted by their scores at worst, but each is held as its score at best. So one
  // search of the rope tells whether any graph that's further back could still overtake another.
  // It's asked about at every turn, so no question may read all of it.
  order: Rope,
  pub readonly places: Size,  // So many were asked for, and the first so many are the leaders.
  pub readonly limit: Limit?,
}
  claim @places <= @order.size and is_order_of(@bounds, @order.items)

pub fn Standings.new(take all: List<Bounds>, count: Size, limit: Limit? = none) -> Standings {
  claim result.bounds == old all and result.places == min(count, old all.size)
  claim result.limit == limit

  var items = List.filled_by(all.size, index => at_best(all, index))
  items.sort_by(best => at_worst(all, best.index))
  Standings { places: min(count, all.size), bounds: all, order: Rope(items), limit }
}

pub Standings is Goal {
  fn wants_budget(self, index: Size) -> Bool { @is_in_doubt(index) }
  fn learn(edit self, index: Size, tighter: Bounds) { @tighten(index, tighter) }
  fn known(self) -> [Bounds] { @bounds }

  spec fn asks_the_same_as(self, other: Standings) -> Bool {
    @places == other.places and @limit == other.limit
  }
}

// With no limit, every graph is within.
pub fn Standings.verdict(self, index: Size) -> Verdict {
  require index < @bounds.size

  if @limit is some(limit) { @bounds[index].verdict(limit) } else { :within }
}

// The leaders that are within the limit, which all come before those that aren't.
pub fn Standings.listed(self) -> List<Size> {
  claim result == @leaders_within() and every index in result { index < @bounds.size }

  // One more graph at the limit would come after all those that are within it.
  within = if @limit is some(limit) {
    @position(Score { distance: limit, index: @bounds.size })
  } else {
    @places
  }

  @order.first_items(min(within, @places)).map(item => item.index)
}

pub fn Standings.tighten(edit self, index: Size, tighter: Bounds) {
  require index < @bounds.size, tighter.is_within(@bounds[index])
  claim @bounds == (old @bounds).with_item_at(index, tighter) and @places == old @places
  claim @limit == old @limit
  claim if @last_leader() is some(last) and (old self).last_leader() is some(was) {
    at_worst(@bounds, last) <= at_worst(old @bounds, was)
  }

  claim every other in 0..@bounds.size {
    if @doubts(other) { (old self).doubts(other) }
  } by {
    doubt_never_returns(old self, self, other)
  }

  from = @place_of(index)
  to = @position(Score { distance: tighter.upper, index })
  proof moving_up_keeps_order(@bounds, @order.items, tighter, from, to)
  @bounds[index] = tighter
  @order = @order.removed(from).inserted(to, at_best(@bounds, index))
}

fn Standings.place_of(self, index: Size) -> Size {
  require index < @bounds.size
  claim result < @order.size and @order.items[result].index == index

  @position(at_worst(@bounds, index))
}

// Where a graph belongs in the order, if this is its score at worst.
fn Standings.position(self, worst: Score) -> Size {
  claim result <= @order.size
  claim every at, item in @order.items { (at < result) == (at_worst(@bounds, item.index) < worst) }

  var low: Size = 0, high = @order.size
  while low < high {
    invariant high <= @order.size and every at, item in @order.items {
      low <= at < high or (at < low) == (at_worst(@bounds, item.index) < worst)
    }

    middle = (low + high) / 2
    other = @order.at(middle).index
    if at_worst(@bounds, other) < worst { low = middle + 1 } else { high = middle }
  }

  low
}

fn Standings.last_leader(self) -> Size? {
  claim result == @leaders().last()
  claim if result is some(last) { last < @bounds.size }

  if @places == 0 { none } else { @order.at(@places - 1).index }
}

// Whether tighter bounds on this graph could help to settle the ranking. Once that's false, it
// stays false.
pub fn Standings.is_in_doubt(self, index: Size) -> Bool {
  require index < @bounds.size
  claim if result { not @is_ruled_out(index) }
  claim result == @doubts(index)
  claim never panics  // A pool's claims can only go by a test that's known to return.

  last = @last_leader() else return false
  if @verdict(index) == :beyond { return false }
  if @bounds[index].is_exact() or is_surely_nearer(@bounds, last, index) { return false }

  // Any graph that's surely nearer than this one is a leader, and isn't the last of them.
  proof nearer_fit_in(@leaders()[..@places - 1], @bounds, index, @bounds.size)
  @verdict(index) == :open or @overlaps_another(index)
}

fn Standings.overlaps_another(self, index: Size) -> Bool {
  require index < @bounds.size
  claim result == any other in 0..@bounds.size { overlap(@bounds, index, other) }

  at = @place_of(index)

  // A later graph overlaps this one just if it could overtake it. An importer's proofs need this.
  prove every later in at + 1..@order.size {
    best = @order.items[later]
    overlap(@bounds, index, best.index) == (best < at_worst(@bounds, index))
  }

  if @order.has_less_than(at + 1, at_worst(@bounds, index)) { return true }
  if at == 0 { return false }

  // Of the graphs before it, the last has the highest upper bound.
  not is_surely_nearer(@bounds, @order.at(at - 1).index, index)
}

fn is_surely_nearer(all: [Bounds], a: Size, b: Size) -> Bool {
  claim result == (all[a].upper < all[b].lower or all[a].upper == all[b].lower and a < b)

  at_worst(all, a) < at_best(all, b)
}
