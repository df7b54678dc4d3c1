// What the standings' claims mean, and why a ranking is exact just when no graph is in doubt.

part of standings

// The graphs with the least upper bounds, in that order, and as many as were asked for.
pub spec fn Standings.leaders(self) -> [Size] { @order.items[..@places].map(item => item.index) }

spec fn Standings.leaders_within(self) -> [Size] {
  @leaders()[..@leaders().find_where(leader => @verdict(leader) != :within) else @places]
}

// Whether the bounds prove that those listed are the nearest graphs within the limit, and are in
// order.
pub spec fn Standings.is_exact(self) -> Bool { @is_surely_in_order() and @surely_misses_none() }

// Each graph that's listed is surely nearer than every graph that isn't listed before it.
spec fn Standings.is_surely_in_order(self) -> Bool {
  every at, leader in @leaders_within() {
    every other in 0..@bounds.size {
      @leaders_within()[..=at].has(other) or is_surely_nearer(@bounds, leader, other)
    }
  }
}

// If fewer graphs are listed than were asked for, all the others are beyond the limit.
spec fn Standings.surely_misses_none(self) -> Bool {
  @leaders_within().size == @places
    or every other in 0..@bounds.size { @leaders_within().has(other) or @verdict(other) == :beyond }
}

// Whether the bounds prove that this graph is beyond the limit, or that as many graphs as were
// asked for are nearer.
pub spec fn Standings.is_ruled_out(self, index: Int) -> Bool {
  0 <= index < @bounds.size
    and (@verdict(index) == :beyond or count_nearer(@bounds, index, @bounds.size) >= @places)
}

// The graph isn't surely beyond the limit or behind the last leader, and its bounds aren't exact,
// and overlap the limit or another graph's.
pub spec fn Standings.doubts(self, index: Int) -> Bool {
  opaque

  last = @leaders().last() else return false
  0 <= index < @bounds.size
    and not @bounds[index].is_exact()
    and @verdict(index) != :beyond
    and not is_surely_nearer(@bounds, last, index)
    and (@verdict(index) == :open
      or any other in 0..@bounds.size { overlap(@bounds, index, other) })
}

// How many of the graphs before `end` are surely nearer than this one.
spec fn count_nearer(all: [Bounds], index: Int, end: Int) -> Int {
  require 0 <= index < all.size, end <= all.size <= 1 << 48

  if end <= 0 { return 0 }
  count_nearer(all, index, end - 1) + Int(is_surely_nearer(all, end - 1, index))
}

// They're two graphs, and either might be the nearer.
spec fn overlap(all: [Bounds], a: Size, b: Size) -> Bool {
  a != b and not is_surely_nearer(all, a, b) and not is_surely_nearer(all, b, a)
}

// It has each graph's score at best, in order of their scores at worst.
spec fn is_order_of(all: [Bounds], items: [Score]) -> Bool {
  items.size == all.size
    and (every item in items { item.index < all.size and item == at_best(all, item.index) })
    and (every index in 0..all.size {
      any item in items { item.index == index }
    })
    and every later in 0..items.size {
      every earlier in 0..later {
        at_worst(all, items[earlier].index) < at_worst(all, items[later].index)
      }
    }
}

proof fn moving_up_keeps_order(
  all: [Bounds],
  items: [Score],
  tighter: Bounds,
  from: Size,
  to: Size,
) {
  require is_order_of(all, items), from < items.size, to <= items.size

  spec index = items[from].index

  require tighter.upper <= all[index].upper
  require every at, item in items {
    (at < to) == (at_worst(all, item.index) < Score { distance: tighter.upper, index })
  }

  spec rest = items.without(from)
  spec moved = rest[..to] + [Score { distance: tighter.lower, index }] + rest[to..]
  claim to <= from and is_order_of(all.with_item_at(index, tighter), moved)

  prove every at, item in items {
    moved[if at == from { to } else if to <= at < from { at + 1 } else { at }].index == item.index
  }
}

proof fn doubt_never_returns(before: Standings, after: Standings, index: Int) {
  require after.bounds.size == before.bounds.size, after.places == before.places
  require after.limit == before.limit
  require every at, known in after.bounds { known.is_within(before.bounds[at]) }
  require if after.leaders().last() is some(last) and before.leaders().last() is some(was) {
    at_worst(after.bounds, last) <= at_worst(before.bounds, was)
  }

  claim if after.doubts(index) { before.doubts(index) }
}

pub proof fn exact_unless_in_doubt(table: Standings) {
  claim table.is_exact() == every index in 0..table.bounds.size { not table.doubts(index) }

  prove every index in 0..table.bounds.size { not (table.is_exact() and table.doubts(index)) } by {
    if table.is_exact() { exact_leaves_no_doubt(table, index) }
  }
}

proof fn exact_leaves_no_doubt(table: Standings, index: Size) {
  require table.is_exact(), index < table.bounds.size
  claim not table.doubts(index)

  listed = table.leaders_within()
  if listed.find(index) is some(at) {
    // A graph that's listed is within the limit, and apart from all the others.
    prove table.verdict(index) == :within
    prove every earlier in 0..at { is_surely_nearer(table.bounds, listed[earlier], index) }
    prove every other in 0..table.bounds.size { not overlap(table.bounds, index, other) }
  } else if listed.size == table.places and listed.last() is some(last) {
    // Any other is behind the last leader, or else beyond the limit.
    prove table.leaders().last() == last and is_surely_nearer(table.bounds, last, index)
  }
}

pub proof fn ruled_out_is_not_in_doubt(table: Standings, index: Size) {
  require index < table.bounds.size
  claim not (table.is_ruled_out(index) and table.doubts(index))

  if table.doubts(index) {
    nearer_fit_in(table.leaders()[..table.places - 1], table.bounds, index, table.bounds.size)
  }
}

// A list that has every graph that's surely nearer is at least as long as their count.
proof fn nearer_fit_in(list: [Size], all: [Bounds], index: Size, end: Int) {
  require index < all.size, end <= all.size <= 1 << 48
  require every other in 0..end {
    if is_surely_nearer(all, other, index) { list.has(other) }
  }

  claim count_nearer(all, index, end) <= list.size

  if end > 0 {
    if list.find(end - 1) is some(at) {
      nearer_fit_in(list.without(at), all, index, end - 1)
    } else {
      nearer_fit_in(list, all, index, end - 1)
    }
  }
}
