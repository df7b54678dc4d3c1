// Lemmas for comparing sums whose terms come in different orders.

// Two sums are equal if their terms can be paired off, leaving only zeros.
pub proof fn equal_by_pairs<A: Exact, B: Exact>(
  xs: [A],
  ys: [B],
  f: fn(A) -> Int,
  g: fn(B) -> Int,
  is_pair: fn(A, B) -> Bool,
) {
  require every x in xs {
    f(x) == 0 or any y in ys { is_pair(x, y) }
  }

  require every y in ys {
    g(y) == 0 or any x in xs { is_pair(x, y) }
  }

  require every x in xs {
    every y in ys {
      if is_pair(x, y) { f(x) == g(y) }
    }
  }

  require every y in ys {
    every i, a in xs {
      every j, b in xs {
        if is_pair(a, y) and is_pair(b, y) { i == j }
      }
    }
  }

  require every x in xs {
    every i, a in ys {
      every j, b in ys {
        if is_pair(x, a) and is_pair(x, b) { i == j }
      }
    }
  }

  claim xs.sum(f) == ys.sum(g)

  if xs.last() is some(x) {
    if ys.find_where(y => is_pair(x, y)) is some(at) {
      equal_by_pairs(xs[..xs.size - 1], ys.without(at), f, g, is_pair)
    } else {
      equal_by_pairs(xs[..xs.size - 1], ys, f, g, is_pair)
    }
  }
}

// A sum over a range can stop where only zeros are left.
pub proof fn stops_at(end: Int, size: Int, whole: fn(Int) -> Int, short: fn(Int) -> Int) {
  require 0 <= end <= size
  require every at in 0..size {
    whole(at) == if at < end { short(at) } else { 0 }
  }

  claim range_list(0, size).sum(whole) == range_list(0, end).sum(short)

  if size > 0 { stops_at(min(end, size - 1), size - 1, whole, short) }
}

pub proof fn by_position<T: Exact>(xs: [T], by_item: fn(T) -> Int, by_index: fn(Int) -> Int) {
  require every at, x in xs { by_item(x) == by_index(at) }
  claim xs.sum(by_item) == range_list(0, xs.size).sum(by_index)

  if xs.size > 0 { by_position(xs[..xs.size - 1], by_item, by_index) }
}

pub proof fn splits<T: Exact>(xs: [T], whole: fn(T) -> Int, f: fn(T) -> Int, g: fn(T) -> Int) {
  require every x in xs { whole(x) == f(x) + g(x) }
  claim xs.sum(whole) == xs.sum(f) + xs.sum(g)

  if xs.size > 0 { splits(xs[..xs.size - 1], whole, f, g) }
}
