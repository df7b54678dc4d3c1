// A list of scores that's quick to edit anywhere, and to search for one that beats another.
//
// It's a tree of short lists. `sorted.SortedSet` can't find an item by its position, or search by
// anything but its own order.

import ./scores { Score }

const most_in_one_list = 32

pub type Rope {
  pub readonly size: Size,
  pub readonly items: ProofOnly<List<Score>>,
  parts: Parts,
  least: Score,
}
  claim @size == @items.size and @items == @parts.items()
  claim every item in @items { @least <= item }
  claim @size == 0 or @items.has(@least)
  claim @parts.are_filled()

type Parts = short(List<Score>) | halves(Rope, Rope)

pub fn Rope.new(items: [Score]) -> Rope {
  claim result.items == items
  decreases items.size

  if items.size <= most_in_one_list { return joined(:short(copy items)) }
  middle = items.size / 2
  joined(:halves(Rope(items[..middle]), Rope(items[middle..])))
}

pub fn Rope.at(self, position: Size) -> Score {
  require position < @size
  claim result == @items[position]
  claim never panics

  var rope: read Rope = self, at = position
  loop {
    invariant at < rope.size and rope.items[at] == @items[position]
    decreases rope.size

    match rope.parts {
      :short(list) => return list[at]
      :halves(front, back) => if at < front.size {
        rope = front
      } else {
        at -= front.size
        rope = back
      }
    }
  }
}

pub fn Rope.first_items(self, count: Size) -> List<Score> {
  require count <= @size
  claim result == @items[..count]

  match @parts {
    :short(list) => copy list[..count]
    :halves(front, back) => if count <= front.size {
      front.first_items(count)
    } else {
      front.first_items(front.size) + back.first_items(count - front.size)
    }
  }
}

// Whether any item from this position on is less than the rival.
pub fn Rope.has_less_than(self, start: Size, rival: Score) -> Bool {
  claim result == @holds_less_than(start, rival)
  claim never panics

  var rope: read Rope = self, at = start
  while at < rope.size {
    invariant rope.holds_less_than(at, rival) == @holds_less_than(start, rival)
    decreases rope.size

    match rope.parts {
      :short(list) => return list[at..].any(item => item < rival)
      :halves(front, back) => if at >= front.size {
        at -= front.size
        rope = back
      } else if back.least < rival {
        return true
      } else {
        rope = front
      }
    }
  }

  false
}

pub fn Rope.inserted(take self, position: Size, item: Score) -> Rope {
  require position <= @size
  claim result.items == old @items[..position] + [item] + old @items[position..]

  match take @parts {
    :short(list) => Rope(list[..position] + [item] + list[position..])
    :halves(front, back) => if position <= front.size {
      balanced(front.inserted(position, item), back)
    } else {
      balanced(front, back.inserted(position - front.size, item))
    }
  }
}

pub fn Rope.removed(take self, position: Size) -> Rope {
  require position < @size
  claim result.items == (old @items).without(position)

  match take @parts {
    :short(list) => Rope(list[..position] + list[position + 1..])
    :halves(front, back) => if position < front.size {
      balanced(front.removed(position), back)
    } else {
      balanced(front, back.removed(position - front.size))
    }
  }
}

// Halves that have grown far apart are built anew. That takes so many edits that it adds little to
// each, and it keeps the tree shallow.
fn balanced(take front: Rope, take back: Rope) -> Rope {
  claim result.items == front.items + back.items

  if 0 < max(front.size, back.size) <= 3 * min(front.size, back.size) {
    joined(:halves(front, back))
  } else {
    Rope(front.first_items(front.size) + back.first_items(back.size))
  }
}

fn joined(take parts: Parts) -> Rope {
  proved require parts.are_filled()
  claim result.items == parts.items()

  (size, least) = match parts {
    :short(list) => (list.size, list.min() else Score { distance: Int.max_value(), index: 0 })
    :halves(front, back) => (front.size + back.size, min(front.least, back.least))
  }

  Rope { size, items: proof_only(parts.items()), parts, least }
}

spec fn Parts.items(self) -> [Score] {
  match self {
    :short(list) => list
    :halves(front, back) => front.items + back.items
  }
}

spec fn Parts.are_filled(self) -> Bool {
  if self is :halves(front, back) { front.size > 0 and back.size > 0 }
}

pub spec fn Rope.holds_less_than(self, start: Size, rival: Score) -> Bool {
  any position in start..@size { @items[position] < rival }
}
