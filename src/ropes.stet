// A list of pairs that's quick to edit anywhere, and to search for one that's under a limit.
//
// It's a tree of short lists. `sorted.SortedSet` can't find an item by its position, or search by
// anything but its own order.

pub type Item = (Int, Size)

const most_in_one_list = 32

pub type Rope {
  pub readonly size: Size,
  pub readonly items: ProofOnly<List<Item>>,
  parts: Parts,
  least: Item,
}
  claim @size == @items.size and @items == @parts.items()
  claim every item in @items { @least <= item }

type Parts = short(List<Item>) | halves(Rope, Rope)

pub fn Rope.new(items: [Item]) -> Rope {
  claim result.items == items
  decreases items.size

  if items.size <= most_in_one_list { return joined(:short(copy items)) }
  middle = items.size / 2
  joined(:halves(Rope(items[..middle]), Rope(items[middle..])))
}

pub fn Rope.at(self, position: Size) -> Item {
  require position < @size
  claim result == @items[position]

  match @parts {
    :short(list) => list[position]
    :halves(front, back) => if position < front.size {
      front.at(position)
    } else {
      back.at(position - front.size)
    }
  }
}

pub fn Rope.first_items(self, count: Size) -> List<Item> {
  require count <= @size
  claim result == @items[..count]

  match @parts {
    :short(list) => copy list[..count]
    :halves(front, back) => if count <= front.size {
      front.first_items(count)
    } else {
      front.first_items(front.size) + back.first_items(count - front.size)
    }
  }
}

// How many items come before the first that fails the test, if all that pass it come first.
pub fn Rope.partition_point(self, passes: pure fn(Item) -> Bool) -> Size {
  claim result <= @size
  claim result == 0 or passes(@items[result - 1])
  claim result == @size or not passes(@items[result])

  var low: Size = 0, high = @size
  while low < high {
    middle = (low + high) / 2
    if passes(@at(middle)) { low = middle + 1 } else { high = middle }
  }

  low
}

// Whether any item from this position on is less than the limit.
pub fn Rope.has_under(self, start: Size, limit: Item) -> Bool {
  claim result == any position in start..@size { @items[position] < limit }

  if start >= @size or @least >= limit { return false }
  match @parts {
    :short(list) => list[start..].any(item => item < limit)
    :halves(front, back) =>
      front.has_under(start, limit) or back.has_under(max(start - front.size, 0), limit)
  }
}

pub fn Rope.inserted(take self, position: Size, item: Item) -> Rope {
  require position <= @size
  claim result.items == old @items[..position] + [item] + old @items[position..]

  match take @parts {
    :short(list) => Rope(list[..position] + [item] + list[position..])
    :halves(front, back) => if position <= front.size {
      balanced(front.inserted(position, item), back)
    } else {
      balanced(front, back.inserted(position - front.size, item))
    }
  }
}

pub fn Rope.removed(take self, position: Size) -> Rope {
  require position < @size
  claim result.items == (old @items).without(position)

  match take @parts {
    :short(list) => Rope(list[..position] + list[position + 1..])
    :halves(front, back) => if position < front.size {
      balanced(front.removed(position), back)
    } else {
      balanced(front, back.removed(position - front.size))
    }
  }
}

// Halves that have grown far apart are built anew. That takes so many edits that it adds little to
// each, and it keeps the tree shallow.
fn balanced(take front: Rope, take back: Rope) -> Rope {
  claim result.items == front.items + back.items

  if max(front.size, back.size) <= 3 * min(front.size, back.size) {
    joined(:halves(front, back))
  } else {
    Rope(front.first_items(front.size) + back.first_items(back.size))
  }
}

fn joined(take parts: Parts) -> Rope {
  claim result.items == parts.items()

  (size, least) = match parts {
    :short(list) => (list.size, list.min() else (Int.max_value(), 0))
    :halves(front, back) => (front.size + back.size, min(front.least, back.least))
  }

  Rope { size, items: proof_only(parts.items()), parts, least }
}

spec fn Parts.items(self) -> [Item] {
  match self {
    :short(list) => list
    :halves(front, back) => front.items + back.items
  }
}
