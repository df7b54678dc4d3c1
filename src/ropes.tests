import random

fn Rope.depth(self) -> Int {
  match @parts {
    :short(_) => 0
    :halves(front, back) => 1 + max(front.depth(), back.depth())
  }
}

test "a rope agrees with a plain list as it grows and shrinks" (seed: u32) {
  var rng = random.new(seed)
  var list = List<Item>.filled_by(rng.below(200), at => (rng.below(100), at)), rope = Rope(list)
  growth = rng.float()
  for step in 0..200 {
    position = rng.below(list.size + 1)
    if position == list.size or rng.chance(growth) {
      item: Item = (rng.below(100), step)
      list.insert(position, item)
      rope = rope.inserted(position, item)
    } else {
      expect rope.at(position) == list.remove(position)
      rope = rope.removed(position)
    }

    limit: Item = (rng.below(10), rng.below(200))
    expect rope.has_under(position, limit) == list[position..].any(item => item < limit)
    expect rope.size == list.size and rope.first_items(position) == list[..position]
  }

  expect rope.first_items(rope.size) == list
}

test "a rope stays shallow when every item is moved to one place" {
  var rope = Rope(List<Item>.filled(5000, (0, 0)))
  target = each(0, 2500)
  for _ in 0..5000 { rope = rope.removed(4999).inserted(target, (0, 0)) }

  // Each level leaves at most three quarters.
  expect rope.depth() <= 18
}
