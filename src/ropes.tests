import random

fn Rope.depth(self) -> Int {
  match @parts {
    :short(_) => 0
    :halves(front, back) => 1 + max(front.depth(), back.depth())
  }
}

test "a rope agrees with a plain list as it grows and shrinks" (seed: u32) {
  var rng = random.new(seed)
  var list = List.filled_by(rng.below(200), index => Score { distance: rng.below(100), index })
  var rope = Rope(list)
  growth = rng.float()
  for step in 0..200 {
    position = rng.below(list.size + 1)
    if position == list.size or rng.chance(growth) {
      item = Score { distance: rng.below(100), index: step }
      list.insert(position, item)
      rope = rope.inserted(position, item)
    } else {
      expect rope.at(position) == list.remove(position)
      rope = rope.removed(position)
    }

    rival = Score { distance: rng.below(10), index: rng.below(200) }
    expect rope.has_less_than(position, rival) == list[position..].any(item => item < rival)
    expect rope.size == list.size and rope.first_items(position) == list[..position]
  }

  expect rope.first_items(rope.size) == list
}

test "a rope stays shallow when every item is moved to one place" {
  item = Score { distance: 0, index: 0 }
  var rope = Rope(List.filled(5000, item))
  target = each(0, 2500)
  for _ in 0..5000 { rope = rope.removed(4999).inserted(target, item) }

  // Each level leaves at most three quarters.
  expect rope.depth() <= 18
}
