// Guesses a swap of like parts in one graph, such as two parallel branches. A guess may be wrong,
// so nothing relies on one until it's been checked. mirrors.stet explains the words.

import splitmix
import ./sides { Side }

// Nodes that can swap have the same color, and others seldom do.
pub type Color = u64

// Mixes a number into a color.
pub fn blend(color: Color, number: Int) -> Color {
  splitmix.mix(color +% splitmix.increment *% u64.wrap(number + 1))
}

// Mixes each node's neighbors into its color, until that tells no more nodes apart.
pub fn spread(side: Side, take own_colors: List<Color>) -> List<Color> {
  var colors = own_colors, variety = 0
  loop {
    before = replace(edit variety, Set.of(colors).size)
    if variety <= before or variety == side.size { return colors }
    colors = List.filled_by(side.size, node => {
      var color = blend(colors[node], 0)
      for near in side.neighbors[node] { color +%= blend(colors[near.node], near.kind) }
      color
    })
  }
}

// Returns each node's counterpart if these two swap and take their parts along, while the kept ones
// stay where they are.
pub fn guess(side: Side, colors: [Color], a: Size, b: Size, kept: [Size]) -> List<Size>? {
  var swap = List<Size?>.filled(side.size, none)
  for node in kept { swap[node] = node }
  if not fits(side, swap, a, b) { return none }
  swap[a] = b
  swap[b] = a

  // This goes depth first, so that one choice among like neighbors settles all that hangs on it
  // before the next is made.
  var trail: List<(Size, Size)> = [(a, b)]
  while trail.last() is some((node, counterpart)) {
    decreases 2 * swap.count(each => each is none) + trail.size

    next = side.neighbors[node].first_where(near => swap[near.node] is none)?.node else {
      _ = trail.pop()
      continue
    }

    // A node that both parts share, such as the start of two branches, stays where it is.
    if fits(side, swap, next, next) {
      swap[next] = next
      continue
    }

    like = try side.neighbors[counterpart].first_where(near => {
      swap[near.node] is none
        and colors[near.node] == colors[next]
        and fits(side, swap, next, near.node)
    })

    swap[next] = like.node
    swap[like.node] = next
    trail.push((next, like.node))
  }

  List.filled_by(side.size, node => swap[node] else node)
}

// Whether a node could have this counterpart and keep its links to those that have theirs.
fn fits(side: Side, swap: [Size?], node: Size, counterpart: Size) -> Bool {
  side.neighbors[node].all(near => {
    if swap[near.node] is some(other) { side.kind(counterpart, other) == near.kind } else { true }
  })
}
