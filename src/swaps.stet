// Guesses how like parts of one graph could trade places, such as two parallel branches. A guess
// may be wrong, so nothing relies on one until it's been checked.

import splitmix
import ./sides { Side }

// Nodes that can trade places have the same color, and others seldom do.
pub type Color = u64

// Mixes a number into a color.
pub fn blend(color: Color, number: Int) -> Color {
  splitmix.mix(color +% splitmix.increment *% u64.wrap(number + 1))
}

// Mixes each node's neighbors into its color, until that tells no more nodes apart.
pub fn spread(side: Side, take own_colors: List<Color>) -> List<Color> {
  var colors = own_colors, variety = 0
  loop {
    before = replace(edit variety, Set.of(colors).size)
    if variety <= before or variety == side.size { return colors }
    colors = List.filled_by(side.size, node => {
      var color = blend(colors[node], 0)
      for near in side.neighbors[node] { color +%= blend(colors[near.node], near.kind) }
      color
    })
  }
}

// Returns where each node goes if two trade places and take their parts along, while the kept ones
// stay where they are.
pub fn guess(side: Side, colors: [Color], a: Size, b: Size, kept: [Size]) -> List<Size>? {
  var images = List<Size?>.filled(side.size, none)
  for node in kept { images[node] = node }
  if not fits(side, images, a, b) { return none }
  images[a] = b
  images[b] = a

  // This goes depth first, so that one choice among like neighbors settles all that hangs on it
  // before the next is made.
  var trail: List<(Size, Size)> = [(a, b)]
  while trail.last() is some((node, image)) {
    decreases 2 * images.count(each => each is none) + trail.size

    next = side.neighbors[node].first_where(near => images[near.node] is none)?.node else {
      _ = trail.pop()
      continue
    }

    // A node that both parts share, such as the start of two branches, stays where it is.
    if fits(side, images, next, next) {
      images[next] = next
      continue
    }

    like = try side.neighbors[image].first_where(near => {
      images[near.node] is none
        and colors[near.node] == colors[next]
        and fits(side, images, next, near.node)
    })

    images[next] = like.node
    images[like.node] = next
    trail.push((next, like.node))
  }

  List.filled_by(side.size, node => images[node] else node)
}

// Whether a node could go here and keep its links to those that have their places.
fn fits(side: Side, images: [Size?], node: Size, image: Size) -> Bool {
  side.neighbors[node].all(near => {
    if images[near.node] is some(other) { side.kind(image, other) == near.kind } else { true }
  })
}
