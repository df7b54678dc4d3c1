// The order of a ranking.

import ./bounds { Bounds }

// A graph of a collection, at a distance that it might have. The nearer comes first, and the lower
// index wins a tie. That makes an exact ranking the same whatever budget it was found with.
pub data Score { distance: Int, index: Size }

Score is Ordered

// The earliest that the bounds allow this graph to come.
pub fn at_best(all: [Bounds], index: Size) -> Score {
  require index < all.size

  Score { distance: all[index].lower, index }
}

// The latest that they allow.
pub fn at_worst(all: [Bounds], index: Size) -> Score {
  require index < all.size

  Score { distance: all[index].upper, index }
}
