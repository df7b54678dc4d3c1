// What a pool is trying to settle about a collection, such as which graphs are nearest.

import ./bounds { Bounds }

// A goal is told each graph's bounds, and says which graphs are still worth a step. Tighter bounds
// must never make a graph want budget again, since a pool doesn't ask twice.
pub trait Goal: Owned {
  known(self) -> [Bounds]

  wants_budget(self, index: Size) -> Bool
    require index < @known().size

  learn(edit self, index: Size, tighter: Bounds)
    require index < @known().size, tighter.is_within(@known()[index])

  // It may know other bounds, but it's after the same thing.
  spec asks_the_same_as(self, other: Self) -> Bool
}
