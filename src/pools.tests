import random
import ../tests/samples

test "graphs get their first turns in order of lower bound, and then of index" {
  all = [(3, 4), (1, 9), (3, 3), (0, 20)].map(((lower, upper)) => Bounds { lower, upper })
  expect first_queue(all).map(index => index) == [3, 1, 0, 2]
}

// A goal that wants budget for just the graphs that a test chooses.
type Chosen { bounds: List<Bounds>, wanted: List<Bool> }

Chosen is Goal {
  fn wants_budget(self, index: Size) -> Bool { @wanted[index] }
  fn learn(edit self, index: Size, tighter: Bounds) { @bounds[index] = tighter }
  fn known(self) -> [Bounds] { @bounds }
  spec fn asks_the_same_as(self, other: Chosen) -> Bool { @wanted == other.wanted }
}

test "each turn goes to the graph that has waited longest, of those that want budget" (seed: u32) {
  var rng = random.new(seed)
  query = samples.molecule(edit rng, 20)
  collection = List.filled(4, samples.molecule(edit rng, 20))
  var pool = start(query, collection, Costs {})
  var by_wait: List<Size> = [0, 1, 2, 3], steps = [0; 4]
  for _ in 0..6 {
    wanted = List.filled_by(4, _ => rng.chance(0.6))
    var goal = Chosen { bounds: pool.bounds(), wanted }
    pool.reconsider()
    for step in 0..rng.below(2 * turn_steps + 10) {
      if step % turn_steps == 0 and by_wait.find_where(index => wanted[index]) is some(at) {
        next = by_wait.remove(at)
        by_wait.push(next)
      }

      if wanted.has(true) { steps[by_wait[3]] += 1 }
      expect pool.refine(query, collection, edit goal, 1) == Int(wanted.has(true))
      expect pool.searches.map(search => search.steps) == steps
    }
  }
}
