import random
import ../tests/samples

test "graphs get their first turns in order of lower bound, and then of index" {
  all = [(3, 4), (1, 9), (3, 3), (0, 20)].map(((lower, upper)) => Bounds { lower, upper })
  expect first_queue(all).map(index => index) == [3, 1, 0, 2]
}

test "each turn goes to the graph that has waited longest, of those that want budget" (seed: u32) {
  var rng = random.new(seed)
  query = samples.molecule(edit rng, 20)
  collection = List.filled(4, samples.molecule(edit rng, 20))
  var pool = start(query, collection, Costs {}), by_wait: List<Size> = [0, 1, 2, 3]
  for _ in 0..6 {
    wanted = List.filled_by(4, _ => rng.chance(0.6))
    pool.reconsider()
    for step in 0..rng.below(2 * turn_steps + 10) {
      if step % turn_steps == 0 and by_wait.find_where(index => wanted[index]) is some(at) {
        next = by_wait.remove(at)
        by_wait.push(next)
      }

      expected = if wanted.has(true) { by_wait.last() } else { none }
      expect pool.step(query, collection, (index, _) => wanted[index]) == expected
    }
  }
}
