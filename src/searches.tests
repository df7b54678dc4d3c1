import random
import ./costs { Costs }
import /tests/samples

test "the walk is as patient with a correspondence that it's given as with one that it found" {
  var rng = random.new(each(0..4)), relaxation = Relaxation()
  first = samples.molecule(edit rng, 40)
  tables = PairTables(first, samples.molecule(edit rng, 42), Costs {})
  var earlier = Search(tables.problem, edit relaxation)
  var later = Search(tables.problem, edit relaxation)
  for _ in 0..300 { earlier.step(tables, edit relaxation) }

  later.take_best(tables.problem, earlier, earlier.best)
  for _ in 0..least_patience + 8 * earlier.improved_at {
    expect not later.is_idle()
    later.step(tables, edit relaxation)
  }
}
