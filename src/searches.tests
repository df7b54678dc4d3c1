import random
import ./costs { Costs }
import /tests/samples

test "the walk is as patient with a correspondence that it's given as with one that it found" {
  var rng = random.new(each(0..4)), relaxation = Relaxation()
  first = samples.molecule(edit rng, 40)
  tables = PairTables(first, samples.molecule(edit rng, 42), Costs {})
  var earlier = Search(tables.problem, edit relaxation)
  var later = Search(tables.problem, edit relaxation)
  var found_at = 0
  for step in 0..300 {
    upper = earlier.bounds.upper
    earlier.step(tables, edit relaxation)
    if earlier.bounds.upper < upper { found_at = step }
  }

  later.take_best(tables.problem, earlier.best, earlier.patience)
  for _ in 0..least_patience + 8 * found_at {
    expect not later.is_idle()
    later.step(tables, edit relaxation)
  }
}
