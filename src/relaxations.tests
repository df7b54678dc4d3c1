import random { Rng }
import ./costs { Costs, Prices }
import ./graphs { Graph }
import /tests/model
import /tests/samples

// Chooses a column, or none, for some of the rows.
fn any_choices(edit rng: Rng, problem: Problem) -> List<Choice> {
  var columns = List.filled_by(problem.columns.size, column => Size(column))
  var choices = List<Choice>()
  rng.shuffle(edit columns)
  for row in 0..problem.rows.size {
    if rng.chance(0.4) {
      choices.push(Choice { row, column: if rng.chance(0.8) { columns[row] } else { none } })
    }
  }

  choices
}

fn follows(partners: [Size?], choices: [Choice]) -> Bool {
  choices.all(choice => partners[choice.row] == choice.column)
}

fn completions(problem: Problem, choices: [Choice]) -> List<List<Size?>> {
  model.correspondences(problem.rows.size, problem.columns.size)
    .filter(partners => follows(partners, choices))
}

test "no completion of the choices costs less than the bound" (seed: u32) {
  var rng = random.new(seed), relaxation = Relaxation()
  for _ in 0..3 {
    sample = samples.pair(edit rng, 5)
    problem = Problem(sample.first, sample.second, sample.costs)
    choices = any_choices(edit rng, problem)
    relaxation.solve(problem, choices)

    all = completions(problem, choices)
    expect all.has(relaxation.partners)
    expect all.all(partners => relaxation.bound(problem) <= problem.cost(partners))

    // A single free row has no free neighbors, so nothing about it is relaxed.
    if choices.size + 1 >= problem.rows.size {
      expect relaxation.bound(problem) == problem.cost(relaxation.partners)
    }
  }
}

test "the branches are bounded soundly, and keep a cheapest completion" (seed: u32) {
  var rng = random.new(seed), relaxation = Relaxation()
  sample = samples.pair(edit rng, 5)
  problem = Problem(sample.first, sample.second, sample.costs)
  choices = any_choices(edit rng, problem)
  if choices.size == problem.rows.size { return }
  relaxation.solve(problem, choices)

  all = completions(problem, choices)
  var kept_costs = List<Int>()
  for branch in relaxation.branches(problem, problem.rebuild_cost) {
    for partners in all.filter(partners => follows(partners, [branch.choice])) {
      expect branch.bound <= problem.cost(partners)
      kept_costs.push(problem.cost(partners))
    }
  }

  expect kept_costs.min() == all.map(partners => problem.cost(partners)).min()
}

test "neighborhoods tell a path from a star, though their labels are the same" {
  path = Graph(:undirected, ["", "", "", ""], [(0, 1, ""), (1, 2, ""), (2, 3, "")])
  star = Graph(:undirected, ["", "", "", ""], [(0, 1, ""), (0, 2, ""), (0, 3, "")])
  problem = Problem(path, star, Costs {})
  var relaxation = Relaxation()
  relaxation.solve(problem, [])

  // At most two and a half of the three edges line up, so one is removed and another added.
  expect relaxation.bound(problem) == 2
}

test "a row may go without a column when another row could take the only one that suits it" {
  costly = Costs { nodes: Prices { relabel: 9 } }
  problem = Problem(Graph(:directed, ["a", "a"]), Graph(:directed, ["a", "b"]), costly)
  var relaxation = Relaxation()
  relaxation.solve(problem, [])
  expect relaxation.branches(problem, 99).map(branch => branch.choice.column) == [0, 1, none]
}
