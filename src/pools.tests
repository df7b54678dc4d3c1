test "graphs get their first turns in order of lower bound, and then of index" {
  all = [(3, 4), (1, 9), (3, 3), (0, 20)].map(((lower, upper)) => Bounds { lower, upper })
  expect first_queue(all).map(index => index) == [3, 1, 0, 2]
}
