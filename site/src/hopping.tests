fn hops_for(landings: [Bool]) -> List<(Int, Int)> {
  steps = landings.map(is_landed_on => Step { word: :ant, is_allowed: true, is_landed_on })
  hops_through(steps).map(hop => (hop.from, hop.to))
}

test "he comes down on the words that he allows, and then at the finish" {
  expect hops_for([true, false, false, true, true]) == [(0, 1), (1, 4), (4, 5), (5, 6)]
}

test "if he allows none, he clears the lane in one bound" {
  expect hops_for([false, false, false, false, false]) == [(0, 6)]
}
