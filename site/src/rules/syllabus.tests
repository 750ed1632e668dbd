test "the lessons never get shorter" {
  expect syllabus.map(topic => topic.fewest) == [2, 2, 3, 3, 3, 3, 4, 4, 4, 5, 5, 6]
}

test "only a shortest lesson earns three hats" {
  classic = syllabus[6]
  expect [4, 5, 6, 7, 12].map(count => classic.hats_for(count)) == [3, 2, 2, 1, 1]
}
