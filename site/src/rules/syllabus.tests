import ./plain_game { PlainVisitor }

test "the lessons never get shorter" {
  expect syllabus.map(topic => topic.fewest) == [2, 2, 3, 3, 3, 3, 4, 4, 4, 5, 5, 6]
}

test "only a shortest lesson earns three hats" {
  classic = syllabus[6]
  expect [4, 5, 6, 7, 12].map(count => classic.hats_for(count)) == [3, 2, 2, 1, 1]
}

test "trying every choice of words on a plain visitor gives each lesson's fewest" {
  set_time_limit(5m)
  topic = syllabus[each(0..12)]
  expect PlainVisitor(topic.secret.phrase()).fewest_words() == topic.fewest
}
