import ./rule { has, lacks }

const double_then_consonant = Rule.both(has(:double), lacks(:vowel_last))

fn guess_after(words: [Word]) -> Text { Lesson(double_then_consonant, words).guess.phrase() }

test "with no examples he allows everything, and after a forbidden one, nothing" {
  expect guess_after([]) == "no matter what"
  expect guess_after([:kitten]) == "no matter what"
  expect guess_after([:apple]) == "under no circumstances"
}

test "he prefers a silly simple rule to a sensible fussy one" {
  expect guess_after([:muffin, :sofa]) == "if I could eat it"
  expect guess_after([:kitten, :apple]) == "if it has a mother"
}

test "examples are labeled by the secret" {
  expect Lesson(double_then_consonant, [:bell, :bee, :sock]).examples == [
    Example { word: :bell, is_allowed: true },
    Example { word: :bee, is_allowed: false },
    Example { word: :sock, is_allowed: false },
  ]
}

test "a lesson succeeds when he agrees on every word, though in words of his own" {
  lesson = Lesson(:just(has(:mirror)), Word.all)
  expect lesson.is_learned() and lesson.mistakes().is_empty()
  expect lesson.guess.phrase()
    == "if it starts and ends with the same letter and it has at most five letters"
}

test "a guess that's nearly right isn't enough" {
  lesson =
    Lesson(:just(has(:mirror)), Word.all.filter(word => word is not (:engine | :trumpet | :window)))
  expect not lesson.is_learned()
  expect lesson.mistakes() == [Word.engine, Word.trumpet, Word.window]
}

test "the order of the examples makes no difference" (secret: Rule, words: List<Word>) {
  expect Lesson(secret, words).guess == Lesson(secret, words.reversed()).guess
}
