import ./rule { Rule, has, lacks }

const secret = Rule.both(has(:double), lacks(:vowel_last))

test "there are five different words, and none is an example" (rule: Rule, chalked: List<Word>) {
  examples = chalked[..min(chalked.size, 12)]
  words = trial_of(Lesson(rule, examples)).map(step => step.word)
  expect words.size == 5 and Set.of(words).size == 5
  expect not words.any(word => examples.has(word))
}

test "both kinds of mistake are shown when he makes both" {
  wrong = trial_of(Lesson(secret, [:muffin, :sofa])).filter(step => not step.is_right())
  expect wrong.size == 3
  expect wrong.any(step => step.is_allowed) and wrong.any(step => not step.is_allowed)
}

test "his last few mistakes are all found" {
  chalked = Word.all.filter(word => word is :level | :ewe | :banana | :eel | :bell | :snail)
  lesson = Lesson(:just(has(:mirror)), chalked)
  wrong = trial_of(lesson).filter(step => not step.is_right()).map(step => step.word)
  expect Set.of(wrong) == Set.of([Word.engine, Word.trumpet, Word.window])
}

test "once he has learned, he has words both to land on and to leap" {
  steps = trial_of(Lesson(secret, [:attic, :bell, :igloo, :ant]))
  expect steps.all(step => step.is_right())
  expect steps.count(step => step.is_landed_on) is 2 | 3
}

test "there are five words even when he has only one right" {
  steps = trial_of(Lesson(:both(has(:has_u), has(:mirror)), []))
  expect steps.size == 5
  expect steps.filter(step => step.is_right()).map(step => step.word) == [Word.pup]
}
