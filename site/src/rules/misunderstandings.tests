import ./plain_game { PlainVisitor }
import ./rule { has, lacks }

const ends_in_vowel = Rule.just(has(:vowel_last))

test "the misunderstandings are the simpler rules, in the order that he'd try them" {
  expect misunderstandings_of(ends_in_vowel).map(it => it.rule.phrase()) == [
    "no matter what",
    "under no circumstances",
    "if I could eat it",
    "if it has a mother",
    "if it would fit under my hat",
    "if it makes a din",
    "if it has at most four letters",
    "if it has at least six letters",
    "if it starts with a vowel",
  ]
}

test "a misunderstanding is credited to the first word that rules it out" {
  // SOFA leaves only "no matter what" and "at most four letters", and WIG takes both.
  all = misunderstandings_of(ends_in_vowel)
  expect ruled_out_by_each(all, [:sofa, :wig, :bee]) == [7, 2, 0]
  expect ruled_out_by_each(all, [:wig, :sofa]) == [3, 6]
}

test "rules that mean the same are counted once" {
  rules = misunderstandings_of(:both(has(:double), lacks(:vowel_last))).map(it => it.rule)
  expect rules.has(:both(has(:food), has(:short)))
  expect not rules.has(:both(has(:short), has(:food)))
  expect not rules.has(:both(has(:food), has(:food)))
}

test "the first survivor is the visitor's guess" (secret: Rule, words: List<Word>) {
  lesson = Lesson(secret, words)
  match misunderstandings_of(secret).first_where(it => it.survives(words)) {
    some(first) => expect first.rule == lesson.guess and not lesson.is_learned()
    none => expect lesson.is_learned()
  }
}

test "a plain visitor has the same guess, and as many left" (secret: Rule, words: List<Word>) {
  set_time_limit(120s)
  plain = PlainVisitor(secret.phrase())
  all = misunderstandings_of(secret)
  for count in 0..=min(words.size, 12) {
    chalked = words[..count]
    expect Lesson(secret, chalked).guess.phrase() == plain.guess(chalked)
    expect all.count(it => it.survives(chalked)) == plain.misunderstandings_left(chalked)
  }
}
