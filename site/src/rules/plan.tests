import ./fixtures { vowel_first }
import ./lesson { Lesson }
import ./misunderstandings { misunderstandings_of }
import ./rule { Rule, has, lacks }

// The plain version, which tries every choice of `count` more words from `from` on.
fn can_finish(all: [Misunderstanding], count: Int, from: Int = 0) -> Bool {
  if all.is_empty() { return true }
  if count == 0 { return false }
  for at in from..Word.all.size {
    word = Word.all[at]
    if can_finish(all.filter(it => not it.mistakes.has(word)), count - 1, from: at + 1) {
      return true
    }
  }

  false
}

test "the shortest lesson really teaches the visitor, and needs each word" (secret: Rule) {
  set_time_limit(120s)
  words = shortest_lesson(misunderstandings_of(secret))
  expect Lesson(secret, words).is_learned()
  for spared in words {
    expect not Lesson(secret, words.filter(word => word != spared)).is_learned()
  }
}

test "trying every choice finds nothing shorter" {
  set_time_limit(120s)
  secret = each(
    vowel_first,
    Rule.just(lacks(:vowel_last)),
    Rule.either(has(:vowel_first), has(:vowel_last)),
    Rule.both(has(:double), lacks(:vowel_last)),
    Rule.just(has(:mirror)),
  )
  all = misunderstandings_of(secret)
  fewest = shortest_lesson(all).size
  expect can_finish(all, fewest) and not can_finish(all, fewest - 1)
}

test "the search matches the plain version on any sets" (lists: List<(Word, Word, Word)>) {
  all = lists.map(((a, b, c)) => Misunderstanding {
    rule: :nothing,
    mistakes: WordSet.of([a, b, c]),
  })

  limit = each(0..3)
  expect (finish(all, [], limit) is not none) == can_finish(all, limit)
}

test "a hint keeps a good start, and rubs out a word that's in no shortest lesson" {
  all = misunderstandings_of(vowel_first)
  expect hint(all, [:acorn], 2) == Hint.chalk(:banana)
  expect hint(all, [:acorn, :sofa], 2) == Hint.rub_out(:sofa)
  expect hint(all, [:acorn, :banana], 2) is none
  expect hint(all, [:acorn, :banana, :sofa], 2) == Hint.rub_out(:sofa)
}

test "following the hints from anywhere ends in a shortest lesson" (start: Set<Word>) {
  secret = Rule.both(has(:short), has(:vowel_first))
  all = misunderstandings_of(secret)
  var words = Word.all.filter(word => start.has(word))
  for _ in 0..start.size + 3 {
    match hint(all, words, 3) {
      some(:chalk(word)) => words.push(word)
      some(:rub_out(word)) => words.retain(other => other != word)
      none => break
    }
  }

  expect words.size == 3 and Lesson(secret, words).is_learned()
}
