test "a WordSet matches the built-in Set" (words: List<Word>, removed: List<Word>) {
  expected = Set.of(words.filter(word => not removed.has(word)))
  set = WordSet.of(words).without(WordSet.of(removed))
  expect set.size() == expected.size
  expect set.words() == Word.all.filter(word => expected.has(word))
}

test "a WordSet has room for the whole vocabulary" {
  expect WordSet.of(Word.all).words() == Word.all
}
