// Finds the shortest lessons. A lesson succeeds once each misunderstanding has one of its mistakes
// in the squares, so this is a search for the smallest set of words that meets them all.
import ./misunderstandings { Misunderstanding }
import ./word_set { WordSet }
import ./words { Word }

// No other list of words rules them all out with fewer.
pub fn shortest_lesson(all: [Misunderstanding]) -> List<Word> {
  for limit in 0..=Word.all.size {
    if finish(all, [], limit) is some(words) { return words }
  }

  panic("the whole vocabulary rules out every misunderstanding")
}

// At most `limit` more words that would complete a lesson, or none if there are no such words.
fn finish(all: [Misunderstanding], chalked: [Word], limit: Int) -> List<Word>? {
  search(all.filter(it => it.survives(chalked)).map(it => it.mistakes), limit)
}

// Some word of the smallest set has to be chosen, so trying each of those misses nothing. Once a
// word has led nowhere, it's dropped from all of the sets.
fn search(take sets: List<WordSet>, limit: Int) -> List<Word>? {
  smallest = sets.min_by(set => set.size()) else return some([])
  if limit <= 0 { return none }

  var tried = WordSet.of([])
  for word in smallest.words() {
    unmet = sets.filter(set => not set.has(word)).map(set => set.without(tried))
    if search(unmet, limit - 1) is some(rest) { return [word] + rest }
    tried.add(word)
  }

  none
}

pub type Hint = chalk(Word) | rub_out(Word)

pub fn Hint.word(self) -> Word {
  match self {
    :chalk(word) | :rub_out(word) => word
  }
}

// The next step toward a lesson of only `fewest` words, or none if that's what is chalked.
pub fn hint(all: [Misunderstanding], chalked: [Word], fewest: Int) -> Hint? {
  for at, word in chalked {
    kept = chalked[..=at]
    if kept.size > fewest or finish(all, kept, fewest - kept.size) is none { return :rub_out(word) }
  }

  rest = try finish(all, chalked, fewest - chalked.size)
  :chalk(try rest.first())
}
