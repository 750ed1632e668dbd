// Finds the shortest lessons. A lesson succeeds once each misunderstanding has one of its mistakes
// in the squares, so this is a search for the smallest set of words that meets them all.
import ./misunderstandings { Misunderstanding, are_ruled_out }
import ./word_set { WordSet }
import ./words { Word }

part proofs/plan

// No other list of words rules them all out with fewer.
pub fn shortest_lesson(all: [Misunderstanding]) -> List<Word> {
  claim are_ruled_out(all, result)
  claim every other: List<Word> {
    if are_ruled_out(all, other) { result.size <= other.size }
  }

  for limit in 0..=Word.all.size {
    if finish(all, [], limit) is some(words) { return words }
  }

  panic("the whole vocabulary rules out every misunderstanding")
}

// At most `limit` more words that would complete a lesson, or none if there are no such words.
fn finish(all: [Misunderstanding], chalked: [Word], limit: Int) -> List<Word>? {
  proved require limit >= 0
  claim match result {
    some(rest) => rest.size <= limit
      and are_ruled_out(all, chalked + rest)
      and every word in rest { not chalked.has(word) }
    none => every rest: List<Word> {
      if are_ruled_out(all, chalked + rest) { rest.size > limit }
    }
  }

  search(all.filter(it => it.survives(chalked)).map(it => it.mistakes), limit)
}

// Each set has one of the words.
spec fn are_met(sets: [WordSet], words: [Word]) -> Bool {
  every set in sets {
    any word in words { set.has(word) }
  }
}

spec fn needs_more_than(sets: [WordSet], limit: Int) -> Bool {
  every words: List<Word> {
    if are_met(sets, words) { words.size > limit }
  }
}

// Some word of the smallest set has to be chosen, so trying each of those misses nothing. Once a
// word has led nowhere, it's dropped from all of the sets.
fn search(take sets: List<WordSet>, limit: Int) -> List<Word>? {
  proved require limit >= 0
  claim if result is some(words) {
    words.size <= limit and are_met(sets, words) and every word in words {
      any set in sets { set.has(word) }
    }
  }

  claim if result is none { needs_more_than(sets, limit) }

  smallest = sets.min_by(set => set.size()) else return some([])
  if limit <= 0 { return none }

  var tried = WordSet.of([])
  choices = smallest.words()
  for at, word in choices {
    invariant every done in choices[..at] { tried.has(done) }

    // This is why it's safe to drop them.
    invariant leads_nowhere(sets, tried, limit)

    unmet = sets.filter(set => not set.has(word)).map(set => set.without(tried))
    spec searched = unmet
    if search(unmet, limit - 1) is some(rest) { return [word] + rest }
    prove every words: List<Word> {
      if words.size <= limit and are_met(sets, words) { not words.has(word) }
    } by {
      can_be_dropped(sets, tried, word, searched, limit, words)
    }

    tried.add(word)
  }

  none
}

pub type Hint = chalk(Word) | rub_out(Word)

pub fn Hint.word(self) -> Word {
  match self {
    :chalk(word) | :rub_out(word) => word
  }
}

// The next step toward a lesson of only `fewest` words, or none if that's what is chalked.
pub fn hint(all: [Misunderstanding], chalked: [Word], fewest: Size) -> Hint? {
  // A word to chalk is a new one, and keeps such a lesson within reach.
  claim if result is some(:chalk(word)) {
    not chalked.has(word) and is_on_track(all, chalked + [word], fewest)
  }

  // A word to rub out is the first that put it out of reach.
  claim if result is some(:rub_out(word)) {
    any at in 0..chalked.size {
      chalked[at] == word
        and (at == 0 or is_on_track(all, chalked[..at], fewest))
        and not is_on_track(all, chalked[..at + 1], fewest)
    }
  }

  // If there is such a lesson, the hints stop there and nowhere else.
  claim if is_on_track(all, [], fewest) {
    (result is none) == (are_ruled_out(all, chalked) and chalked.size <= fewest)
  }

  for at, word in chalked {
    invariant at == 0 or is_on_track(all, chalked[..at], fewest)

    kept = chalked[..=at]
    proof start_is_on_track(all, chalked, at + 1, fewest)
    if kept.size > fewest or finish(all, kept, fewest - kept.size) is none { return :rub_out(word) }
  }

  rest = try finish(all, chalked, fewest - chalked.size)
  word = try rest.first()
  proof can_take_first(all, chalked, rest, fewest)
  :chalk(word)
}

// More words could rule out the rest, with no more than `fewest` in all.
spec fn is_on_track(all: [Misunderstanding], chalked: [Word], fewest: Int) -> Bool {
  any rest: List<Word> { is_finished_by(all, chalked, rest, fewest) }
}

spec fn is_finished_by(
  all: [Misunderstanding],
  chalked: [Word],
  rest: [Word],
  fewest: Int,
) -> Bool {
  chalked.size + rest.size <= fewest and are_ruled_out(all, chalked + rest)
}
