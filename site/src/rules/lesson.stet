// One lesson: a secret, the examples in the squares, and what the visitor makes of them.
import ./rule { Rule }
import ./visitor { Example, fits, guess_from }
import ./words { Word }

pub type Lesson {
  pub readonly secret: Rule,
  pub readonly examples: List<Example>,
  pub readonly guess: Rule,
}
  // Examples are labeled truthfully.
  claim every example in @examples { example.is_allowed == @secret.allows(example.word) }
  // The guess is worked out from the examples alone.
  claim guess_from(@examples) == some(@guess)
  // It fits them all, and no rule that fits them is simpler.
  claim every example in @examples { @guess.allows(example.word) == example.is_allowed }
  claim every other: Rule {
    if fits(other, @examples) { @guess.fuss() <= other.fuss() }
  }
  // If another that fits them is just as simple, it's later in the fixed order.
  claim every other: Rule {
    if fits(other, @examples) { @guess == other or @guess.comes_before(other) }
  }

// The lesson in which these words have been chalked.
pub fn Lesson.new(secret: Rule, words: [Word]) -> Lesson {
  claim result.secret == secret and result.words() == words
  claim never panics

  examples = words.map(word => Example { word, is_allowed: secret.allows(word) })
  guess = guess_from(examples) else panic("the secret itself fits truthful examples")
  Lesson { secret, examples, guess }
}

pub fn Lesson.words(self) -> List<Word> { @examples.map(example => example.word) }

pub fn Lesson.is_wrong_about(self, word: Word) -> Bool {
  @guess.allows(word) != @secret.allows(word)
}

pub fn Lesson.mistakes(self) -> List<Word> {
  claim every word: Word {
    result.has(word) == (@guess.allows(word) != @secret.allows(word))
  }

  @guess.differences_from(@secret)
}

pub fn Lesson.is_learned(self) -> Bool {
  claim result == every word: Word { @guess.allows(word) == @secret.allows(word) }

  @guess.agrees_with(@secret)
}

// The visitor can't peek: whatever the secrets are, the same examples lead to the same guess.
pub proof fn guess_is_blind(one: Lesson, other: Lesson) {
  claim if one.examples == other.examples { one.guess == other.guess }
}
