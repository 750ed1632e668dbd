// The test words that the visitor hops through. The teacher picks them, knowing the secret, but
// where he puts his feet depends only on his guess.
import ./lesson { Lesson }
import ./words { Word }

pub const test_word_count = 5
const usual_mistakes_shown = 3

pub data Step { word: Word, is_allowed: Bool, is_landed_on: Bool }

pub fn Step.is_right(self) -> Bool { @is_allowed == @is_landed_on }

pub fn trial_of(lesson: Lesson) -> List<Step> {
  claim every step in result {
    step.is_allowed == lesson.secret.allows(step.word)
      and step.is_landed_on == lesson.guess.allows(step.word)
  }

  // A trial never flatters him: it's faultless only if he has really learned the rule.
  claim (every step in result { step.is_allowed == step.is_landed_on }) == lesson.is_learned()

  test_words(lesson).map(word => Step {
    word,
    is_allowed: lesson.secret.allows(word),
    is_landed_on: lesson.guess.allows(word),
  })
}

// Some words that he has wrong, if there are any, among some that he has right but hasn't been
// shown.
fn test_words(lesson: Lesson) -> List<Word> {
  claim lesson.is_learned() or any word in result { lesson.is_wrong_about(word) }

  chalked = lesson.words()
  unseen = Word.all.filter(word => not lesson.is_wrong_about(word) and not chalked.has(word))

  // He may have hardly any word right, and then there have to be more of the wrong ones.
  wrong = pick(lesson, lesson.mistakes(), max(usual_mistakes_shown, test_word_count - unseen.size))
  right = pick(lesson, unseen, test_word_count - wrong.size)
  words = (wrong + right).sorted_by(word => lot(word, wrong))

  // If he has any word wrong, the first one picked shows it.
  prove lesson.is_learned() or (wrong.size > 0 and lesson.is_wrong_about(wrong[0]))
  words
}

// Up to `count` of the words, taking allowed and forbidden ones by turns for as long as both last.
fn pick(lesson: Lesson, words: [Word], count: Size) -> List<Word> {
  claim result.size == min(count, words.size)
  claim every word in result { words.has(word) }

  var picked = words.sorted_by(word => place_in_line(lesson, words, word))
  picked.truncate(count)
  picked
}

// How many of the words have the same label as this one, and drew a lower lot.
fn place_in_line(lesson: Lesson, words: [Word], word: Word) -> Int {
  (secret, chalked) = (lesson.secret, lesson.words())
  alike = words.filter(other => secret.allows(other) == secret.allows(word))
  alike.count(other => lot(other, chalked) < lot(word, chalked))
}

// A number that looks random, but is the same whenever the same words are chalked.
fn lot(word: Word, chalked: [Word]) -> Int {
  salt = chalked.sum(other => Int(other) + 1) + 17
  (Int(word) + salt).pow(3) * 31 % 1009
}
