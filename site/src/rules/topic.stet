// A secret to teach, and the score to aim for.
import ./lesson { Lesson }
import ./misunderstandings { misunderstandings_of }
import ./plan { shortest_lesson }
import ./rule { Rule }
import ./words { Word }

// `fewest` is the number of words in the shortest lesson that teaches the secret. Other files can't
// set it, so keep Topic.new the only way to make one.
pub type Topic { pub readonly title: Text, pub readonly secret: Rule, pub readonly fewest: Size }

// These claims aren't on the type, since the prover sees only the finished value of a constant such
// as `syllabus`, and not the search that it came from.
pub fn Topic.new(title: Str, secret: Rule) -> Topic {
  claim result.secret == secret

  // "It can be done with 4."
  claim any words: List<Word> { words.size == result.fewest and teaches(words, secret) }

  // "It can't be done with fewer."
  claim every lesson: Lesson {
    if lesson.secret == secret and lesson.is_learned() { lesson.examples.size >= result.fewest }
  }

  Topic { title, secret, fewest: shortest_lesson(misunderstandings_of(secret)).size }
}

spec fn teaches(words: [Word], secret: Rule) -> Bool {
  every lesson: Lesson {
    if lesson.secret == secret and lesson.words() == words { lesson.is_learned() }
  }
}

// Whether the lesson succeeds, with the fewest words possible.
pub fn Topic.is_shortest(self, lesson: Lesson) -> Bool {
  lesson.examples.size == @fewest and lesson.is_learned()
}

pub const most_hats = 3

// How many times the visitor tips his hat for a lesson that succeeded.
pub fn Topic.hats_for(self, word_count: Int) -> Int {
  claim 1 <= result <= 3
  claim (result == 3) == (word_count <= @fewest)
  claim (result == 2) == (@fewest < word_count <= @fewest + 2)

  if word_count <= @fewest { most_hats } else if word_count <= @fewest + 2 { 2 } else { 1 }
}

// Nobody can beat a player who has three hats.
pub proof fn three_hats_are_unbeaten(title: Str, word_count: Int, rival: Lesson) {
  require Topic(title, rival.secret).hats_for(word_count) == 3
  claim if rival.is_learned() { rival.examples.size >= word_count }
}
