// What the visitor says, around the guess itself.
import ./remarks { remark_on }
import ./rules/lesson { Lesson }
import ./rules/trial { Step }

pub fn greeting(lesson: Lesson) -> Str {
  last = lesson.examples.last() else return "Good evening! I'm new to this planet. May I play?"
  remark_on(last.word)
}

// The words that lead up to his guess, which say whether the last example changed his mind.
pub fn lead_in(lesson: Lesson) -> Str {
  words = lesson.words()
  if words.is_empty() { return "Until you chalk an example, I shall assume:" }
  before = Lesson(lesson.secret, words[..words.size - 1])
  if before.guess == lesson.guess { return "It's just as I thought:" }
  if lesson.is_learned() { return "Oh! Now it dawns on me:" }
  changes_of_mind[(words.size - 1) % changes_of_mind.size]
}

const changes_of_mind: List<Literal> = [
  "Then it's perfectly clear:",
  "Ah, silly me. Of course:",
  "I see it now. Surely:",
  "Do forgive me. I meant to say:",
  "This time I'm quite certain:",
]

// What he says at the finish.
pub fn apology(steps: [Step]) -> Text {
  tally = "{steps.count(step => step.is_right())} of {steps.size} right."
  slip = steps.last_where(step => not step.is_right()) else return "{tally} What a splendid game!"
  name = slip.word.name.upper_ascii()
  if slip.is_landed_on {
    "{tally} I appear to have trodden on {name}."
  } else {
    "{tally} My apologies to {name}."
  }
}
