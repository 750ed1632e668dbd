// What the visitor says, around the guess itself.
import ./remarks { remark_on }
import ./rules/lesson { Lesson }
import ./rules/trial { Step }
import ./rules/turn { Turn }

// `turn` is this tab's move that left the squares as they are, or none if he found them so.
pub fn greeting(lesson: Lesson, turn: Turn?) -> Text {
  last = lesson.examples.last() else return "Good evening! I'm new to this planet. May I play?"
  if turn is some(seen) and seen.was_seen() {
    if seen.move is :rub_out(word) {
      return "No more {word.name.upper_ascii()}? I shall forget that I saw it."
    }

    if seen.move is :rub_out_spares(_) { return "Tidying up? I shall forget whatever has gone." }
  }

  remark_on(last.word)
}

// The words that lead up to his guess, which say whether the move changed his mind.
pub fn lead_in(lesson: Lesson, turn: Turn?) -> Str {
  // Unless his words leave it open, they're true of the guess that the player saw before the move.
  claim result is "Until you chalk an example, I shall assume:" | "Where was I? Ah, yes:"
    or turn is some(last)
      and (result is "It's just as I thought:" | "No matter. I still think:")
        == (Lesson(lesson.secret, last.shown.words).guess == lesson.guess)

  if lesson.examples.is_empty() { return "Until you chalk an example, I shall assume:" }
  seen = turn else return finding_his_place
  if not seen.was_seen() { return finding_his_place }
  has_stayed = Lesson(lesson.secret, seen.before.court.words).guess == lesson.guess
  match seen.move {
    :rub_out(_) | :rub_out_spares(_) if has_stayed => "No matter. I still think:"
    :rub_out(_) | :rub_out_spares(_) => "Then I must think again:"
    :chalk(_) if has_stayed => "It's just as I thought:"
    :chalk(_) if lesson.is_learned() => "Oh! Now it dawns on me:"
    :chalk(_) => changes_of_mind[(lesson.examples.size - 1) % changes_of_mind.size]
    :wash | :put_back(_) => finding_his_place
  }
}

const finding_his_place = "Where was I? Ah, yes:"

const changes_of_mind: List<Literal> = [
  "Then it's perfectly clear:",
  "Ah, silly me. Of course:",
  "I see it now. Surely:",
  "Do forgive me. I meant to say:",
  "This time I'm quite certain:",
]

// What he says at the finish.
pub fn apology(steps: [Step]) -> Text {
  tally = "{steps.count(step => step.is_right())} of {steps.size} right."
  slip = steps.last_where(step => not step.is_right()) else return "{tally} What a splendid game!"
  name = slip.word.name.upper_ascii()
  if slip.is_landed_on {
    "{tally} I appear to have trodden on {name}."
  } else {
    "{tally} My apologies to {name}."
  }
}
