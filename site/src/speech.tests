import ./rules/fixtures { first_steps, vowel_first }
import ./rules/slate { Slate }
import ./rules/words { Word }

fn lead_in_after_chalking(words: [Word]) -> Text {
  var slate = Slate(), turn: Turn? = none
  for word in words {
    before = slate
    slate.play(first_steps, :chalk(word), false)
    turn = Turn { move: :chalk(word), shown: before.court, before, after: slate }
  }

  lead_in(Lesson(vowel_first, words), turn)
}

test "he says whether the last word changed his mind" {
  expect lead_in_after_chalking([]) == "Until you chalk an example, I shall assume:"
  expect lead_in_after_chalking([:acorn]) == "It's just as I thought:"
  expect lead_in_after_chalking([:banana]) == "Then it's perfectly clear:"
  expect lead_in_after_chalking([:banana, :acorn]) == "Oh! Now it dawns on me:"
  expect lead_in_after_chalking([:banana, :acorn, :wig]) == "It's just as I thought:"
}

test "he owns up to his last slip" {
  right = Step { word: :ant, is_allowed: true, is_landed_on: true }
  splash = Step { word: :soup, is_allowed: false, is_landed_on: true }
  miss = Step { word: :owl, is_allowed: true, is_landed_on: false }
  expect apology([miss, splash, right]) == "1 of 3 right. I appear to have trodden on SOUP."
  expect apology([right, miss, right]) == "2 of 3 right. My apologies to OWL."
  expect apology([right]) == "1 of 1 right. What a splendid game!"
}
