import ./rules/rule { Rule, has }

const vowel_first = Rule.just(has(:vowel_first))

test "he says whether the last word changed his mind" {
  expect lead_in(Lesson(vowel_first, [])) == "Until you chalk an example, I shall assume:"
  expect lead_in(Lesson(vowel_first, [:acorn])) == "It's just as I thought:"
  expect lead_in(Lesson(vowel_first, [:banana])) == "Then it's perfectly clear:"
  expect lead_in(Lesson(vowel_first, [:banana, :acorn])) == "Oh! Now it dawns on me:"
  expect lead_in(Lesson(vowel_first, [:banana, :acorn, :wig])) == "It's just as I thought:"
}

test "he owns up to his last slip" {
  right = Step { word: :ant, is_allowed: true, is_landed_on: true }
  splash = Step { word: :soup, is_allowed: false, is_landed_on: true }
  miss = Step { word: :owl, is_allowed: true, is_landed_on: false }
  expect apology([miss, splash, right]) == "1 of 3 right. I appear to have trodden on SOUP."
  expect apology([right, miss, right]) == "2 of 3 right. My apologies to OWL."
  expect apology([right]) == "1 of 1 right. What a splendid game!"
}
