import random
import ./fixtures { vowel_first }
import ./misunderstandings { misunderstandings_of }
import ./plain_game { PlainVisitor }
import ./rule { Rule, has }
import ./syllabus { syllabus }

fn court_of(words: [Word]) -> Court {
  var court = Court()
  for word in words { court.chalk(word) }
  court
}

fn after_a_press(secret: Rule, chalked: [Word]) -> List<Word> {
  all = misunderstandings_of(secret)
  without_spares(court_of(chalked), spares_among(chalked, all), all).words
}

test "of words that are spare only because of each other, the earliest stays" {
  expect after_a_press(vowel_first, [:banana, :acorn, :apple]) == [:banana, :acorn]
  expect after_a_press(vowel_first, [:apple, :banana, :acorn]) == [:apple, :banana]
}

test "with no spares, nothing goes" {
  expect after_a_press(vowel_first, []) == []
  expect after_a_press(vowel_first, [:wig]) == [:wig]
}

test "a press leaves what a plain player would, and a plain visitor is none the worse" (
  secret: Rule,
  picks: List<Word>,
) {
  set_time_limit(120s)
  (plain, chalked) = (PlainVisitor(secret.phrase()), court_of(picks).words)
  kept = after_a_press(secret, chalked)
  expect kept == plain.tidied(chalked)
  expect plain.guess(kept) == plain.guess(chalked)
  expect plain.misunderstandings_left(kept) == plain.misunderstandings_left(chalked)
  for word in chalked {
    if kept.has(word) {
      expect plain.figure(kept, word) != "spare"
    } else {
      expect plain.figure(chalked, word) == "spare"
    }
  }
}

// Generated lists are mostly too short to leave a choice of spares.
test "in crowded squares too, a press leaves what a plain player would" {
  set_time_limit(120s)
  at = each(0..syllabus.size)
  (secret, plain) = (syllabus[at].secret, PlainVisitor(syllabus[at].secret.phrase()))
  var dice = random.new(at)
  for count in 5..=12 {
    var words: List<Word> = Word.all
    dice.shuffle(edit words)
    expect after_a_press(secret, words[..count]) == plain.tidied(words[..count])
  }
}
