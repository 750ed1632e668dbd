import ./court { square_count }
import ./misunderstandings { misunderstandings_of }
import ./plan { shortest_lesson }
import ./rule { has, lacks }
import ./syllabus { syllabus }

test "a link's code gives back the same secret" (secret: Rule) {
  expect secret_with_code(secret.code()) == if is_playable(secret) { some(secret) } else { none }
}

test "a code is refused if it's damaged, isn't about spelling, or leaves nothing to teach" {
  expect secret_with_code("double-and-not-vowel_last")
    == Rule.both(has(:double), lacks(:vowel_last))
  expect secret_with_code(
    each("", "double-and", "food", "double-or-noisy", "short-and-long", "even-or-not-even")
  ) is none
}

test "what a word means is no part of a secret, wherever it's put" {
  code = each("food", "animal", "small", "noisy")
  expect secret_with_code(each(code, "not-{code}", "{code}-or-double", "double-and-{code}")) is none
  expect spelling_clauses().size == 2 * 22
}

test "the lessons' own secrets are playable" {
  expect syllabus.all(topic => is_playable(topic.secret))
}

test "every secret that can be made up can be taught in the squares that there are" {
  set_time_limit(10m)
  clauses = spelling_clauses()
  for at, first in clauses {
    // Swapping the clauses allows the same words, and a clause joined to itself is just that
    // clause.
    for second in clauses[at..] {
      for secret in [Rule.both(first, second), Rule.either(first, second)] {
        expect shortest_lesson(misunderstandings_of(secret)).size <= square_count
      }
    }
  }
}
