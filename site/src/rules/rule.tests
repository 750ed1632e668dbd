import ./english { words_allowed }
import ./visitor { every_rule }

fn allowed_by(rule: Rule) -> Text {
  Word.all.filter(word => rule.allows(word)).map(word => word.name).join(" ")
}

test "\"and\" needs both clauses" {
  rule = Rule.both(has(:double), lacks(:vowel_last))
  expect rule.phrase() == "if it has a double letter and it ends in a consonant"
  expect allowed_by(rule) == "attic balloon bell eel egg kitten muffin noon otter parrot spoon toot"
  expect rule.fuss() == 2 + 3 + (1 + 1)
}

test "\"or\" is content with one clause, or with both" {
  rule = Rule.either(has(:mirror), has(:one_vowel))
  expect rule.phrase() == "if it reads the same backwards or it has just one vowel"
  expect allowed_by(rule)
    == "ant bell bib drum egg ewe frog jam level newt noon owl pup radar sock toot wig"
  expect rule.fuss() == 9 + 4 + 3
}

test "rules agree by the words that they allow, and not by their phrasing" {
  mirror = Rule.just(has(:mirror))
  expect mirror.agrees_with(:both(has(:same_ends), lacks(:long)))
  expect not mirror.agrees_with(:just(has(:same_ends)))
  expect Rule.anything.agrees_with(:either(has(:has_a), lacks(:has_a)))
}

test "every rule allows just the words that its phrase says it does" {
  set_time_limit(120s)
  rules = every_rule()
  expect rules.size == 2 + 52 + 2 * 52 * 52
  misleading = rules.filter(rule => {
    words_allowed(rule.phrase()) != Word.all.filter(word => rule.allows(word))
  })

  expect misleading.first().map(rule => rule.phrase()) is none
}

// A link or a save names a secret by its code, and the player knows it by its phrase.
test "no two rules have the same code, or the same phrase" {
  rules = every_rule()
  expect Set.of(rules.map(rule => rule.code())).size == rules.size
  expect Set.of(rules.map(rule => rule.phrase())).size == rules.size
}
