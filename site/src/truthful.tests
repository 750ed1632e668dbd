// Plays the page beside the plain game, which is told only the secret's phrase as the page shows
// it.
import random
import test_tabs { BrowserTab, css, open_tab, wait }
import ./helpers { chalk, figures, guess, hats, squares }
import ./rules/english { words_allowed }
import ./rules/plain_game { PlainVisitor }
import ./rules/words { Word }
import ./views/handwriting { caption_in, tick_or_cross_in, writing_in }

with test_tabs

fn secret_shown(tab: BrowserTab) -> Text { tab.texts(css(".secret strong")).join("") }

fn names(words: [Word]) -> List<Text> { words.map(word => Text(word.name)) }

fn expect_true_squares(tab: BrowserTab, chalked: [Word]) {
  allowed = words_allowed(secret_shown(tab))
  expect tab.texts(css(".heap.allowed .word")) == names(allowed)
  expect tab.texts(css(".heap.forbidden .word"))
    == names(Word.all.filter(word => not allowed.has(word)))
  expect squares(tab) == names(chalked)
  for at, word in chalked {
    (label, sign) = if allowed.has(word) { ("allowed", "✓") } else { ("forbidden", "✗") }
    square = ".court li:nth-child({at + 1}) .{label}"
    expect tick_or_cross_in(tab, square) == sign and writing_in(tab, square) == word.name
    expect tab.is_visible("Rub out {word.name}, {label}")
  }
}

fn expect_true_visitor(tab: BrowserTab, plain: PlainVisitor, chalked: [Word]) {
  expect guess(tab) == "A word is allowed {plain.guess(chalked)}."
  (allowed, guessed) = (words_allowed(secret_shown(tab)), words_allowed(plain.guess(chalked)))
  expect tab.texts(css(".word:has(.dot.mistaken)")).sorted()
    == names(Word.all.filter(word => allowed.has(word) != guessed.has(word)))
  expect tab.is_visible(css(".report")) == (allowed == guessed)
  if allowed != guessed {
    expect tab.texts(css(".notebook h2 strong"))
      == [plain.misunderstandings_left(chalked).with_commas()]
  }
}

table caption(is_allowed: Bool, is_guessed: Bool) -> Str {
  true  | true  => "hop"
  true  | false => "missed me"
  false | true  => "splosh"
  false | false => "skip"
}

fn expect_true_lane(tab: BrowserTab, guess_phrase: Str) {
  wait(8s)
  (allowed, guessed) = (words_allowed(secret_shown(tab)), words_allowed(guess_phrase))
  for place in 1..=5 {
    square = ".lane > :nth-child({place})"
    word = Word.from_name(writing_in(tab, "{square} .test-word")) else panic("it isn't a word")
    expect caption_in(tab, square) == caption(allowed.has(word), guessed.has(word))
  }

  expect tab.has_text(css(".apology"), "5 of 5 right.") == (allowed == guessed)
}

// Makes the same choice on the page and in `chalked`, which is what its squares should hold.
fn pick(tab: BrowserTab, edit chalked: List<Word>, word: Word) {
  chalk(tab, word.name)
  if chalked.has(word) {
    chalked.retain(other => other != word)
  } else if chalked.size < 12 {
    chalked.push(word)
  }
}

fn follow_hint(tab: BrowserTab, edit chalked: List<Word>) {
  tab.click("Hint")
  word = Word.from_name(tab.texts(css(".hinted")).join(" ")) else panic("one word should be ringed")
  pick(tab, edit chalked, word)
}

// A game takes seconds, so there's one seeded game for each lesson, and not hundreds.
test "through a game of random moves, the page tells the truth" {
  set_time_limit(120s)
  number = each(1..=12)
  var dice = random.new(number), chalked = List<Word>()
  tab = open_tab("/?lesson={number}")
  plain = PlainVisitor(secret_shown(tab))
  for _ in 0..24 {
    match dice.below(20) {
      0 => tab.reload()
      1 if not chalked.is_empty() => {
        tab.click("Wash it all away")
        chalked.clear()
      }
      2 | 3 if not chalked.is_empty() => {
        at = dice.below(chalked.size)
        tab.click(css(".court li:nth-child({at + 1}) .example"))
        _ = chalked.remove(at)
      }
      4 | 5 if tab.is_visible("Hint") => follow_hint(tab, edit chalked)
      else => pick(tab, edit chalked, Word.all[dice.below(Word.all.size)])
    }

    expect_true_squares(tab, chalked)
    expect_true_visitor(tab, plain, chalked)
  }

  expect_true_lane(tab, plain.guess(chalked))
}

// The blue marks are the mistakes that all those pressed in the list share, and there are no
// others.
fn expect_true_marks(tab: BrowserTab) {
  allowed = words_allowed(secret_shown(tab))
  pressed =
    tab.texts(css(".notebook [aria-pressed=true] .phrase")).map(phrase => words_allowed(phrase))
  marked = Word.all.filter(word => {
    not pressed.is_empty() and pressed.all(rule => rule.has(word) != allowed.has(word))
  })

  expect tab.texts(css(".word:has(.marked)")).sorted() == names(marked)
  expect tab.is_visible("No one word rules out all of these.")
    == (marked.is_empty() and not pressed.is_empty())
}

test "through a game of looking ahead, the list explains every blue mark" {
  set_time_limit(120s)
  number = each(1..=12)
  var dice = random.new(number), chalked = List<Word>()
  tab = open_tab("/?lesson={number}")
  for _ in 0..12 {
    if tab.is_visible(css(".notebook")) and dice.below(4) == 0 {
      tab.click(css("[aria-selected=false]"))
    }

    listed = tab.texts(css(".notebook li"))
    for _ in 0..min(listed.size, dice.below(3)) { tab.click(listed[dice.below(listed.size)]) }
    expect_true_marks(tab)

    // Chalking moves the list on, and rubbing out moves it back.
    is_going_back = not chalked.is_empty() and dice.below(5) < 2
    word = if is_going_back { chalked[0] } else { Word.all[dice.below(Word.all.size)] }
    pick(tab, edit chalked, word)
    expect_true_marks(tab)
    expect not tab.is_visible("Helped")
  }
}

test "through a game under the telescope, every word has its true figure" {
  set_time_limit(120s)
  number = each(2, 7, 12)
  var dice = random.new(number), chalked = List<Word>()
  tab = open_tab("/?lesson={number}")
  plain = PlainVisitor(secret_shown(tab))
  tab.click("Telescope")
  for _ in 0..20 {
    is_going_back = not chalked.is_empty() and dice.below(5) == 0
    pick(tab, edit chalked, if is_going_back { chalked[0] } else { Word.all[dice.below(60)] })
    expect figures(tab, names(Word.all).join(" ")) == Word.all.map(it => plain.figure(chalked, it))
    expect tab.texts(css(".tally")) == chalked.map(it => plain.figure(chalked, it))
  }
}

test "through a game of tidying up, each press takes the words that a plain player would" {
  set_time_limit(120s)
  number = each(2, 7, 12)
  var dice = random.new(number), chalked = List<Word>(), presses = 0
  tab = open_tab("/?lesson={number}")
  plain = PlainVisitor(secret_shown(tab))
  tab.click("Telescope")
  for _ in 0..6 {
    for _ in 0..4 { pick(tab, edit chalked, Word.all[dice.below(Word.all.size)]) }
    tidied = plain.tidied(chalked)
    expect tab.is_disabled("Rub out spares") == (tidied == chalked)
    if tidied == chalked { continue }
    tab.click("Rub out spares")
    (chalked, presses) = (tidied, presses + 1)
    expect squares(tab) == names(chalked) and not tab.texts(css(".tally")).has("spare")
    expect guess(tab) == "A word is allowed {plain.guess(chalked)}."
  }

  expect presses >= 3
}

// Follows the hints to the end, which should take just `fewest` words.
fn expect_taught_with(tab: BrowserTab, plain: PlainVisitor, fewest: Int) {
  expect tab.has_text(css(".goal"), "It can be done with {fewest}.")
  var chalked = List<Word>()
  for _ in 0..fewest {
    expect_true_visitor(tab, plain, chalked)
    follow_hint(tab, edit chalked)
  }

  expect_true_squares(tab, chalked)
  expect_true_visitor(tab, plain, chalked)
  expect_true_lane(tab, plain.guess(chalked))
  expect tab.texts(css(".score")) == ["Taught with {fewest} words. It can't be done with fewer."]
  expect hats(tab) == 3
}

test "each lesson shows its true fewest, and can be taught with that many" {
  set_time_limit(5m)
  tab = open_tab("/?lesson={each(1..=12)}")
  plain = PlainVisitor(secret_shown(tab))
  expect_taught_with(tab, plain, plain.fewest_words())
}

test "each of a run of made-up secrets shows its true fewest, and can be taught with that many" {
  set_time_limit(5m)
  tab = open_tab("/")
  var figures = List<Int>()
  for (first, joint, second) in [
    ("it has at least six letters", "and", "it has at least five letters"),
    ("it starts with a letter from N to Z", "or", "it starts with a letter from N to Z"),
    ("it has no R", "and", "it has a T"),
    ("it has an odd number of letters", "or", "it has a U"),
  ] {
    tab.click("Make up a secret")
    tab.type("First part", first)
    tab.type("Joining word", joint)
    tab.type("Second part", second)
    tab.click("Teach it")
    expect secret_shown(tab) == "if {first} {joint} {second}"
    plain = PlainVisitor(secret_shown(tab))
    fewest = plain.fewest_words()
    expect_taught_with(tab, plain, fewest)
    figures.push(fewest)
  }

  // They differ, so a figure that's fixed, or left over from the last secret, can't pass.
  expect figures == [2, 3, 4, 5]
}
