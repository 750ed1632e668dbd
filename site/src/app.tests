import test_tabs { css, open_tab, wait }
import ./helpers { chalk, classic, guess, hats, spoken, squares, stars_left }

with test_tabs

test "a newcomer teaches the first lesson and goes on to the second" {
  tab = open_tab("/")
  expect tab.texts(css(".secret strong")) == ["if it starts with a vowel"]
  chalk(tab, "banana")
  expect not tab.is_visible("Next lesson")
  chalk(tab, "acorn")
  expect tab.texts(css(".score")) == ["Taught with 2 words. It can't be done with fewer."]
  expect tab.is_visible("His rule is yours, word for word.")
  expect hats(tab) == 3 and tab.count(css(".day.risen")) == 1
  tab.click("Next lesson")
  expect tab.texts(css(".secret strong")) == ["if it has a double letter"]
  expect tab.texts(css("nav [aria-current]")) == ["2"]
  expect squares(tab) == [] and tab.count(css(".day.risen")) == 0
}

test "lesson 5 goes as README.md shows" {
  tab = open_tab("/?lesson=5")
  expect tab.texts(css(".secret strong"))
    == ["if it has at most four letters and it starts with a vowel"]
  expect stars_left(tab) == "69" and tab.has_text(css(".goal"), "It can be done with 3.")
  chalk(tab, "oboe")
  expect stars_left(tab) == "27"
  expect spoken(tab)[1..] == ["It's just as I thought:", "A word is allowed no matter what."]
  chalk(tab, "engine")
  expect stars_left(tab) == "8"
  expect spoken(tab)[1..]
    == ["Ah, silly me. Of course:", "A word is allowed if it has at most four letters."]
  chalk(tab, "toad")
  expect spoken(tab)[1..] == [
    "Oh! Now it dawns on me:",
    "A word is allowed if it has at most four letters and it starts with a vowel.",
  ]
  expect hats(tab) == 3 and tab.is_visible(css(".report .rosette"))
}

test "the last lesson leads on to making up a secret" {
  tab = open_tab("/?lesson=12")
  chalk(tab, "banana level engine alarm ant drum")
  expect hats(tab) == 3 and not tab.is_visible("Next lesson")
  tab.click("Now make up your own")
  expect tab.texts(css("dialog h2")) == ["Make up a secret"]
  tab.click("Cancel")
  expect tab.count(css("dialog")) == 0
  expect squares(tab).join(" ") == "banana level engine alarm ant drum"
}

test "a spare word costs a hat, and rubbing it out wins that back" {
  tab = open_tab(classic)
  chalk(tab, "sofa attic bell igloo ant")
  expect tab.texts(css(".score"))
    == ["Taught with 5 words. It can be done with 4. Rub some out and try again?"]
  expect hats(tab) == 2
  chalk(tab, "sofa")
  expect hats(tab) == 3
  chalk(tab, "ant")
  expect tab.count(css(".report")) == 0
}

test "a rule in his own words counts, if it agrees on every word" {
  tab = open_tab("/?lesson=9")
  chalk(tab, "bib radar engine alarm")
  expect guess(tab)
    == "A word is allowed if it starts and ends with the same letter and it wouldn't fit under my hat."
  expect tab.is_visible("He puts it his own way, but you two agree on all 60 words.")
}

test "another lesson starts afresh, with no hint and no test words done" {
  tab = open_tab("/")
  tab.click("Hint")
  wait(7s)
  expect tab.count(css(".hinted")) == 1 and tab.count(css(".passed")) == 5
  tab.click("Lesson 2: Seeing double")
  expect tab.count(css(".hinted")) == 0 and tab.count(css(".passed")) == 0
}

test "an address that names no lesson opens the first" {
  tab = open_tab(each("/?lesson=0", "/?lesson=13", "/?lesson=two", "/?lesson="))
  expect tab.texts(css("nav [aria-current]")) == ["1"]
}

test "an address's secret comes before its lesson, unless the secret is smudged" {
  tab = open_tab("/?lesson=5&secret=has_o")
  expect tab.texts(css(".secret h2, .secret strong")) == ["A secret of your own", "if it has an O"]
  expect tab.count(css("nav [aria-current]")) == 0
  tab.visit("/?lesson=5&secret=has_q")
  expect tab.texts(css("nav [aria-current]")) == ["5"]
  expect tab.is_visible("That link's secret is smudged, so here is a lesson instead.")
}

test "no run of clicks and reloads breaks the page" {
  set_time_limit(120s)
  open_tab(classic).run_random_steps(80)
}
