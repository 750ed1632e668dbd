import test_tabs { css, open_tab, wait }
import ./helpers { chalk, classic, guess, hats, squares }

with test_tabs

test "a newcomer teaches the first lesson and goes on to the second" {
  tab = open_tab("/")
  expect tab.texts(css(".secret strong")) == ["if it starts with a vowel"]
  chalk(tab, "banana")
  expect not tab.is_visible("Next lesson")
  chalk(tab, "acorn")
  expect tab.texts(css(".score")) == ["Taught with 2 words. It can't be done with fewer."]
  expect tab.is_visible("His rule is yours, word for word.")
  expect hats(tab) == 3 and tab.count(css(".day.risen")) == 1
  tab.click("Next lesson")
  expect tab.texts(css(".secret strong")) == ["if it has a double letter"]
  expect tab.texts(css("nav [aria-current]")) == ["2"]
  expect squares(tab) == [] and tab.count(css(".day.risen")) == 0
}

test "a spare word costs a hat, and rubbing it out wins that back" {
  tab = open_tab(classic)
  chalk(tab, "sofa attic bell igloo ant")
  expect tab.texts(css(".score"))
    == ["Taught with 5 words. It can be done with 4. Rub some out and try again?"]
  expect hats(tab) == 2
  chalk(tab, "sofa")
  expect hats(tab) == 3
  chalk(tab, "ant")
  expect tab.count(css(".report")) == 0
}

test "a rule in his own words counts, if it agrees on every word" {
  tab = open_tab("/?lesson=9")
  chalk(tab, "bib radar engine alarm")
  expect guess(tab)
    == "A word is allowed if it starts and ends with the same letter and it wouldn't fit under my hat."
  expect tab.is_visible("He puts it his own way, but you two agree on all 60 words.")
}

test "another lesson starts afresh, with no hint and no test words done" {
  tab = open_tab("/")
  tab.click("Hint")
  wait(7s)
  expect tab.count(css(".hinted")) == 1 and tab.count(css(".passed")) == 5
  tab.click("Lesson 2: Seeing double")
  expect tab.count(css(".hinted")) == 0 and tab.count(css(".passed")) == 0
}

test "an address that names no lesson opens the first" {
  tab = open_tab(each("/?lesson=0", "/?lesson=13", "/?lesson=two", "/?lesson="))
  expect tab.texts(css("nav [aria-current]")) == ["1"]
}

test "no run of clicks and reloads breaks the page" {
  set_time_limit(120s)
  open_tab(classic).run_random_steps(80)
}
