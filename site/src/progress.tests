// What the browser keeps when all goes well. damage.tests and crash.tests have the rest.
import test_tabs { css, open_blank_tab, open_tab, wait }
import ./helpers { best_score, chalk, classic, guess, hats_on_links, hats_on_own_link, squares }
import ./rules/fixtures { save_text }
import ./rules/syllabus { syllabus }

with test_tabs

test "each lesson keeps its own squares, through a reload and the Back button" {
  tab = open_tab(classic)
  chalk(tab, "muffin sofa")
  tab.click("Lesson 2: Seeing double")
  expect squares(tab) == []
  chalk(tab, "wig")
  tab.reload()
  expect squares(tab) == ["wig"]
  tab.back()
  expect squares(tab) == ["muffin", "sofa"] and guess(tab) == "A word is allowed if I could eat it."
}

test "the best score outlasts a worse try, and shows as hats on the lesson's link" {
  tab = open_tab(classic)
  chalk(tab, "sofa attic bell igloo")
  expect best_score(tab) is none and tab.count(css("nav .hats")) == 0
  chalk(tab, "ant wig jam")
  tab.click("Wash it all away")
  expect best_score(tab) == 5
  expect hats_on_links(tab) == 2 and hats_on_own_link(tab) == 2
}

test "a returning player starts at the first lesson that's still to teach" {
  tab = open_tab("/")
  chalk(tab, "banana acorn")
  expect tab.texts(css("nav [aria-current]")) == ["1"]
  expect open_tab("/").texts(css("nav [aria-current]")) == ["2"]
}

test "a player who has taught every lesson starts at the first, with each one's hats on its link" {
  tab = open_blank_tab()
  save = save_text(syllabus.map(topic => (topic.secret.code(), `{"best":6}`)))
  tab.store(:local, "hopscotch", save)
  tab.visit("/")
  expect tab.texts(css("nav [aria-current]")) == ["1"]
  expect List.filled_by(12, at => tab.count(css("nav a:nth-child({at + 1}) .earned")))
    == [1, 1, 1, 1, 1, 1, 2, 2, 2, 2, 2, 3]
}

test "two tabs chalk on the same pavement, and lose none of each other's words" {
  (one, other) = (open_tab(classic), open_tab(classic))
  chalk(one, "muffin")
  chalk(other, "sofa")
  chalk(one, "bell")
  wait(1s)
  expect squares(one) == ["muffin", "sofa", "bell"] and squares(other) == squares(one)
}

test "the game can be played when nothing can be saved" {
  tab = open_tab("/")
  tab.set_storage_full(true)
  chalk(tab, "banana acorn")
  expect tab.is_visible("Next lesson")
}
