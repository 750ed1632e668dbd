import test_tabs { css, open_tab }
import ../helpers { chalk, classic, guess, squares }

with test_tabs

test "the heading names the lesson, and adds the best score once there is one" {
  tab = open_tab("/?lesson=2")
  expect tab.texts(css(".secret h2")) == ["Lesson 2 · Seeing double"]
  tab.visit(classic)
  chalk(tab, "sofa attic bell igloo")
  expect tab.texts(css(".secret h2")) == ["Lesson 7 · The playground classic"]
  chalk(tab, "ant")
  expect tab.texts(css(".secret h2")) == ["Lesson 7 · The playground classic · Your best: 5 words"]
}

test "the words are sorted by the secret" {
  tab = open_tab(classic)
  expect tab.has_text(css(".goal"), "It can be done with 4.")
  expect tab.texts(css(".heap h3")) == ["12 allowed", "48 forbidden"]
  expect tab.texts(css(".allowed .word")).join(" ")
    == "attic balloon bell eel egg kitten muffin noon otter parrot spoon toot"
}

test "each word goes in the next square with its true label, and he guesses again" {
  tab = open_tab(classic)
  expect guess(tab) == "A word is allowed no matter what."
  chalk(tab, "muffin sofa")
  expect squares(tab) == ["muffin", "sofa"]
  expect tab.texts(css(".word[aria-pressed=true]")) == ["muffin", "sofa"]
  expect tab.is_visible("Rub out muffin, allowed") and tab.is_visible("Rub out sofa, forbidden")
  expect guess(tab) == "A word is allowed if I could eat it."
}

test "the words that he has wrong have yellow dots" {
  tab = open_tab(classic)
  expect tab.count(css(".forbidden .word.mistaken")) == 48
  expect tab.count(css(".allowed .word.mistaken")) == 0
  chalk(tab, "muffin sofa")
  expect tab.texts(css(".forbidden .word.mistaken")).join(" ")
    == "apple banana cheese jam onion pie pizza sausage soup spinach turnip"
  expect tab.texts(css(".allowed .word:not(.mistaken)")) == ["egg", "muffin"]
}

test "a word is rubbed out from its square or by choosing it again, and he forgets it" {
  tab = open_tab(classic)
  chalk(tab, "muffin sofa bell")
  tab.click("Rub out muffin, allowed")
  expect squares(tab) == ["sofa", "bell"]
  chalk(tab, "bell")
  expect squares(tab) == ["sofa"] and guess(tab) == "A word is allowed under no circumstances."
  tab.click("Wash it all away")
  expect squares(tab) == [] and tab.is_enabled("Put them back")
}

test "a thirteenth word is refused until there's room" {
  tab = open_tab(classic)
  chalk(tab, "acorn alarm ant apple banana banjo bee bib cactus cheese drum emu wig")
  expect squares(tab).size == 12 and not squares(tab).has("wig")
  expect tab.is_visible("Every square is full. Rub a word out to make room.")
  chalk(tab, "acorn wig")
  expect squares(tab).last() == "wig"
}
