import test_tabs { BrowserTab, css, open_tab, wait }
import ../helpers { best_score, chalk, classic, figures, hats, spoken, squares, stars_left }

with test_tabs

test "the telescope says what each word would do to the count, and follows every move" {
  tab = open_tab(classic)
  chalk(tab, "muffin sofa")
  tab.click("Telescope")
  expect stars_left(tab) == "143"
  expect figures(tab, "turnip otter radar muffin sofa") == ["−119", "−97", "−18", "+293", "+59"]
  expect tab.texts(css(".tally")) == ["+293", "+59"]
  chalk(tab, "turnip")
  expect stars_left(tab) == "24"
  expect figures(tab, "turnip muffin sofa radar") == ["+119", "+260", "+4", "−1"]
  chalk(tab, "sofa")
  expect stars_left(tab) == "28"
  tab.click("Telescope")
  expect tab.count(css(".sighting")) == 0 and tab.texts(css(".tally")) == ["389 ★", "174 ★"]
}

test "after a success, the telescope shows which words are spare" {
  tab = open_tab("/?lesson=1")
  chalk(tab, "banana acorn apple")
  tab.click("Telescope")
  expect figures(tab, "banana acorn apple") == ["+2", "spare", "spare"]
  expect tab.count(css(".sighting")) == 3 and tab.texts(css(".tally")) == ["+2", "spare", "spare"]
  chalk(tab, "apple")
  expect figures(tab, "acorn") == ["+4"]
  expect hats(tab) == 3 and best_score(tab) == 2
  tab.click("Telescope")
  expect tab.count(css(".sighting")) == 0
}

test "the telescope has a figure for a word that there's no room to chalk" {
  tab = open_tab(classic)
  chalk(tab, "acorn alarm ant apple banana banjo bee bib cactus cheese drum emu")
  tab.click("Telescope")
  expect stars_left(tab) == "66" and figures(tab, "otter") == ["−52"]
  expect tab.is_disabled("Rub out spares")
  before = (squares(tab), stars_left(tab), spoken(tab))
  chalk(tab, "otter")
  expect tab.is_visible("Every square is full. Rub a word out to make room.")
  expect (squares(tab), stars_left(tab), spoken(tab)) == before
}

test "a screen reader gets the figures, on the words and on the squares" {
  tab = open_tab(classic)
  chalk(tab, "muffin sofa")
  tab.click("Telescope")
  expect tab.attribute("Telescope", "aria-pressed") == "true"
  expect tab.attribute("turnip", "aria-description")
    == "Chalking it would put out 119 stars. He has this word wrong."
  for target in ["muffin", "Rub out muffin, allowed"] {
    expect tab.attribute(target, "aria-description") == "Rubbing it out would bring back 293 stars."
  }

  tab.click("Telescope")
  expect tab.attribute("turnip", "aria-description") == "He has this word wrong."
  expect tab.attribute("Rub out muffin, allowed", "aria-description") is none
}

test "the figures follow another tab's move, and leave its telescope off" {
  (tab, other) = (open_tab(classic), open_tab(classic))
  tab.click("Telescope")
  chalk(other, "muffin sofa")
  wait(1s)
  expect figures(tab, "turnip sofa") == ["−119", "+59"] and other.count(css(".sighting")) == 0
}

type Opening = reloading | going_on | coming_back | waking_a_kept_page

test "the telescope is off whenever a lesson or a made-up secret is opened" {
  tab = open_tab(each(classic, "/?secret=has_o"))
  tab.click("Telescope")
  expect tab.count(css(".sighting")) == 60
  opening: Opening = each(Opening.all)
  match opening {
    :reloading => tab.reload()
    :going_on | :coming_back => tab.click("Lesson 2: Seeing double")
    :waking_a_kept_page => tab.fire_event(css("body"), "pagehide")
  }

  if opening == :coming_back { tab.back() }
  expect tab.attribute("Telescope", "aria-pressed") == "false" and tab.count(css(".sighting")) == 0
}
