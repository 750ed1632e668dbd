import test_tabs { BrowserTab, css, open_tab, wait }
import ../helpers {
  behind_the_back_of, best_score, chalk, classic, figures, hats, spoken, squares, stars_left,
}

with test_tabs

test "the telescope says what each word would do to the count, and follows every move" {
  tab = open_tab(classic)
  chalk(tab, "muffin sofa")
  tab.click("Telescope")
  expect stars_left(tab) == "143"
  expect figures(tab, "turnip otter radar muffin sofa") == ["−119", "−97", "−18", "+293", "+59"]
  expect tab.texts(css(".tally")) == ["+293", "+59"]
  chalk(tab, "turnip")
  expect stars_left(tab) == "24"
  expect figures(tab, "turnip muffin sofa radar") == ["+119", "+260", "+4", "−1"]
  chalk(tab, "sofa")
  expect stars_left(tab) == "28"
  tab.click("Telescope")
  expect tab.count(css(".sighting")) == 0 and tab.texts(css(".tally")) == ["389 ★", "174 ★"]
}

test "after a success, the telescope shows which words are spare" {
  tab = open_tab("/?lesson=1")
  chalk(tab, "banana acorn apple")
  tab.click("Telescope")
  expect figures(tab, "banana acorn apple") == ["+2", "spare", "spare"]
  expect tab.count(css(".sighting")) == 3 and tab.texts(css(".tally")) == ["+2", "spare", "spare"]
  chalk(tab, "apple")
  expect figures(tab, "acorn") == ["+4"]
  expect hats(tab) == 3 and best_score(tab) == 2
  tab.click("Telescope")
  expect tab.count(css(".sighting")) == 0
}

test "the telescope has a figure for a word that there's no room to chalk" {
  tab = open_tab(classic)
  chalk(tab, "acorn alarm ant apple banana banjo bee bib cactus cheese drum emu")
  tab.click("Telescope")
  expect stars_left(tab) == "66" and figures(tab, "otter") == ["−52"]
  expect tab.is_disabled("Rub out spares")
  before = (squares(tab), stars_left(tab), spoken(tab))
  chalk(tab, "otter")
  expect tab.is_visible("Every square is full. Rub a word out to make room.")
  expect (squares(tab), stars_left(tab), spoken(tab)) == before
}

test "a screen reader gets the figures, on the words and on the squares" {
  tab = open_tab(classic)
  chalk(tab, "muffin sofa")
  tab.click("Telescope")
  expect tab.attribute("Telescope", "aria-pressed") == "true"
  expect tab.attribute("turnip", "aria-description")
    == "Chalking it would put out 119 stars. He has this word wrong."
  for target in ["muffin", "Rub out muffin, allowed"] {
    expect tab.attribute(target, "aria-description") == "Rubbing it out would bring back 293 stars."
  }

  tab.click("Telescope")
  expect tab.attribute("turnip", "aria-description") == "He has this word wrong."
  expect tab.attribute("Rub out muffin, allowed", "aria-description") is none
}

test "the figures follow another tab's move, and leave its telescope off" {
  (tab, other) = (open_tab(classic), open_tab(classic))
  tab.click("Telescope")
  chalk(other, "muffin sofa")
  wait(1s)
  expect figures(tab, "turnip sofa") == ["−119", "+59"] and other.count(css(".sighting")) == 0
}

type Opening = reloading | going_on | coming_back | waking_a_kept_page

test "the telescope is off whenever a lesson or a made-up secret is opened" {
  tab = open_tab(each(classic, "/?secret=has_o"))
  tab.click("Telescope")
  expect tab.count(css(".sighting")) == 60
  opening: Opening = each(Opening.all)
  match opening {
    :reloading => tab.reload()
    :going_on | :coming_back => tab.click("Lesson 2: Seeing double")
    :waking_a_kept_page => tab.fire_event(css("body"), "pagehide")
  }

  if opening == :coming_back { tab.back() }
  expect tab.attribute("Telescope", "aria-pressed") == "false" and tab.count(css(".sighting")) == 0
}

const spares_button = "Rub out spares"

const tidying_up: List<Text> = [
  "Tidying up? I shall forget whatever has gone.",
  "No matter. I still think:",
]

test "one press rubs out the spares, and is scored as a helped rub-out" {
  tab = open_tab("/?lesson=1")
  chalk(tab, "radar eel kitten ostrich")
  expect hats(tab) == 2 and not tab.is_visible(spares_button)
  tab.click("Telescope")
  tab.click(spares_button)
  expect squares(tab) == ["kitten", "ostrich"] and tab.texts(css(".tally")) == ["+3", "+3"]
  expect spoken(tab)[..2] == tidying_up
  expect hats(tab) == 3 and best_score(tab) == 2
  expect tab.is_visible("Helped") and tab.count(css(".rosette")) == 0
  expect tab.is_disabled(spares_button)
}

test "“Rub out spares” works by keyboard before a success, and hands the focus to the telescope" {
  tab = open_tab(classic)
  tab.resize(1280, 720)
  chalk(tab, "apple balloon bell oboe frog")
  tab.click("Telescope")
  expect stars_left(tab) == "5" and figures(tab, "oboe frog") == ["spare", "+6"]
  tab.press("tab")
  expect tab.is_focused(spares_button)
  tab.press(each("enter", "space"))
  expect squares(tab) == ["apple", "balloon", "bell", "frog"]
  expect stars_left(tab) == "5" and figures(tab, "frog") == ["+21"]
  expect spoken(tab) == tidying_up + ["A word is allowed if it has an L and I couldn't eat it."]
  expect best_score(tab) is none
  expect tab.is_focused("Telescope") and tab.attribute("Telescope", "aria-pressed") == "true"
  box = tab.bounding_box("Telescope")
  expect box.y >= 0.0 and box.y + box.height <= 720.0
}

test "holding Enter on “Rub out spares” leaves the telescope on" {
  tab = open_tab("/?lesson=1")
  chalk(tab, "radar eel kitten ostrich")
  tab.click("Telescope")
  tab.focus(spares_button)
  tab.key_down("enter")
  tab.key_repeat("enter")
  tab.key_up("enter")
  expect squares(tab) == ["kitten", "ostrich"] and tab.is_disabled(spares_button)
  tab.press("enter")
  expect not tab.is_visible(spares_button)
}

test "“Rub out spares” is disabled while no word is spare, and goes with the telescope" {
  tab = open_tab(classic)
  tab.click("Telescope")
  expect tab.is_disabled(spares_button)
  chalk(tab, "muffin sofa")
  expect tab.is_disabled(spares_button)
  tab.click("Telescope")
  expect not tab.is_visible(spares_button)
}

test "“Rub out spares” is one move, which is saved, and which another tab follows" {
  (tab, other) = (open_tab(classic), open_tab(classic))
  chalk(tab, "pizza muffin wig spinach tuba kettle balloon egg")
  expect hats(tab) == 1
  tab.click("Telescope")
  tab.click(spares_button)
  wait(1s)
  kept: List<Text> = ["pizza", "muffin", "spinach", "kettle", "balloon", "egg"]
  for it in [tab, other] {
    expect squares(it) == kept and hats(it) == 2 and best_score(it) == 6
    expect it.is_enabled("Wash it all away") and not it.is_visible("Put them back")
  }

  expect not other.is_visible(spares_button) and spoken(other)[1] == "Where was I? Ah, yes:"
  tab.reload()
  expect squares(tab) == kept and not tab.is_visible(spares_button)
}

test "when two words are spare only because of each other, one stays, and so does the success" {
  tab = open_tab("/?lesson=1")
  chalk(tab, "banana acorn apple")
  tab.click("Telescope")
  expect figures(tab, "acorn apple") == ["spare", "spare"]
  tab.click(spares_button)
  expect squares(tab) == ["banana", "acorn"] and hats(tab) == 3 and tab.is_disabled(spares_button)
}

test "“Rub out spares” takes as many as can go together, and so costs no hat" {
  tab = open_tab(classic)
  chalk(tab, "snail spoon soup kettle frog parrot bell")
  tab.click("Telescope")
  tab.click(spares_button)
  expect squares(tab) == ["kettle", "frog", "parrot", "bell"]
  expect tab.texts(css(".tally")) == ["+13", "+16", "+19", "+36"]
  expect hats(tab) == 3 and best_score(tab) == 4
  expect tab.is_visible("Helped") and tab.count(css(".rosette")) == 0
}

test "of two equal choices of spares, the one with the last word on which they differ goes" {
  tab = open_tab("/?lesson=1")
  chalk(tab, "window engine bee ant trumpet onion")
  tab.click("Telescope")
  tab.click(spares_button)
  expect squares(tab) == ["bee", "ant"] and hats(tab) == 3
}

test "“Rub out spares” takes as many as it can before a success too" {
  tab = open_tab("/?lesson=2")
  chalk(tab, "acorn snail tuba toad goose otter")
  expect stars_left(tab) == "1"
  tab.click("Telescope")
  tab.click(spares_button)
  expect squares(tab) == ["tuba", "toad", "goose"] and stars_left(tab) == "1"
  expect best_score(tab) is none
}

test "a tab that has missed a move takes only words that it showed as spare, and that still are" {
  (missed, kept, has_spares) = each(
    ("acorn", "banana apple", false),
    ("wig", "banana acorn wig", true),
    ("banana acorn apple", "", false),
  )

  tab = open_tab("/?lesson=1")
  chalk(tab, "banana acorn apple")
  tab.click("Telescope")
  behind_the_back_of(tab, it => chalk(it, missed))
  tab.click(spares_button)
  expect squares(tab).join(" ") == kept and tab.is_enabled(spares_button) == has_spares
  expect tab.is_focused("Telescope") and spoken(tab)[0] != tidying_up[0]
  if kept != "" { expect spoken(tab)[1] == "Where was I? Ah, yes:" }
}
