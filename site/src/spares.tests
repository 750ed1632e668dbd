// The button that rubs out the spare words.
import test_tabs { BrowserTab, css, open_tab, wait }
import ./helpers {
  behind_the_back_of, best_score, chalk, classic, figures, hats, spoken, squares, stars_left,
}

with test_tabs

const button = "Rub out spares"

const tidying_up: List<Text> = [
  "Tidying up? I shall forget whatever has gone.",
  "No matter. I still think:",
]

test "one press rubs out the spares, and is scored as a helped rub-out" {
  tab = open_tab("/?lesson=1")
  chalk(tab, "radar eel kitten ostrich")
  expect hats(tab) == 2 and not tab.is_visible(button)
  tab.click("Telescope")
  tab.click(button)
  expect squares(tab) == ["kitten", "ostrich"] and tab.texts(css(".tally")) == ["+3", "+3"]
  expect spoken(tab)[..2] == tidying_up
  expect hats(tab) == 3 and best_score(tab) == 2
  expect tab.is_visible("Helped") and tab.count(css(".rosette")) == 0
  expect tab.is_disabled(button)
}

test "“Rub out spares” works by keyboard before a success, and hands the focus to the telescope" {
  tab = open_tab(classic)
  tab.resize(1280, 720)
  chalk(tab, "apple balloon bell oboe frog")
  tab.click("Telescope")
  expect stars_left(tab) == "5" and figures(tab, "oboe frog") == ["spare", "+6"]
  tab.press("tab")
  expect tab.is_focused(button)
  tab.press(each("enter", "space"))
  expect squares(tab) == ["apple", "balloon", "bell", "frog"]
  expect stars_left(tab) == "5" and figures(tab, "frog") == ["+21"]
  expect spoken(tab) == tidying_up + ["A word is allowed if it has an L and I couldn't eat it."]
  expect best_score(tab) is none
  expect tab.is_focused("Telescope") and tab.attribute("Telescope", "aria-pressed") == "true"
  box = tab.bounding_box("Telescope")
  expect box.y >= 0.0 and box.y + box.height <= 720.0
}

test "holding Enter on “Rub out spares” leaves the telescope on" {
  tab = open_tab("/?lesson=1")
  chalk(tab, "radar eel kitten ostrich")
  tab.click("Telescope")
  tab.focus(button)
  tab.key_down("enter")
  tab.key_repeat("enter")
  tab.key_up("enter")
  expect squares(tab) == ["kitten", "ostrich"] and tab.is_disabled(button)
  tab.press("enter")
  expect not tab.is_visible(button)
}

test "“Rub out spares” is disabled while no word is spare, and goes with the telescope" {
  tab = open_tab(classic)
  tab.click("Telescope")
  expect tab.is_disabled(button)
  chalk(tab, "muffin sofa")
  expect tab.is_disabled(button)
  tab.click("Telescope")
  expect not tab.is_visible(button)
}

test "“Rub out spares” is one move, which is saved, and which another tab follows" {
  (tab, other) = (open_tab(classic), open_tab(classic))
  chalk(tab, "pizza muffin wig spinach tuba kettle balloon egg")
  expect hats(tab) == 1
  tab.click("Telescope")
  tab.click(button)
  wait(1s)
  kept: List<Text> = ["pizza", "muffin", "spinach", "kettle", "balloon", "egg"]
  for it in [tab, other] {
    expect squares(it) == kept and hats(it) == 2 and best_score(it) == 6
    expect it.is_enabled("Wash it all away") and not it.is_visible("Put them back")
  }

  expect not other.is_visible(button) and spoken(other)[1] == "Where was I? Ah, yes:"
  tab.reload()
  expect squares(tab) == kept and not tab.is_visible(button)
}

test "when two words are spare only because of each other, one stays, and so does the success" {
  tab = open_tab("/?lesson=1")
  chalk(tab, "banana acorn apple")
  tab.click("Telescope")
  expect figures(tab, "acorn apple") == ["spare", "spare"]
  tab.click(button)
  expect squares(tab) == ["banana", "acorn"] and hats(tab) == 3 and tab.is_disabled(button)
}

test "“Rub out spares” takes as many as can go together, and so costs no hat" {
  tab = open_tab(classic)
  chalk(tab, "snail spoon soup kettle frog parrot bell")
  tab.click("Telescope")
  tab.click(button)
  expect squares(tab) == ["kettle", "frog", "parrot", "bell"]
  expect tab.texts(css(".tally")) == ["+13", "+16", "+19", "+36"]
  expect hats(tab) == 3 and best_score(tab) == 4
  expect tab.is_visible("Helped") and tab.count(css(".rosette")) == 0
}

test "of two equal choices of spares, the one with the last word on which they differ goes" {
  tab = open_tab("/?lesson=1")
  chalk(tab, "window engine bee ant trumpet onion")
  tab.click("Telescope")
  tab.click(button)
  expect squares(tab) == ["bee", "ant"] and hats(tab) == 3
}

test "“Rub out spares” takes as many as it can before a success too" {
  tab = open_tab("/?lesson=2")
  chalk(tab, "acorn snail tuba toad goose otter")
  expect stars_left(tab) == "1"
  tab.click("Telescope")
  tab.click(button)
  expect squares(tab) == ["tuba", "toad", "goose"] and stars_left(tab) == "1"
  expect best_score(tab) is none
}

test "a tab that has missed a move takes only words that it showed as spare, and that still are" {
  (missed, kept, has_spares) = each(
    ("acorn", "banana apple", false),
    ("wig", "banana acorn wig", true),
    ("banana acorn apple", "", false),
  )

  tab = open_tab("/?lesson=1")
  chalk(tab, "banana acorn apple")
  tab.click("Telescope")
  behind_the_back_of(tab, it => chalk(it, missed))
  tab.click(button)
  expect squares(tab).join(" ") == kept and tab.is_enabled(button) == has_spares
  expect tab.is_focused("Telescope") and spoken(tab)[0] != tidying_up[0]
  if kept != "" { expect spoken(tab)[1] == "Where was I? Ah, yes:" }
}
