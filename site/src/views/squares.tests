import test_tabs { BrowserTab, css, open_tab, wait }
import ../helpers { behind_the_back_of, best_score, chalk, classic, guess, hats, spoken, squares }

with test_tabs

fn open_and_wash() -> BrowserTab {
  tab = open_tab(classic)
  chalk(tab, "muffin sofa")
  tab.click("Wash it all away")
  expect squares(tab) == [] and tab.is_enabled("Put them back")
  tab
}

test "washed words are put back in their order, with his guess and the best score" {
  tab = open_tab(classic)
  chalk(tab, "sofa attic bell igloo ant wig jam")
  guess_before = guess(tab)
  tab.click("Wash it all away")
  expect not tab.is_visible("Wash it all away") and tab.is_focused("Put them back")
  tab.click("Put them back")
  expect squares(tab).join(" ") == "sofa attic bell igloo ant wig jam"
  expect spoken(tab)
    == ["Jam. I hear that your traffic is made of it.", "Where was I? Ah, yes:", guess_before]
  expect hats(tab) == 1
  expect best_score(tab) == 5
  expect tab.is_enabled("Wash it all away") and not tab.is_visible("Put them back")
  tab.reload()
  expect squares(tab).size == 7
}

test "only the last wash can be undone, and not after leaving the lesson" {
  tab = open_and_wash()
  chalk(tab, "egg")
  tab.click("Wash it all away")
  tab.click("Put them back")
  expect squares(tab) == ["egg"]
  tab.click("Wash it all away")
  tab.click("Lesson 2: Seeing double")
  expect tab.is_disabled("Wash it all away")
  tab.click("Lesson 7: The playground classic")
  expect squares(tab) == [] and tab.is_disabled("Wash it all away")
}

test "a reload ends the offer to put words back" {
  tab = open_and_wash()
  tab.reload()
  expect tab.is_disabled("Wash it all away")
}

test "leaving the site ends the offer to put words back, even if the browser keeps the page" {
  tab = open_and_wash()
  tab.fire_event(css("body"), "pagehide")
  expect tab.is_disabled("Wash it all away")
}

test "a word that's chalked in any tab ends the offer to put words back, even if it's rubbed out" {
  (tab, other) = (open_and_wash(), open_tab(classic))
  expect other.is_disabled("Wash it all away")
  if each(true, false) { tab.hide() }
  chalk(other, "egg egg")
  tab.show()
  wait(1s)
  expect squares(tab) == [] and tab.is_disabled("Wash it all away")
  chalk(tab, "wig")
  tab.click("Wash it all away")
  chalk(tab, "egg egg")
  expect squares(tab) == [] and tab.is_disabled("Wash it all away")
}

test "a tab that has missed a word since its wash puts nothing back" {
  (picks, left) = each(("egg", "egg"), ("egg egg", ""))
  tab = open_and_wash()
  behind_the_back_of(tab, it => chalk(it, picks))
  tab.click("Put them back")
  expect squares(tab).join(" ") == left and not tab.is_visible("Put them back")
}

test "the offer to put words back outlasts a hint, and another tab's moves in another lesson" {
  tab = open_and_wash()
  tab.click("Hint")
  chalk(open_tab("/?lesson=2"), "wig")
  wait(1m)
  tab.click("Put them back")
  expect squares(tab) == ["muffin", "sofa"]
}

test "a wash can be undone whole, even if it took a word that the tab hadn't heard of" {
  tab = open_tab(classic)
  chalk(tab, "muffin")
  behind_the_back_of(tab, it => chalk(it, "sofa"))
  tab.click("Wash it all away")
  tab.click("Put them back")
  expect squares(tab) == ["muffin", "sofa"]
}

test "words can be put back when nothing can be saved" {
  tab = open_tab(classic)
  chalk(tab, "muffin")
  tab.set_storage_full(true)
  chalk(tab, "sofa")
  tab.click("Wash it all away")
  tab.click("Put them back")
  expect squares(tab) == ["muffin", "sofa"]
}
