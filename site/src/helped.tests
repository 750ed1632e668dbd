// When the page shows "Helped", and what help has to leave alone.
import test_tabs { BrowserTab, css, open_tab, wait }
import ./helpers { behind_the_back_of, chalk, classic, spoken, squares }

with test_tabs

test "a hint's help lasts through a reload, goes with a wash, and is put back with the words" {
  tab = open_tab(classic)
  chalk(tab, "attic")
  expect not tab.is_visible("Helped")
  tab.click("Hint")
  tab.reload()
  expect tab.is_visible("Helped")
  tab.click("Wash it all away")
  expect not tab.is_visible("Helped")
  tab.click("Put them back")
  expect tab.is_visible("Helped")
}

test "emptying the squares ends the help only if the telescope is off" {
  tab = open_tab(classic)
  chalk(tab, "attic")
  tab.click("Telescope")
  tab.click(each("attic", "Wash it all away"))
  tab.click("Telescope")
  chalk(tab, "wig ant wig")
  expect tab.is_visible("Helped")
  chalk(tab, "ant")
  expect not tab.is_visible("Helped")
}

test "unhelped words are put back unhelped, unless there was help in between" {
  aid = each("", "Hint", "Telescope")
  tab = open_tab(classic)
  chalk(tab, "attic")
  tab.click("Wash it all away")
  if aid != "" { tab.double_click(aid) }
  tab.click("Put them back")
  expect squares(tab) == ["attic"] and tab.is_visible("Helped") == (aid != "")
}

test "another tab's wash ends the help, until the next move under the telescope" {
  (tab, other) = (open_tab(classic), open_tab(classic))
  tab.click("Telescope")
  chalk(tab, "attic")
  wait(1s)
  other.click("Wash it all away")
  wait(1s)
  expect not tab.is_visible("Helped") and not other.is_visible("Helped")
  chalk(tab, "bell")
  wait(1s)
  expect tab.is_visible("Helped") and other.is_visible("Helped")
}

test "a tab that has missed some help doesn't write over it" {
  tab = open_tab(classic)
  chalk(tab, "attic")
  behind_the_back_of(tab, it => {
    it.click("Wash it all away")
    it.click("Hint")
  })

  // The last two find the squares already empty, so they don't empty them.
  tab.click(each("bell", "attic", "Wash it all away"))
  expect tab.is_visible("Helped")
}

test "a tab that has missed a word doesn't lose it by asking for a hint, and the hint allows for it" {
  tab = open_tab("/?lesson=1")
  behind_the_back_of(tab, it => chalk(it, "acorn"))
  tab.click("Hint")
  expect squares(tab) == ["acorn"] and tab.texts(css(".hint")) == ["Try chalking BANANA."]
}

test "an old hint doesn't come back once the help has gone" {
  tab = open_tab(classic)
  tab.click("Hint")
  expect tab.count(css(".hinted")) == 1
  chalk(tab, "wig wig")
  expect not tab.is_visible("Helped")
  expect tab.count(css(".hinted")) == 0 and not tab.has_text(css(".aids"), "Try chalking")
}

test "help is shown even when nothing can be saved" {
  tab = open_tab(classic)
  tab.set_storage_full(true)
  tab.click("Hint")
  expect tab.count(css(".hinted")) == 1
  chalk(tab, "attic")
  expect tab.is_visible("Helped")
}

const first_listed = css(".notebook li:first-child button")

// The squares, all that he says, the best score and the offer.
fn game_in(tab: BrowserTab) -> List<Text> {
  squares(tab) + spoken(tab) + tab.texts(css(".apology, .best, .court > button"))
}

test "help, lists and picks in either tab leave the game as it was" {
  (tab, other) = (open_tab(classic), open_tab(classic))
  chalk(tab, "sofa attic bell igloo ant ant")
  tab.click(each("egg", "sofa", "Wash it all away"))
  wait(8s)
  before = game_in(tab)
  helper = if each(true, false) { tab } else { other }
  for control in ["Hint", "Telescope", "Hardest to rule out", first_listed, "Telescope"] {
    helper.click(control)
    wait(100ms)
    expect game_in(tab) == before and tab.is_visible("Helped")
  }
}
