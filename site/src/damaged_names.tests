// Damage to a name in the save.
import test_tabs { BrowserTab, css, open_tab, wait }
import ./helpers {
  best_score, chalk, classic, damaged_lesson_notice, damaged_save_notice, hats_on_links,
  hats_on_own_link, squares,
}

with test_tabs

// Wins lesson 7 and then lesson 1, which is saved after it. Another tab then changes the name's
// last letter to z, but not in lesson 7.
fn after_damage_to(name: Str, is_heard: Bool = true) -> BrowserTab {
  tab = open_tab(classic)
  chalk(tab, "attic bell igloo ant")
  tab.click("Lesson 1: First steps")
  chalk(tab, "banana acorn")
  save = tab.stored(:local, "hopscotch") else panic("the moves should have been saved")
  from = if name == "slates" { 0 } else { save.find_bytes(`"vowel_first"`) else panic("it's won") }
  damaged = save[from..].replace("\"{name}\"", "\"{name[..name.size - 1]}z\"")
  tab.store(:local, "hopscotch", "{save[..from]}{damaged}", is_heard: is_heard)
  wait(1s)
  tab
}

fn hats_and_rosettes(tab: BrowserTab) -> (Int, Int) {
  (hats_on_links(tab), tab.count(css("nav .rosette")))
}

const lesson_names: List<Text> = ["vowel_first", "court", "best", "has_rosette"]

test "a page that's open when a name is damaged keeps everything, and its next move saves it" {
  tab = after_damage_to(each(["slates"] + lesson_names), is_heard: each(true, false))
  expect squares(tab) == ["banana", "acorn"] and hats_and_rosettes(tab) == (6, 2)
  chalk(tab, "wig")
  expect tab.count(css(".toast")) == 0
  tab.reload()
  expect squares(tab) == ["banana", "acorn", "wig"] and best_score(tab) == 2
  expect hats_and_rosettes(tab) == (6, 2) and tab.count(css(".toast")) == 0
  tab.visit(classic)
  expect squares(tab) == ["attic", "bell", "igloo", "ant"]
}

test "a page that's opened after the save's own name was damaged says that it starts afresh" {
  tab = after_damage_to("slates")
  tab.reload()
  wait(1m)
  expect tab.is_visible(damaged_save_notice) and tab.count(css(".toast")) == 1
  expect squares(tab) == [] and hats_and_rosettes(tab) == (0, 0)
}

test "a page that's opened after a name in one lesson was damaged says so, and keeps the other" {
  tab = after_damage_to(each(lesson_names))
  tab.reload()
  wait(1m)
  expect tab.is_visible(damaged_lesson_notice) and tab.count(css(".toast")) == 1
  expect squares(tab) == [] and hats_and_rosettes(tab) == (3, 1)
  tab.visit(classic)
  expect squares(tab) == ["attic", "bell", "igloo", "ant"]
  expect hats_on_own_link(tab) == 3 and tab.is_visible("All by yourself!")
}
