import test_tabs { BrowserTab, css, open_blank_tab, wait }
import ./helpers { chalk, figures }

with test_tabs

fn open_phone(address: Str, width: Int = 340, height: Int = 640) -> BrowserTab {
  tab = open_blank_tab()
  tab.resize(width, height)
  tab.visit(address)
  tab
}

fn is_in_window(tab: BrowserTab, target: Str, height: Int) -> Bool {
  box = tab.bounding_box(target)
  box.y >= 0.0 and box.y + box.height <= F64(height)
}

// Whether a word is wholly between the scene and the notes.
fn is_in_plain_view(tab: BrowserTab, word: Str) -> Bool {
  (box, scene) = (tab.bounding_box(word), tab.bounding_box(css(".scene")))
  box.y >= scene.y + scene.height and box.y + box.height <= tab.bounding_box(css("aside")).y
}

test "the count, Hint and the telescope stay in view while the words scroll, even after a success" {
  set_time_limit(120s)
  (width, height) = each((320, 256), (340, 640), (760, 360), (760, 900))
  tab = open_phone("/?lesson=1", width, height)
  for (word, count) in [("acorn", "2"), ("sofa", "1"), ("wig", "0"), ("window", "0")] {
    tab.focus(word)
    tab.press("enter")
    expect tab.texts(css(".count strong")) == [count]
    for target in [css(".count"), "Hint", "Telescope"] { expect is_in_window(tab, target, height) }
  }
}

test "the last lesson can be studied on a small phone" {
  set_time_limit(120s)
  tab = open_phone("/?lesson=12")
  tab.click("Telescope")
  tab.focus("wig")
  expect is_in_plain_view(tab, "wig") and figures(tab, "wig") == ["−1,168"]
  (word, figure) = (tab.bounding_box("wig"), tab.bounding_box(css(".word:focus .sighting")))
  expect figure.height >= 12.0 and not figure.overlaps(tab.bounding_box(css(".word:focus .chalk")))
  expect figure.x >= word.x and figure.y + figure.height <= word.y + word.height
  expect tab.texts(css(".count strong")) == ["2,328"] and not tab.is_visible(css(".notebook"))

  tab.tap("List")
  expect is_in_window(tab, css(".notebook"), 640) and tab.bounding_box("wig") == word
  tab.tap("Hardest to rule out")
  hardest = "if it has at most four letters or its vowels and consonants take turns (1 word)"
  expect tab.texts(css(".notebook li")).first() == hardest
  tab.tap(hardest)
  expect tab.texts(css(".word:has(.studied) .sr-only")) == ["banana"]
  tab.tap("List")
  expect not tab.is_visible(css(".notebook"))
    and tab.texts(css(".word:has(.studied) .sr-only")) == ["banana"]
}

test "the last word can be reached with the list open" {
  set_time_limit(120s)
  tab = open_phone("/?lesson=12", each(320, 520), 620)
  for control in ["List", "Hardest to rule out", "Hint"] { tab.click(control) }
  tab.focus("window")
  wait(100ms)
  expect is_in_plain_view(tab, "window")
}
