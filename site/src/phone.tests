import test_tabs { BrowserTab, css, open_blank_tab, wait }
import ./helpers { best_score, chalk, figures, hats, squares }

with test_tabs

fn open_phone(address: Str, width: Int = 340, height: Int = 640) -> BrowserTab {
  tab = open_blank_tab()
  tab.add_touch_screen()
  tab.resize(width, height)
  tab.visit(address)
  tab
}

fn is_in_window(tab: BrowserTab, target: Str, height: Int) -> Bool {
  box = tab.bounding_box(target)
  box.y >= 0.0 and box.y + box.height <= F64(height)
}

// Whether a word is wholly between the scene and the notes.
fn is_in_plain_view(tab: BrowserTab, word: Str) -> Bool {
  (box, scene) = (tab.bounding_box(word), tab.bounding_box(css(".scene")))
  box.y >= scene.y + scene.height and box.y + box.height <= tab.bounding_box(css("aside")).y
}

test "the count, Hint and the telescope stay in view while the words scroll, even after a success" {
  set_time_limit(120s)
  (width, height) = each((320, 256), (340, 640), (760, 360), (760, 900))
  tab = open_phone("/?lesson=1", width, height)
  for (word, count) in [("acorn", "2"), ("sofa", "1"), ("wig", "0"), ("window", "0")] {
    tab.focus(word)
    tab.press("enter")
    expect tab.texts(css(".count strong")) == [count]
    for target in [css(".count"), "Hint", "Telescope"] { expect is_in_window(tab, target, height) }
  }
}

test "“Rub out spares” is in view with its whole label, and one tap tidies twelve squares" {
  set_time_limit(120s)
  (width, height) = each((340, 640), (320, 256), (760, 360))
  tab = open_phone("/?secret=has_o-and-vowel_pair", width, height)
  chalk(tab, "banjo ostrich cactus ant llama kitten cheese oboe bell spinach kazoo bee")
  tab.click("Hint")
  tab.click("Telescope")
  tab.focus("window")
  (button, word) = (tab.bounding_box("Rub out spares"), tab.bounding_box("window"))
  for target in ["Rub out spares", "Telescope"] { expect is_in_window(tab, target, height) }
  expect button.x >= 0.0 and button.x + button.width <= F64(width)
  expect not tab.overflows_horizontally("Rub out spares")
  others = tab.bounding_boxes(css(".aids > :not(.spares)"))
  expect not others.any(other => other.overlaps(button)) and not word.overlaps(button)

  tab.tap("Rub out spares")
  expect squares(tab) == ["banjo", "oboe", "kazoo", "bee"] and tab.bounding_box("window") == word
  expect hats(tab) == 3 and best_score(tab) == 4
  expect tab.is_focused("Telescope") and is_in_window(tab, "Telescope", height)
}

test "“Rub out spares” moves no other button, and never covers the word with the focus" {
  set_time_limit(120s)
  tab = open_phone("/?lesson=7", 320)
  chalk(tab, "sausage sofa")
  buttons = tab.bounding_boxes(css(".aids button"))
  tab.click("Telescope")
  tab.click("Hint")
  expect tab.bounding_boxes(css(".aids button:not(.spares)")) == buttons
  tab.focus("attic")
  while not tab.is_focused("window") {
    tab.press("tab")
    expect is_in_plain_view(tab, css(".word:focus"))
  }
}

test "the last lesson can be studied on a small phone" {
  set_time_limit(120s)
  tab = open_phone("/?lesson=12")
  tab.click("Telescope")
  tab.focus("wig")
  expect is_in_plain_view(tab, "wig") and figures(tab, "wig") == ["−1,168"]
  (word, figure) = (tab.bounding_box("wig"), tab.bounding_box(css(".word:focus .sighting")))
  expect figure.height >= 12.0 and not figure.overlaps(tab.bounding_box(css(".word:focus .chalk")))
  expect figure.x >= word.x and figure.y + figure.height <= word.y + word.height
  expect tab.texts(css(".count strong")) == ["2,328"] and not tab.is_visible(css(".notebook"))

  tab.tap("List")
  expect is_in_window(tab, css(".notebook"), 640) and tab.bounding_box("wig") == word
  tab.tap("Hardest to rule out")
  hardest = "if it has at most four letters or its vowels and consonants take turns (1 word)"
  expect tab.texts(css(".notebook li")).first() == hardest
  tab.tap(hardest)
  expect tab.texts(css(".word:has(.marked) .sr-only")) == ["banana"]
  tab.tap("List")
  expect not tab.is_visible(css(".notebook"))
    and tab.texts(css(".word:has(.marked) .sr-only")) == ["banana"]
}

test "the last word can be reached with the list open" {
  set_time_limit(120s)
  tab = open_phone("/?lesson=12", each(320, 520), 620)
  for control in ["List", "Hardest to rule out", "Hint"] { tab.click(control) }
  tab.focus("window")
  wait(100ms)
  expect is_in_plain_view(tab, "window")
}

test "on a small phone, every lesson opens with a whole row of words in view" {
  set_time_limit(120s)
  tab = open_phone("/?lesson={each(1..=12)}")
  (bar, words) = (tab.bounding_box(css("aside")), tab.bounding_boxes(css(".word")))
  expect tab.bounding_box(css(".masthead")).y == 0.0
  for word in words[..4] { expect word.y + word.height <= bar.y }
}

test "on a small phone, the captions are large enough to read, and each has its own room" {
  set_time_limit(120s)
  tab = open_phone("/?lesson=7")
  tab.set_frame_rate(4)
  chalk(tab, "muffin sofa")
  wait(8s)
  (scene, words) = (tab.bounding_box(css(".scene")), tab.bounding_boxes(css(".caption-word")))
  expect words.size == 7
  for at, word in words {
    // Capitals are about this tall in 12 px type.
    expect word.height >= 8.5 and word.y + word.height <= scene.y + scene.height - 4.0
    expect not words[..at].any(other => other.overlaps(word))
  }
}

test "the best score shows in full on a phone, clear of the squares and their button" {
  tab = open_phone("/?lesson=1", 320, 640)
  chalk(tab, "acorn alarm ant apple attic eel egg emu ewe owl oboe banana")
  expect best_score(tab) == 12 and not tab.has_text(css(".best"), "·")
  expect not tab.overflows_horizontally(css(".best"))
  best = tab.bounding_box(css(".best"))
  expect not tab.bounding_boxes(css(".court button")).any(button => button.overlaps(best))
}
