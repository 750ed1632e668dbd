import test_tabs { BrowserTab, css, open_tab, wait }
import ./helpers { best_score, chalk, classic }

with test_tabs

test "the page fits the window, and no square lies on another" {
  set_time_limit(120s)
  tab = open_tab("/?lesson=9")
  tab.resize(each(340, 700, 900, 1280), 800)
  chalk(tab, "sausage trumpet")
  expect not tab.overflows_horizontally(css("html"))
  boxes = List.filled_by(12, at => tab.bounding_box(css(".court li:nth-child({at + 1})")))
  for at, box in boxes {
    for other in boxes[..at] {
      expect (box.x - other.x).abs() > box.width - 1.0 or (box.y - other.y).abs() > box.height - 1.0
    }
  }
}

test "on a phone, the visitor and the report stay in view, and the next lesson starts at the top" {
  set_time_limit(120s)
  tab = open_tab("/")
  tab.resize(390, 700)
  chalk(tab, "acorn banana wig")
  expect tab.bounding_box(css(".masthead")).y < 0.0
  expect tab.bounding_box(css(".scene")).y == 0.0
  expect tab.bounding_box("Next lesson").y < 660.0
  tab.click("Next lesson")
  wait(1s)
  expect tab.bounding_box(css(".masthead")).y == 0.0
}

test "in a narrow window, Tab doesn't go to a word that's under the report" {
  set_time_limit(120s)
  tab = open_tab("/")
  tab.resize(700, 700)
  chalk(tab, "banana acorn wig")
  tab.focus("Lesson 1: First steps")
  while not tab.is_focused("acorn") { tab.press("tab") }
  expect not tab.bounding_box("acorn").overlaps(tab.bounding_box(css("aside")))
}

// Goes through the squares and words with `key`, and expects each to be in plain view in its turn.
fn expect_focus_in_view(tab: BrowserTab, key: Str, window_height: Int) {
  for _ in 1..tab.count(css(".court button, .word")) {
    tab.press(key)
    box = tab.bounding_box(css(".court :focus, .word:focus"))
    expect box.y > -1.0 and box.y + box.height < F64(window_height) + 1.0
    expect not tab.bounding_boxes(css(".scene, aside")).any(cover => cover.overlaps(box))
  }
}

test "whichever square or word has the focus is in view, even beside the tallest report" {
  set_time_limit(120s)
  (width, height) = each((320, 256), (640, 360), (320, 620), (520, 620), (900, 620), (1640, 900))
  tab = open_tab("/?secret=same_ends-and-not-one_vowel")
  chalk(tab, "bib radar engine alarm wig sofa ant bee eel egg jam sausage")
  tab.click("Hint")
  tab.resize(width, height)
  expect tab.is_visible(css(".report"))
  tab.focus("Rub out bib, forbidden")
  expect_focus_in_view(tab, "tab", height)
  expect_focus_in_view(tab, "shift+tab", height)
}

// Where an element's middle is on the page, however that's scrolled.
fn places_of(tab: BrowserTab, target: Str) -> List<(F64, F64)> {
  page = tab.bounding_box(css(".page"))
  tab.bounding_boxes(target).map(box => {
    ((box.x + box.width / 2.0 - page.x).round(), (box.y + box.height / 2.0 - page.y).round())
  })
}

test "the words stay where they are as the best score appears" {
  set_time_limit(120s)
  tab = open_tab(classic)
  tab.resize(each(340, 390, 768), 800)
  start = places_of(tab, "ant")
  for move in ["attic", "bell", "igloo", "ant", "Wash it all away", "Put them back"] {
    tab.click(move)
    expect places_of(tab, "ant") == start
  }
}

// Phones, a spread of larger windows, and both sides of each width at which the layout changes.
const widths = [320, 360, 412, 480, 600, 601, 760, 761, 900, 1100, 1101, 1170, 1240, 1241, 1640]

// The page's height counts too. If it shrinks, a window that's scrolled to the end scrolls back,
// and if it grows, a scroll bar may push the words aside.
data Layout { words: List<(F64, F64)>, page_height: F64 }

fn layout_at(tab: BrowserTab, width: Int) -> Layout {
  tab.resize(width, 900)
  Layout { words: places_of(tab, css(".word")), page_height: tab.bounding_box(css(".page")).height }
}

// Once he has finished hopping, the layouts are as they were, and what he says fits the scene.
fn expect_steady_at_every_width(tab: BrowserTab, at_first: [Layout]) {
  wait(8s)
  for at, width in widths {
    expect (width, layout_at(tab, width)) == (width, at_first[at])
    (scene, bubble) = (tab.bounding_box(css(".scene")), tab.bounding_box(css(".bubble")))
    expect scene.y <= bubble.y and bubble.y + bubble.height <= scene.y + scene.height
  }
}

// A search of random games found the first two, for a tall notebook and a long-winded guess. The
// others have a long heading and a tall report, and a best score that goes from none to 12 to 11.
table Game | address: Str                        | rounds: Str {
  notebook | "/?secret=not-zigzag-or-mirror"     | "emu toot onion bib pup oboe sock puddle parrot jam turnip, toot"
  bubble   | "/?secret=not-zigzag-and-not-early" | "egg sock puddle banana wig sofa toad balloon, puddle"
  heading  | "/?lesson=9"                        | "bib radar engine, alarm, bib"
  best     | "/?lesson=1"                        | "acorn alarm ant apple attic eel egg emu ewe owl oboe banana, ant"
}

test "at every width, no move shifts a word, and what he says fits the scene" {
  set_time_limit(120s)
  game = each(Game.all)
  tab = open_tab(game.address)
  tab.set_frame_rate(4)
  at_first = widths.map(width => layout_at(tab, width))
  for round in game.rounds.split(',').list() + ["Wash it all away", "Put them back"] {
    if round is "Wash it all away" | "Put them back" { tab.click(round) } else { chalk(tab, round) }
    if tab.is_visible("Hint") { tab.click("Hint") }
    expect_steady_at_every_width(tab, at_first)
  }
}

test "the telescope, the lists, “Helped” and a rosette shift no word" {
  set_time_limit(120s)
  width = each(320, 601, 761, 1101, 1280)
  (address, words) =
    each(("/?lesson=1", "banana acorn"), ("/?secret=not-zigzag-or-mirror", "emu toot"))
  tab = open_tab(address)
  tab.set_frame_rate(4)
  at_first = layout_at(tab, width)
  letters = places_of(tab, css(".word .chalk"))
  chalk(tab, words)
  expect layout_at(tab, width) == at_first
  expect tab.is_visible("All by yourself!") == (address == "/?lesson=1")
  for control in ["Telescope", "List", "Hardest to rule out", "Hint", "Telescope"] {
    if tab.is_visible(control) { tab.click(control) }
    expect tab.is_visible("Helped") and layout_at(tab, width) == at_first
    expect places_of(tab, css(".word .chalk")) == letters
  }
}

test "at every width, “Rub out spares” shifts no word, and what he says fits the scene" {
  set_time_limit(120s)
  tab = open_tab("/?secret=not-zigzag-and-not-early")
  tab.set_frame_rate(4)
  at_first = widths.map(width => layout_at(tab, width))
  chalk(tab, "egg sock banana wig sofa toad balloon pup")
  tab.click("Telescope")
  tab.click("Rub out spares")
  expect_steady_at_every_width(tab, at_first)
}

test "the longest best score fits the room that's kept for it" {
  tab = open_tab("/?lesson=1")
  chalk(tab, "acorn alarm ant apple attic eel egg emu ewe owl oboe banana")
  expect best_score(tab) == 12
  expect not tab.overflows_horizontally(css(".best"))
}

test "the bubble's tail reaches from the bubble to him, at the start and at the finish" {
  set_time_limit(120s)
  width = each(340, 760, 761, 1280)
  tab = open_tab(classic)
  tab.set_frame_rate(4)
  tab.resize(width, 800)
  for time in [500ms, 8s] {
    wait(time)
    (tail, head) = (tab.bounding_box(css(".tail")), tab.bounding_box(css(".hopper .skin")))
    expect tail.overlaps(tab.bounding_box(css(".bubble")))
    if width <= 760 {
      expect head.x < tail.x + tail.width / 2.0 < head.x + head.width
      expect head.y - head.height < tail.y + tail.height < head.y
    } else {
      expect head.x + head.width < tail.x < head.x + head.width * 1.5
    }
  }
}
