import random
import test_tabs { BrowserTab, css, open_blank_tab, open_tab, wait }
import ./helpers { behind_the_back_of, best_score, chalk, classic, hats, squares }
import ./rules/fixtures { save_text, slate_text }

with test_tabs

// Whether this lesson's link has a rosette. If there's a report, it has to agree.
fn has_rosette(tab: BrowserTab) -> Bool {
  is_on_link = tab.is_visible(css("nav [aria-current] .rosette"))
  is_in_report = is_on_link and tab.is_visible(css(".report"))
  expect tab.is_visible(css(".report .rosette")) == is_in_report
  expect tab.is_visible("All by yourself!") == is_in_report
  is_on_link
}

test "a shortest lesson with no help earns a rosette, which later help doesn't take away" {
  tab = open_tab("/?lesson=1")
  chalk(tab, "banana acorn")
  expect has_rosette(tab) and tab.count(css("nav .rosette")) == 1
  expect tab.texts(css(".praise")) == ["All by yourself!"]
  expect tab.attribute("Lesson 1: First steps", "aria-description")
    == "Taught, with 3 hats and a rosette"
  tab.click("Telescope")
  expect tab.texts(css(".praise")) == ["All by yourself! (won earlier)"]
  tab.click("Wash it all away")
  tab.reload()
  expect tab.attribute("Telescope", "aria-pressed") == "false" and squares(tab) == []
  expect tab.is_visible("Helped") and has_rosette(tab)
  chalk(tab, "wig wig")
  expect not tab.is_visible("Helped") and has_rosette(tab)
}

test "rubbing out a spare word earns a rosette, unless the telescope was used to find that word" {
  is_looking = each(true, false)
  tab = open_tab("/?lesson=1")
  chalk(tab, "acorn apple banana")
  expect not has_rosette(tab)
  if is_looking { tab.click("Telescope") }
  chalk(tab, "apple")
  expect hats(tab) == 3 and tab.is_visible("Helped") == is_looking
  expect has_rosette(tab) == not is_looking
}

test "a shortest lesson earns a rosette even on the way to a longer one" {
  tab = open_tab("/?lesson=1")
  chalk(tab, "banana acorn apple")
  expect tab.texts(css(".praise")) == ["All by yourself! (won earlier)"]
  tab.click("Telescope")
  chalk(tab, "apple")
  expect hats(tab) == 3 and tab.is_visible("Helped") and has_rosette(tab)
}

test "helped words earn no rosette when they're put back, but do when they're chalked afresh" {
  tab = open_tab(classic)
  chalk(tab, "attic")
  tab.click("Hint")
  tab.reload()
  tab.click("Wash it all away")
  tab.click("Put them back")
  chalk(tab, "bell igloo ant")
  expect hats(tab) == 3 and not has_rosette(tab)
  tab.click("Wash it all away")
  chalk(tab, "attic bell igloo ant")
  expect has_rosette(tab)
}

test "squares that “Rub out spares” has shortened stay helped, and earn no rosette" {
  tab = open_tab("/?lesson=1")
  chalk(tab, "wig banana acorn")
  expect best_score(tab) == 3
  tab.click("Telescope")
  tab.click("Rub out spares")
  expect squares(tab) == ["wig", "acorn"] and best_score(tab) == 2
  tab.click("Telescope")
  tab.click("Wash it all away")
  expect not tab.is_visible("Helped")
  tab.click("Put them back")
  expect tab.is_visible("Helped")
  chalk(tab, "acorn acorn")
  expect hats(tab) == 3 and tab.is_visible("Helped") and not has_rosette(tab)
}

test "a look through another tab's telescope is help, in that lesson alone" {
  (tab, other) = (open_tab(classic), open_tab(classic))
  chalk(tab, "muffin")
  tab.click("Wash it all away")
  other.click("Telescope")
  other.click("Telescope")
  wait(1s)
  expect tab.is_visible("Helped") and tab.is_enabled("Put them back")
  expect tab.attribute("Telescope", "aria-pressed") == "false"
  chalk(tab, "attic bell igloo ant")
  expect hats(tab) == 3 and not has_rosette(tab)
  tab.click("Lesson 1: First steps")
  expect not tab.is_visible("Helped")
}

test "help that a tab has missed costs the rosette, and a rosette that it has missed is kept" {
  tab = open_tab("/?lesson=1")
  chalk(tab, "banana")
  behind_the_back_of(tab, it => it.click("Hint"))
  chalk(tab, "acorn")
  expect hats(tab) == 3 and not has_rosette(tab)
  behind_the_back_of(tab, it => chalk(it, "banana acorn banana acorn"))
  tab.click(each("wig", "Telescope", "Wash it all away"))
  tab.reload()
  expect has_rosette(tab)
}

const win_from_before_rosettes =
  save_text([("vowel_first", slate_text("banana acorn", more: `"best":2`))])

test "an older save keeps its squares and hats, and its rosette is still to earn" {
  tab = open_blank_tab()
  tab.store(:local, "hopscotch", win_from_before_rosettes)
  tab.visit("/?lesson=1")
  expect squares(tab) == ["banana", "acorn"] and hats(tab) == 3 and tab.count(css(".toast")) == 0
  expect not tab.is_visible("Helped") and not has_rosette(tab)
  tab.click("Wash it all away")
  tab.click("Put them back")
  expect hats(tab) == 3 and not has_rosette(tab)
  chalk(tab, "acorn apple")
  expect has_rosette(tab)
}

test "picking a word that turns out to be chalked already earns no rosette" {
  tab = open_tab("/?lesson=1")
  tab.store(:local, "hopscotch", win_from_before_rosettes, is_heard: false)
  chalk(tab, "acorn")
  expect hats(tab) == 3 and not has_rosette(tab)
}

test "a made-up secret earns a rosette, which it shares with a lesson that's worded like it" {
  tab = open_tab("/?secret=vowel_last")
  chalk(tab, "sofa wig")
  expect tab.is_visible("All by yourself!") and tab.count(css("nav .rosette")) == 0
  tab.visit("/?secret=vowel_first")
  chalk(tab, "banana acorn")
  expect tab.is_visible("All by yourself!") and tab.count(css("nav .rosette")) == 1
}

// BANANA with either of the others is a shortest lesson, and no other choice of them is.
const few_words: List<Text> = ["banana", "acorn", "apple"]

test "through a game in two tabs, help and the rosette go as README.md says" {
  set_time_limit(120s)
  var dice = random.new(each(1..=6))
  tabs = [open_tab("/?lesson=1"), open_tab("/?lesson=1")]
  var is_looking = [false, false], was_washed_helped = [false, false]
  var is_helped = false, is_earned = false
  for _ in 0..30 {
    at = dice.below(2)
    tab = tabs[at]
    match dice.below(16) {
      0 | 1 => {
        tab.reload()
        is_looking[at] = false
      }
      2 => {
        tab.click("Telescope")
        is_looking[at] = not is_looking[at]
        is_helped = is_helped or is_looking[at]
      }
      3 if tab.is_visible("Hint") => {
        tab.click("Hint")
        is_helped = true
      }
      4..=10 if tab.is_visible("Put them back") => {
        tab.click("Put them back")
        is_helped = is_helped or was_washed_helped[at] or is_looking[at]
      }
      4..=6 if not squares(tab).is_empty() => {
        tab.click("Wash it all away")
        was_washed_helped[at] = is_helped
        is_helped = is_looking[at]
      }
      else => {
        chalk(tab, few_words[dice.below(3)])
        words = squares(tab)
        is_helped = is_looking[at] or (is_helped and not words.is_empty())
        is_earned = is_earned or (not is_helped and words.size == 2 and words.has("banana"))
      }
    }

    wait(100ms)
    for it in tabs {
      expect (it.is_visible("Helped"), has_rosette(it)) == (is_helped, is_earned)
    }
  }
}
