import test_tabs { BrowserTab, css, open_tab, wait }
import ../helpers { best_score, chalk, classic, hats, spoken }

with test_tabs

fn test_squares(tab: BrowserTab) -> List<Text> {
  List.filled_by(5, at => {
    tab.attribute(css(".lane > :nth-child({at + 1}) .test-square"), "aria-label") else ""
  })
}

test "he lands on what he could eat, and each square tells the truth once he's past it" {
  tab = open_tab(classic)
  chalk(tab, "muffin sofa")
  expect test_squares(tab) == ["balloon", "egg", "onion", "kitten", "giraffe"]
  wait(1500ms)
  expect test_squares(tab)
    == ["balloon: allowed, missed me", "egg: allowed, hop", "onion", "kitten", "giraffe"]
  wait(500ms)
  expect test_squares(tab)[2] == "onion: forbidden, splosh"

  // He has come from the second square to the third, whose middles are at 264 and 380.
  expect tab.attribute(css(".hopper"), "style") is some(style)
    and style.contains("--from: 264px")
    and style.contains("--to: 380px")
  expect tab.count(css(".mood-startled")) == 1 and tab.count(css(".puddle")) == 1
  wait(2s)
  expect test_squares(tab)[3..] == ["kitten: allowed, missed me", "giraffe: forbidden, skip"]
  expect tab.count(css(".mood-sheepish")) == 1
}

test "a new word in mid-hop sends him back to the start" {
  tab = open_tab(classic)
  chalk(tab, "attic bell igloo")
  wait(2s)
  expect tab.count(css(".passed")) > 0
  chalk(tab, "ant")
  expect tab.count(css(".passed")) == 0 and tab.count(css(".mood-pondering")) == 1
  wait(6s)
  expect tab.count(css(".passed.outcome-landed, .passed.outcome-leapt")) == 5
  expect tab.count(css(".mood-delighted")) == 1
}

test "he remarks on the last word, and gives his score only at the finish" {
  tab = open_tab(classic)
  expect tab.is_visible("Good evening! I'm new to this planet. May I play?")
  chalk(tab, "muffin sofa")
  expect tab.is_visible("A sofa, where you bank your small coins.")
  expect tab.texts(css(".apology")) == ["Allow me to try…"]
  wait(4s)
  expect tab.texts(css(".apology")) == ["2 of 5 right. My apologies to KITTEN."]
}

test "he thinks again when a rub-out changes his guess" {
  tab = open_tab(classic)
  chalk(tab, "muffin sofa bell sofa")
  expect spoken(tab) == [
    "No more SOFA? I shall forget that I saw it.",
    "Then I must think again:",
    "A word is allowed no matter what.",
  ]
  chalk(tab, "tuba")
  expect spoken(tab) == [
    "A tuba. I stayed in one on my first night.",
    "I see it now. Surely:",
    "A word is allowed if it would fit under my hat.",
  ]
}

test "he says so when a rub-out leaves his guess alone, and finds his place after a reload" {
  tab = open_tab(classic)
  chalk(tab, "muffin sofa tuba")
  tab.click("Rub out sofa, forbidden")
  expect spoken(tab) == [
    "No more SOFA? I shall forget that I saw it.",
    "No matter. I still think:",
    "A word is allowed if I could eat it.",
  ]
  tab.reload()
  expect spoken(tab) == [
    "A tuba. I stayed in one on my first night.",
    "Where was I? Ah, yes:",
    "A word is allowed if I could eat it.",
  ]
}

test "rubbing out every word takes him back to his greeting" {
  tab = open_tab("/?lesson=1")
  chalk(tab, "banana acorn apple apple")
  expect spoken(tab)[1] == "No matter. I still think:" and hats(tab) == 3
  chalk(tab, "acorn")
  expect spoken(tab)[1..]
    == ["Then I must think again:", "A word is allowed under no circumstances."]
  chalk(tab, "banana")
  expect spoken(tab)[..2] == [
    "Good evening! I'm new to this planet. May I play?",
    "Until you chalk an example, I shall assume:",
  ]
  expect best_score(tab) == 2
  expect not tab.is_visible("Put them back") and tab.is_disabled("Wash it all away")
}
