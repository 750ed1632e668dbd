import test_tabs { css, open_tab }
import ../helpers { chalk, squares }

with test_tabs

test "a made-up secret is previewed, taught, and can be sent to a friend" {
  tab = open_tab("/")
  tab.click("Make up a secret")
  tab.type("First part", "it has at most four letters")
  tab.type("Second part", "it has a U")
  expect tab.texts(css(".preview"))
    == ["That allows 5 of the 60 words: DRUM, EMU, PUP, SOUP, TUBA."]
  tab.type("Joining word", "…and that's all")
  expect not tab.is_visible("Second part")
  tab.click("Teach it")
  expect tab.count(css("dialog")) == 0 and tab.count(css("nav [aria-current]")) == 0
  chalk(tab, "alarm drum")
  expect tab.texts(css(".score")) == ["Taught with 2 words. It can't be done with fewer."]

  tab.click("Copy a link for a friend")
  expect tab.is_visible("The link is copied.")
  expect tab.copied() is some(link) and link.ends_with("/?secret=short")
  friend = open_tab("/?secret=short", browser: "friend")
  expect friend.texts(css(".secret strong")) == ["if it has at most four letters"]
  expect squares(friend) == []
}

test "a secret with nothing to teach is refused" {
  tab = open_tab("/")
  tab.click("Make up a secret")
  tab.type("First part", "it has an E")
  tab.type("Second part", "it has no E")
  expect tab.is_visible("That forbids every word, so there's nothing to teach.")
  expect tab.is_disabled("Teach it")
  tab.type("Joining word", "or")
  expect tab.is_visible("That allows every word, so there's nothing to teach.")
  expect tab.is_disabled("Teach it")
  for _ in 0..20 {
    tab.click("Surprise me")
    expect not tab.is_disabled("Teach it")
  }
}

test "giving up on the dialog leaves the lesson as it was" {
  tab = open_tab("/")
  chalk(tab, "wig")
  tab.click("Make up a secret")
  tab.type("First part", "it has an E")
  tab.press("escape")
  expect tab.count(css("dialog")) == 0 and squares(tab) == ["wig"]
}

test "a damaged link says so, and opens a lesson" {
  tab = open_tab("/?secret=double-and")
  expect tab.is_visible("That link's secret is smudged, so here is a lesson instead.")
  expect tab.texts(css("nav [aria-current]")) == ["1"]
}
