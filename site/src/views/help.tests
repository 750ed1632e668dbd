import test_tabs { css, open_tab }

test "the help lists his ideas by their fuss" with test_tabs {
  tab = open_tab("/")
  tab.click("How to play")
  expect tab.texts(css("dt")) == ["Fuss 1", "Fuss 2", "Fuss 3", "Fuss 4", "Fuss 9"]
  expect tab.texts(css("dd")).last() == "it reads the same backwards"
  expect tab.has_text(
    css("dialog"),
    "The opposite of an idea adds 1, an “and” adds 3, and an “or” adds 4.",
  )
  tab.click("Back to the game")
  expect tab.count(css("dialog")) == 0
}

test "the help explains the lists, the telescope and the rosette" with test_tabs {
  tab = open_tab("/")
  tab.click("How to play")
  expect tab.texts(css("dialog h3"))
    == ["The lists", "The telescope", "The rosette", "How he thinks"]
  for name in ["Next up his sleeve", "Hardest to rule out", "spare", "Rub out spares", "Helped"] {
    expect tab.has_text(css("dialog"), "“{name}”")
  }
}
