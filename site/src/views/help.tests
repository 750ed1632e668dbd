import test_tabs { css, open_tab }

test "the help lists his ideas by their fuss" with test_tabs {
  tab = open_tab("/")
  tab.click("How to play")
  expect tab.texts(css("dt")) == ["Fuss 1", "Fuss 2", "Fuss 3", "Fuss 4", "Fuss 9"]
  expect tab.texts(css("dd")).last() == "it reads the same backwards"
  tab.click("Back to the game")
  expect tab.count(css("dialog")) == 0
}
