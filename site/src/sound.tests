import test_tabs { css, open_tab, wait }
import ./helpers { chalk }

test "sound starts off, and with it on he still gets to the finish" with test_tabs {
  tab = open_tab("/")
  expect tab.attribute("Sound", "aria-pressed") == "false"
  tab.click("Sound")
  expect tab.attribute("Sound", "aria-pressed") == "true"
  wait(7s)
  expect tab.count(css(".puddle")) == 3 and tab.count(css(".mood-sheepish")) == 1
  chalk(tab, "banana acorn")
  wait(7s)
  expect tab.count(css(".mood-delighted")) == 1
}
