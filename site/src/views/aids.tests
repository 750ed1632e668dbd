import test_tabs { css, open_tab }
import ../helpers { chalk, hats, squares }

with test_tabs

test "a hint names and rings one word, and goes once the squares change" {
  tab = open_tab("/")
  chalk(tab, "acorn sofa")
  tab.double_click("Hint")
  expect tab.texts(css(".hint")) == ["To do it with 2, rub out SOFA."]
  expect tab.texts(css(".hinted")) == ["sofa"]
  chalk(tab, "sofa")
  expect tab.count(css(".hinted")) == 0 and not tab.has_text(css(".hint"), "SOFA")
  tab.click("Hint")
  expect tab.texts(css(".hint")) == ["Try chalking BANANA."]
}

test "hints alone earn three hats in every lesson" {
  set_time_limit(120s)
  tab = open_tab("/?lesson={each(1..=12)}")
  while tab.is_visible("Hint") and squares(tab).size < 6 {
    tab.click("Hint")
    tab.click(css(".hinted"))
  }

  expect hats(tab) == 3 and not tab.is_visible("Hint")
}
