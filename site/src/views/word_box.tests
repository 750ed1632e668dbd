import test_tabs { css, open_tab }
import ../helpers { chalk, classic }

const styles: [u8] = embed "word_box.css"

// A page test can't ask what color something is, so this reads the style sheet. test/dots.mjs looks
// at the pixels, but runs only with --scripts.
fn rule_for(selector: Str) -> Text {
  styles.utf8_lossy().lines().filter(line => line.starts_with("{selector} \{")).join("")
}

test "his mistakes have yellow dots, and those of a picked misunderstanding have blue marks"
    with test_tabs {
  tab = open_tab(classic)
  chalk(tab, "muffin sofa")
  tab.click("if it has a U")
  expect tab.count(css(".word .dot.mistaken")) == 21 and tab.count(css(".word .dot.marked")) == 24
  expect rule_for(".dot.mistaken").contains("background: var(--yellow-chalk)")
  expect rule_for(".word .dot.marked").contains("background: var(--blue-chalk)")
}
