import test_tabs { BrowserTab, css }

pub fn chalk(tab: BrowserTab, words: Str) {
  for word in words.words() { tab.click(css(".word", text: word)) }
}

pub fn squares(tab: BrowserTab) -> List<Text> { tab.texts(css(".example .sr-only")) }

pub fn guess(tab: BrowserTab) -> Text { tab.texts(css(".guess")).join("") }
