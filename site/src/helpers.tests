import test_tabs { BrowserTab, css }

// The brief's own secret: a word needs a double letter, and has to end in a consonant.
pub const classic = "/?lesson=7"

pub fn chalk(tab: BrowserTab, words: Str) {
  for word in words.words() { tab.click(css(".word", text: word)) }
}

pub fn squares(tab: BrowserTab) -> List<Text> { tab.texts(css(".example .sr-only")) }

pub fn guess(tab: BrowserTab) -> Text { tab.texts(css(".guess")).join("") }

// His first line, his lead-in and his guess.
pub fn spoken(tab: BrowserTab) -> List<Text> { tab.texts(css(".bubble [role=status] p")) }
