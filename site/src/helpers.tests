import test_tabs { BrowserTab, css, open_blank_tab }

// The brief's own secret: a word needs a double letter, and has to end in a consonant.
pub const classic = "/?lesson=7"

pub fn chalk(tab: BrowserTab, words: Str) {
  for word in words.words() { tab.click(word) }
}

pub fn squares(tab: BrowserTab) -> List<Text> { tab.texts(css(".example .sr-only")) }

// The hats in the report.
pub fn hats(tab: BrowserTab) -> Int { tab.count(css(".report .earned")) }

pub fn hats_on_links(tab: BrowserTab) -> Int { tab.count(css("nav .earned")) }

pub fn hats_on_own_link(tab: BrowserTab) -> Int { tab.count(css("nav [aria-current] .earned")) }

// The 5 in "· Your best: 5 words". A small phone leaves out the dot.
pub fn best_score(tab: BrowserTab) -> Int? {
  match tab.texts(css(".best")).join("").words().list() {
    [] => none
    ["·", "Your", "best:", count, "words"] | ["Your", "best:", count, "words"] =>
      count.to_int() else panic("the best score isn't a number")
    else => panic("the best score is oddly worded")
  }
}

// What the telescope shows on each of these words, or "" for one with no figure.
pub fn figures(tab: BrowserTab, words: Str) -> List<Text> {
  shown = tab.texts(css(".word"))
  words.words().map(word => {
    text = shown.first_where(it => it.starts_with(word)) else panic("{word} isn't there")
    Text(text.replace(word, "").trim())
  })
}

pub fn stars_left(tab: BrowserTab) -> Text { tab.texts(css(".notebook h2 strong")).join("") }

pub fn guess(tab: BrowserTab) -> Text { tab.texts(css(".guess")).join("") }

// His first line, his lead-in and his guess.
pub fn spoken(tab: BrowserTab) -> List<Text> { tab.texts(css(".bubble [role=status] p")) }

// Takes steps in another tab at the same address, which `tab` misses as if it were frozen.
pub fn behind_the_back_of(tab: BrowserTab, steps: fn(BrowserTab)) {
  other = open_blank_tab(browser: "elsewhere")
  other.store(:local, "hopscotch", tab.stored(:local, "hopscotch"))
  other.visit(tab.address())
  steps(other)
  tab.store(:local, "hopscotch", other.stored(:local, "hopscotch"), is_heard: false)
  other.close()
}
