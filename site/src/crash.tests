// A crash of the browser, which is acted out here. test/crash.mjs has a real one.
import random
import test_tabs { BrowserTab, TabStorageArea, css, open_blank_tab, open_tab, wait }
import ./helpers { chalk, hats_on_links, squares }
import ./rules/fixtures { save_text, slate_text }

with test_tabs

type Texts = List<(TabStorageArea, Text, Text)>

fn texts_in(tab: BrowserTab) -> Texts {
  [TabStorageArea.local, :unsent].flat_map(area => {
    tab.stored_keys(area)
      .map(key => (area, Text(key), tab.stored(area, key) else panic("it's listed")))
  })
}

// The browser comes back with the texts that it had written to disk, which may be a minute old.
fn open_after_a_crash(on_disk: Texts, address: Str, browser: Str) -> BrowserTab {
  // A test can reach :unsent only through a page that's open.
  tab = open_tab(address, browser: browser)
  for (area, key, text) in on_disk { tab.store(area, key, text, is_heard: false) }
  tab.reload()
  tab
}

// A moment later, Stet puts back the newest of those in :unsent, unless the page has written there.
fn put_back_unsent(tab: BrowserTab, on_disk: Texts, newest: Texts) {
  wait(500ms)
  if texts_in(tab).any(it => it.0 == :unsent and not on_disk.has(it)) { return }
  for (area, key, text) in newest {
    if area == :unsent { tab.store(area, key, text) }
  }

  wait(100ms)
}

fn progress_in(tab: BrowserTab) -> List<Text> {
  counts = "{hats_on_links(tab)} hats, {tab.count(css(".rosette"))} rosettes"
  squares(tab) + tab.texts(css(".best, .helped, .toast")) + [counts]
}

// Lesson 2, as a version that kept no backups left it.
const save_from_before_backups = save_text([("double", slate_text("wig", more: `"best":5`))])

const controls: List<Text> = ["banana", "acorn", "sofa", "wig", "Telescope", "Wash it all away"]

test "whatever has been shown for five seconds outlasts a crash, however old the disk's texts are" {
  set_time_limit(120s)
  (address, save) =
    each<(Str, Str?)>(("/?lesson=1", none), ("/?secret=vowel_last", save_from_before_backups))
  var dice = random.new(each(1, 2))
  tabs = [open_blank_tab(), open_blank_tab()]
  var history: List<Texts> = [[]]
  tabs[0].store(:local, "hopscotch", save)
  for tab in tabs { tab.visit(address) }
  for step in 0..8 {
    history.push(texts_in(tabs[0]))
    (tab, control) = (tabs[dice.below(2)], controls[dice.below(controls.size)])
    if step > 0 and tab.is_visible(control) and tab.is_enabled(control) { tab.click(control) }
    wait(5s)

    on_disk = history[dice.below(history.size)]
    reopened = open_after_a_crash(on_disk, address, "after step {step}")
    put_back_unsent(reopened, on_disk, texts_in(tab))
    expect progress_in(reopened) == progress_in(tab)
    reopened.reload()
    expect progress_in(reopened) == progress_in(tab)
    reopened.close()
  }
}

test "a move that's made before a crash's losses have come back doesn't keep them away" {
  tab = open_tab("/?lesson=1")
  chalk(tab, "banana")
  wait(7s)
  on_disk = texts_in(tab)
  chalk(tab, "acorn")
  wait(5s)
  reopened = open_after_a_crash(on_disk, "/?lesson=1", "after")
  chalk(reopened, "wig")
  put_back_unsent(reopened, on_disk, texts_in(tab))
  expect progress_in(reopened) == progress_in(tab)
}

test "a backup never undoes a later move, even one by an earlier version or with its number damaged" {
  tab = open_tab("/?lesson=2")
  chalk(tab, "sofa")
  wait(5s)
  tab.close()
  later = open_blank_tab()
  later.store(:local, "hopscotch", save_from_before_backups)
  if each(false, true) { later.store(:local, "hopscotch-backup-count", "smudge") }
  later.visit("/?lesson=2")
  wait(5s)
  later.reload()
  expect squares(later) == ["wig"] and later.count(css(".toast")) == 0
}

test "two tabs that move in quick turns lose nothing to each other's backups" {
  tabs = [open_tab("/?lesson=2"), open_tab("/?lesson=2")]
  words = "ant bee bib eel egg emu ewe jam owl pie pup wig".words().list()
  pause = each(100ms, 1s, 2s)
  for at, word in words {
    tabs[at % 2].click(word)
    wait(pause)
  }

  wait(5s)
  for tab in tabs { expect squares(tab).join(" ") == words.join(" ") }
}

test "a backup with a damaged name never takes the save's place" {
  tab = open_tab("/?lesson=2")
  chalk(tab, "sofa")
  tab.store(:unsent, "hopscotch-backup", `{"number":9,"texz":"{}"}`)
  wait(5s)
  tab.reload()
  expect squares(tab) == ["sofa"] and tab.count(css(".toast")) == 0
}
