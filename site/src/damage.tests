// What the player keeps, and is told, when the save is damaged.
import test_tabs { BrowserTab, css, open_blank_tab, open_tab, wait }
import ./helpers { best_score, chalk, classic, hats, hats_on_links, hats_on_own_link, squares }
import ./rules/fixtures { save_text, slate_text }
import ./rules/words { Word }

with test_tabs

const damaged_save_notice = "Your saved lessons are smudged, so you're starting afresh."
const damaged_lesson_notice = "Part of your save was smudged. The rest is as you left it."

test "a save is used only if its squares make sense" {
  (words, expected) = each(("ant bee", 2), ("ant ant", 0), ("ant yak", 0))
  tab = open_tab("/?lesson=2")
  tab.store(:local, "hopscotch", save_text([("double", slate_text(words))]))
  tab.reload()
  expect squares(tab).size == expected
}

fn first_words(count: Int) -> Text { Word.all[..count].map(word => word.name).join(" ") }

test "a save can fill the twelve squares, but can't overfill them" {
  (count, expected) = each((12, 12), (13, 0))
  tab = open_tab("/?lesson=2")
  tab.store(:local, "hopscotch", save_text([("double", slate_text(first_words(count)))]))
  tab.reload()
  expect tab.texts(css(".word[aria-pressed=true]")).size == expected
}

test "a damaged lesson costs only its own squares and best score, and the player is told" {
  tab = open_tab("/?lesson=2")
  (good, bad) = (slate_text("banana acorn", more: `"best":2`), slate_text("yak", more: `"best":3`))
  tab.store(:local, "hopscotch", save_text([("vowel_first", good), ("double", bad)]))
  tab.reload()
  expect hats_on_links(tab) == 3
  expect tab.is_visible(damaged_lesson_notice) and not tab.is_visible(damaged_save_notice)
  expect squares(tab) == [] and best_score(tab) is none
  chalk(tab, "wig")
  tab.reload()
  expect not tab.is_visible(damaged_lesson_notice) and squares(tab) == ["wig"]
  tab.click("Lesson 1: First steps")
  expect squares(tab) == ["banana", "acorn"] and hats_on_own_link(tab) == 3
}

test "however a save is cut short or spoiled, the player keeps their hats or is told" {
  set_time_limit(120s)
  tab = open_tab("/?lesson=1")
  chalk(tab, "banana acorn")
  save = tab.stored(:local, "hopscotch") else panic("the moves should have been saved")
  cut_short = List.filled_by(10, tenths => Text(save.first_bytes(save.size * tenths / 10)))
  misshapen = [save.replace("[", ""), `{"slates":[]}`, `{"slates":{},"slates":{}}`, "[]"]
  unsplittable = cut_short + misshapen
  spoiled = [("acorn", "banana"), ("acorn", "yak"), ("2", "-2"), ("2", "2.5")].map(
    ((good, bad)) => save.replace(good, bad)
  )

  for text in unsplittable + spoiled + [save] {
    tab.store(:local, "hopscotch", save)
    tab.reload()

    // A page that's open goes on with what it had, so nothing is lost until it loads again.
    tab.store(:local, "hopscotch", text)
    wait(1s)
    expect hats_on_links(tab) == 3 and not tab.is_visible(damaged_save_notice)
    expect not tab.is_visible(damaged_lesson_notice)
    tab.reload()
    wait(1m)
    expect hats_on_links(tab) == if text == save { 3 } else { 0 }
    expect tab.is_visible(damaged_save_notice) == unsplittable.has(text)
    expect tab.is_visible(damaged_lesson_notice) == spoiled.has(text)
  }
}

test "a page that's open mends a damaged lesson with its next move, and keeps the others' news" {
  tab = open_tab("/?lesson=1")
  chalk(tab, "banana acorn")
  save = save_text([("vowel_first", slate_text("yak")), ("double", slate_text("wig"))])
  tab.store(:local, "hopscotch", save, is_heard: each(true, false))
  wait(1s)
  tab.click("Lesson 2: Seeing double")
  chalk(tab, "egg")
  expect not tab.is_visible(damaged_lesson_notice)
  tab.visit("/?lesson=2")
  expect squares(tab) == ["wig", "egg"] and not tab.is_visible(damaged_lesson_notice)
  tab.click("Lesson 1: First steps")
  expect squares(tab) == ["banana", "acorn"] and best_score(tab) == 2
}

test "a page that's open tells of a damaged lesson that it can't mend" {
  tab = open_tab("/?lesson=1")
  tab.store(:local, "hopscotch", save_text([("double", "null")]), is_heard: each(true, false))
  chalk(tab, "egg")
  expect tab.is_visible(damaged_lesson_notice)
}

// A lesson that's been taught, one that's half done, and a made-up secret.
table Kept | code: Str     | address: Str     | words: Str     | best: Int {
  taught   | "vowel_first" | "/?lesson=1"     | "banana acorn" | 2
  begun    | "double"      | "/?lesson=2"     | "wig sofa ant" | 5
  made_up  | "short"       | "/?secret=short" | "drum"         | 4
}

fn Kept.saved(self) -> Text { slate_text(@words, more: "\"best\":{@best}") }

fn expect_as_left(tab: BrowserTab, kept: Kept) {
  tab.visit(kept.address)
  expect squares(tab).join(" ") == kept.words
  expect best_score(tab) == kept.best
}

// The slates that may stand in a lesson's place. In the last case it's there three times, so that
// none can be trusted.
const damages: List<List<Text>> = [
  [slate_text("yak", more: `"best":3`)],
  [slate_text("ant ant", more: `"best":3`)],
  [slate_text(first_words(13))],
  [slate_text(`\ud800`)],
  [slate_text("ant", more: `"best":-2`)],
  [slate_text("ant", more: `"best":1e999`)],
  [slate_text("ant", more: `"best":3,"best":4`)],
  [slate_text("ant", more: `"stamp":"now"`)],
  [slate_text("ant", more: `"is_helped":"no"`)],
  [slate_text("ant", more: `"has_rosette":1`)],
  [`{"court":7}`],
  ["null"],
  ["[".repeat(300) + "]".repeat(300)],
  [`{"best":3}`, `{"best":4}`, `{"best":3}`],
]

test "whichever lesson is damaged, and however, the others stay as they were left" {
  set_time_limit(480s)
  victim = each(Kept.all)
  others = Kept.all.filter(kept => kept != victim)
  for at, damage in damages {
    slates = Kept.all.flat_map(it => {
      texts: List<Text> = if it == victim { damage } else { [it.saved()] }
      texts.map(text => (Text(it.code), text))
    })

    tab = open_blank_tab(browser: "browser {at}")
    tab.store(:local, "hopscotch", save_text(slates))
    for kept in others { expect_as_left(tab, kept) }
    tab.visit(victim.address)
    wait(1m)
    expect tab.is_visible(damaged_lesson_notice) and not tab.is_visible(damaged_save_notice)
    expect squares(tab) == [] and best_score(tab) is none

    // The next move writes the save again, whether it's in the damaged lesson or not.
    if at % 2 == 0 { tab.visit("/?lesson=12") }
    chalk(tab, "egg")
    for kept in others { expect_as_left(tab, kept) }
    expect not tab.is_visible(damaged_lesson_notice)
    tab.close()
  }
}

// Wins lesson 7 and then lesson 1, which is saved after it. Another tab then changes the name's
// last letter to z, but not in lesson 7.
fn after_damage_to(name: Str, is_heard: Bool = true) -> BrowserTab {
  tab = open_tab(classic)
  chalk(tab, "attic bell igloo ant")
  tab.click("Lesson 1: First steps")
  chalk(tab, "banana acorn")
  save = tab.stored(:local, "hopscotch") else panic("the moves should have been saved")
  from = if name == "slates" { 0 } else { save.find_bytes(`"vowel_first"`) else panic("it's won") }
  damaged = save[from..].replace("\"{name}\"", "\"{name[..name.size - 1]}z\"")
  tab.store(:local, "hopscotch", "{save[..from]}{damaged}", is_heard: is_heard)
  wait(1s)
  tab
}

fn hats_and_rosettes(tab: BrowserTab) -> (Int, Int) {
  (hats_on_links(tab), tab.count(css("nav .rosette")))
}

const lesson_names: List<Text> = ["vowel_first", "court", "best", "has_rosette"]

test "a page that's open when a name is damaged keeps everything, and its next move saves it" {
  tab = after_damage_to(each(["slates"] + lesson_names), is_heard: each(true, false))
  expect squares(tab) == ["banana", "acorn"] and hats_and_rosettes(tab) == (6, 2)
  chalk(tab, "wig")
  expect tab.count(css(".toast")) == 0
  tab.reload()
  expect squares(tab) == ["banana", "acorn", "wig"] and best_score(tab) == 2
  expect hats_and_rosettes(tab) == (6, 2) and tab.count(css(".toast")) == 0
  tab.visit(classic)
  expect squares(tab) == ["attic", "bell", "igloo", "ant"]
}

test "a page that's opened after the save's own name was damaged says that it starts afresh" {
  tab = after_damage_to("slates")
  tab.reload()
  wait(1m)
  expect tab.is_visible(damaged_save_notice) and tab.count(css(".toast")) == 1
  expect squares(tab) == [] and hats_and_rosettes(tab) == (0, 0)
}

test "a page that's opened after a name in one lesson was damaged says so, and keeps the other" {
  tab = after_damage_to(each(lesson_names))
  tab.reload()
  wait(1m)
  expect tab.is_visible(damaged_lesson_notice) and tab.count(css(".toast")) == 1
  expect squares(tab) == [] and hats_and_rosettes(tab) == (3, 1)
  tab.visit(classic)
  expect squares(tab) == ["attic", "bell", "igloo", "ant"]
  expect hats_on_own_link(tab) == 3 and tab.is_visible("All by yourself!")
}

test "a stray name beside whole lessons costs nothing, but the player is told until the next save" {
  tab = open_blank_tab()
  save = `{"slates":{"vowel_first":{"court":{"words":["banana","acorn"]},"best":2}},"extra":1}`
  tab.store(:local, "hopscotch", save)
  tab.visit("/?lesson=1")
  expect squares(tab) == ["banana", "acorn"] and best_score(tab) == 2
  expect tab.is_visible(damaged_lesson_notice)
  tab.reload()
  expect tab.is_visible(damaged_lesson_notice)
  tab.click("Telescope")
  tab.reload()
  expect tab.count(css(".toast")) == 0 and squares(tab) == ["banana", "acorn"]
  expect hats(tab) == 3 and tab.is_visible("Helped")
}
