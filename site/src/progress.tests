import test_tabs { BrowserTab, css, open_blank_tab, open_tab, wait }
import ./helpers {
  best_score, chalk, classic, damaged_lesson_notice, damaged_save_notice, guess, hats_on_links,
  hats_on_own_link, squares,
}
import ./rules/fixtures { save_text, slate_text }
import ./rules/words { Word }

with test_tabs

test "each lesson keeps its own squares, through a reload and the Back button" {
  tab = open_tab(classic)
  chalk(tab, "muffin sofa")
  tab.click("Lesson 2: Seeing double")
  expect squares(tab) == []
  chalk(tab, "wig")
  tab.reload()
  expect squares(tab) == ["wig"]
  tab.back()
  expect squares(tab) == ["muffin", "sofa"] and guess(tab) == "A word is allowed if I could eat it."
}

test "the best score outlasts a worse try, and shows as hats on the lesson's link" {
  tab = open_tab(classic)
  chalk(tab, "sofa attic bell igloo")
  expect best_score(tab) is none and tab.count(css("nav .hats")) == 0
  chalk(tab, "ant wig jam")
  tab.click("Wash it all away")
  expect best_score(tab) == 5
  expect hats_on_links(tab) == 2 and hats_on_own_link(tab) == 2
}

test "a returning player starts at the first lesson that's still to teach" {
  tab = open_tab("/")
  chalk(tab, "banana acorn")
  expect tab.texts(css("nav [aria-current]")) == ["1"]
  expect open_tab("/").texts(css("nav [aria-current]")) == ["2"]
}

test "two tabs chalk on the same pavement, and lose none of each other's words" {
  (one, other) = (open_tab(classic), open_tab(classic))
  chalk(one, "muffin")
  chalk(other, "sofa")
  chalk(one, "bell")
  wait(1s)
  expect squares(one) == ["muffin", "sofa", "bell"] and squares(other) == squares(one)
}

test "the game can be played when nothing can be saved" {
  tab = open_tab("/")
  tab.set_storage_full(true)
  chalk(tab, "banana acorn")
  expect tab.is_visible("Next lesson")
}

test "a save is used only if its squares make sense" {
  (words, expected) = each(("ant bee", 2), ("ant ant", 0), ("ant yak", 0))
  tab = open_tab("/?lesson=2")
  tab.store(:local, "hopscotch", save_text([("double", slate_text(words))]))
  tab.reload()
  expect squares(tab).size == expected
}

fn first_words(count: Int) -> Text { Word.all[..count].map(word => word.name).join(" ") }

test "a save can fill the twelve squares, but can't overfill them" {
  (count, expected) = each((12, 12), (13, 0))
  tab = open_tab("/?lesson=2")
  tab.store(:local, "hopscotch", save_text([("double", slate_text(first_words(count)))]))
  tab.reload()
  expect tab.texts(css(".word[aria-pressed=true]")).size == expected
}

test "a damaged lesson costs only its own squares and best score, and the player is told" {
  tab = open_tab("/?lesson=2")
  (good, bad) = (slate_text("banana acorn", more: `"best":2`), slate_text("yak", more: `"best":3`))
  tab.store(:local, "hopscotch", save_text([("vowel_first", good), ("double", bad)]))
  tab.reload()
  expect hats_on_links(tab) == 3
  expect tab.is_visible(damaged_lesson_notice) and not tab.is_visible(damaged_save_notice)
  expect squares(tab) == [] and best_score(tab) is none
  chalk(tab, "wig")
  tab.reload()
  expect not tab.is_visible(damaged_lesson_notice) and squares(tab) == ["wig"]
  tab.click("Lesson 1: First steps")
  expect squares(tab) == ["banana", "acorn"] and hats_on_own_link(tab) == 3
}

test "however a save is cut short or spoiled, the player keeps their hats or is told" {
  set_time_limit(120s)
  tab = open_tab("/?lesson=1")
  chalk(tab, "banana acorn")
  save = tab.stored(:local, "hopscotch") else panic("the moves should have been saved")
  cut_short = List.filled_by(10, tenths => Text(save.first_bytes(save.size * tenths / 10)))
  misshapen = [save.replace("[", ""), `{"slates":[]}`, `{"slates":{},"slates":{}}`, "[]"]
  unsplittable = cut_short + misshapen
  spoiled = [("acorn", "banana"), ("acorn", "yak"), ("2", "-2"), ("2", "2.5")].map(
    ((good, bad)) => save.replace(good, bad)
  )

  for text in unsplittable + spoiled + [save] {
    tab.store(:local, "hopscotch", save)
    tab.reload()

    // A page that's open goes on with what it had, so nothing is lost until it loads again.
    tab.store(:local, "hopscotch", text)
    wait(1s)
    expect hats_on_links(tab) == 3 and not tab.is_visible(damaged_save_notice)
    expect not tab.is_visible(damaged_lesson_notice)
    tab.reload()
    wait(1m)
    expect hats_on_links(tab) == if text == save { 3 } else { 0 }
    expect tab.is_visible(damaged_save_notice) == unsplittable.has(text)
    expect tab.is_visible(damaged_lesson_notice) == spoiled.has(text)
  }
}

test "a page that's open mends a damaged lesson with its next move, and keeps the others' news" {
  tab = open_tab("/?lesson=1")
  chalk(tab, "banana acorn")
  save = save_text([("vowel_first", slate_text("yak")), ("double", slate_text("wig"))])
  tab.store(:local, "hopscotch", save, is_heard: each(true, false))
  wait(1s)
  tab.click("Lesson 2: Seeing double")
  chalk(tab, "egg")
  expect not tab.is_visible(damaged_lesson_notice)
  tab.visit("/?lesson=2")
  expect squares(tab) == ["wig", "egg"] and not tab.is_visible(damaged_lesson_notice)
  tab.click("Lesson 1: First steps")
  expect squares(tab) == ["banana", "acorn"] and best_score(tab) == 2
}

test "a page that's open tells of a damaged lesson that it can't mend" {
  tab = open_tab("/?lesson=1")
  tab.store(:local, "hopscotch", save_text([("double", "null")]), is_heard: each(true, false))
  chalk(tab, "egg")
  expect tab.is_visible(damaged_lesson_notice)
}

// A lesson that's been taught, one that's half done, and a made-up secret.
table Kept | code: Str     | address: Str     | words: Str     | best: Int {
  taught   | "vowel_first" | "/?lesson=1"     | "banana acorn" | 2
  begun    | "double"      | "/?lesson=2"     | "wig sofa ant" | 5
  made_up  | "short"       | "/?secret=short" | "drum"         | 4
}

fn Kept.saved(self) -> Text { slate_text(@words, more: "\"best\":{@best}") }

fn expect_as_left(tab: BrowserTab, kept: Kept) {
  tab.visit(kept.address)
  expect squares(tab).join(" ") == kept.words
  expect best_score(tab) == kept.best
}

// The slates that may stand in a lesson's place. In the last case it's there three times, so that
// none can be trusted.
const damages: List<List<Text>> = [
  [slate_text("yak", more: `"best":3`)],
  [slate_text("ant ant", more: `"best":3`)],
  [slate_text(first_words(13))],
  [slate_text(`\ud800`)],
  [slate_text("ant", more: `"best":-2`)],
  [slate_text("ant", more: `"best":1e999`)],
  [slate_text("ant", more: `"best":3,"best":4`)],
  [slate_text("ant", more: `"stamp":"now"`)],
  [slate_text("ant", more: `"is_helped":"no"`)],
  [slate_text("ant", more: `"has_rosette":1`)],
  [`{"court":7}`],
  ["null"],
  ["[".repeat(300) + "]".repeat(300)],
  [`{"best":3}`, `{"best":4}`, `{"best":3}`],
]

test "whichever lesson is damaged, and however, the others stay as they were left" {
  set_time_limit(480s)
  victim = each(Kept.all)
  others = Kept.all.filter(kept => kept != victim)
  for at, damage in damages {
    slates = Kept.all.flat_map(it => {
      texts: List<Text> = if it == victim { damage } else { [it.saved()] }
      texts.map(text => (Text(it.code), text))
    })

    tab = open_blank_tab(browser: "browser {at}")
    tab.store(:local, "hopscotch", save_text(slates))
    for kept in others { expect_as_left(tab, kept) }
    tab.visit(victim.address)
    wait(1m)
    expect tab.is_visible(damaged_lesson_notice) and not tab.is_visible(damaged_save_notice)
    expect squares(tab) == [] and best_score(tab) is none

    // The next move writes the save again, whether it's in the damaged lesson or not.
    if at % 2 == 0 { tab.visit("/?lesson=12") }
    chalk(tab, "egg")
    for kept in others { expect_as_left(tab, kept) }
    expect not tab.is_visible(damaged_lesson_notice)
    tab.close()
  }
}
