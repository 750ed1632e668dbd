import test_tabs { css, open_blank_tab, open_tab, wait }
import ./helpers { chalk, classic, guess, squares }
import ./rules/words { Word }

with test_tabs

test "each lesson keeps its own squares, through a reload and the Back button" {
  tab = open_tab(classic)
  chalk(tab, "muffin sofa")
  tab.click("Lesson 2: Seeing double")
  expect squares(tab) == []
  chalk(tab, "wig")
  tab.reload()
  expect squares(tab) == ["wig"]
  tab.back()
  expect squares(tab) == ["muffin", "sofa"] and guess(tab) == "A word is allowed if I could eat it."
}

test "the best score outlasts a worse try, and shows as hats on the lesson's link" {
  tab = open_tab(classic)
  chalk(tab, "sofa attic bell igloo")
  expect tab.texts(css(".secret h2")) == ["Lesson 7 · The playground classic"]
  expect tab.count(css("nav .hats")) == 0
  chalk(tab, "ant wig jam")
  tab.click("Wash it all away")
  expect tab.texts(css(".secret h2")) == ["Lesson 7 · The playground classic · Your best: 5 words"]
  expect tab.count(css("nav .earned")) == 2 and tab.count(css("nav [aria-current] .earned")) == 2
}

test "a returning player starts at the first lesson that's still to teach" {
  tab = open_tab("/")
  chalk(tab, "banana acorn")
  expect tab.texts(css("nav [aria-current]")) == ["1"]
  expect open_tab("/").texts(css("nav [aria-current]")) == ["2"]
}

test "two tabs chalk on the same pavement, and lose none of each other's words" {
  (one, other) = (open_tab(classic), open_tab(classic))
  chalk(one, "muffin")
  chalk(other, "sofa")
  chalk(one, "bell")
  wait(1s)
  expect squares(one) == ["muffin", "sofa", "bell"] and squares(other) == squares(one)
}

test "the game can be played when nothing can be saved" {
  tab = open_tab("/")
  tab.set_storage_full(true)
  chalk(tab, "banana acorn")
  expect tab.is_visible("Next lesson")
}

test "a save is used only if its squares make sense" {
  (words, expected) = each((`"ant","bee"`, 2), (`"ant","ant"`, 0), (`"ant","yak"`, 0))
  tab = open_tab("/?lesson=2")
  tab.store(:local, "hopscotch", `{"slates":{"double":{"court":{"words":[` + words + `]}}}}`)
  tab.reload()
  expect squares(tab).size == expected
}

test "a save can fill the twelve squares, but can't overfill them" {
  (count, expected) = each((12, 12), (13, 0))
  words = Word.all[..count].map(word => "\"{word.name}\"").join(",")
  tab = open_tab("/?lesson=2")
  tab.store(:local, "hopscotch", `{"slates":{"double":{"court":{"words":[` + words + `]}}}}`)
  tab.reload()
  expect tab.texts(css(".word[aria-pressed=true]")).size == expected
}

const damaged_save_notice = "Your saved lessons are smudged, so you're starting afresh."
const damaged_lesson_notice = "Part of your save was smudged. The rest is as you left it."

test "a damaged lesson costs only its own squares and best score, and the player is told" {
  tab = open_tab("/?lesson=2")
  good = `"vowel_first":{"court":{"words":["banana","acorn"]},"best":2}`
  bad = `"double":{"court":{"words":["yak"]},"best":3}`
  tab.store(:local, "hopscotch", `{"slates":{` + good + "," + bad + `}}`)
  tab.reload()
  expect tab.count(css("nav .earned")) == 3
  expect tab.is_visible(damaged_lesson_notice) and not tab.is_visible(damaged_save_notice)
  expect squares(tab) == [] and tab.texts(css(".secret h2")) == ["Lesson 2 · Seeing double"]
  chalk(tab, "wig")
  tab.reload()
  expect not tab.is_visible(damaged_lesson_notice) and squares(tab) == ["wig"]
  tab.click("Lesson 1: First steps")
  expect squares(tab) == ["banana", "acorn"] and tab.count(css("nav [aria-current] .earned")) == 3
}

test "however a save is cut short or spoiled, the player keeps their hats or is told" {
  set_time_limit(120s)
  tab = open_tab("/?lesson=1")
  chalk(tab, "banana acorn")
  save = tab.stored(:local, "hopscotch") else panic("the moves should have been saved")
  cut_short = List.filled_by(10, tenths => Text(save.first_bytes(save.size * tenths / 10)))
  spoiled = [("acorn", "banana"), ("acorn", "yak"), ("2", "-2"), ("2", "2.5"), ("[", "")].map(
    ((good, bad)) => save.replace(good, bad)
  )

  for text in cut_short + spoiled + [save] {
    tab.store(:local, "hopscotch", save)
    tab.reload()

    // A page that's open goes on with what it had, so nothing is lost until it loads again.
    tab.store(:local, "hopscotch", text)
    wait(1s)
    expect tab.count(css("nav .earned")) == 3 and not tab.is_visible(damaged_save_notice)
    tab.reload()
    wait(1m)
    expect tab.count(css("nav .earned")) == if text == save { 3 } else { 0 }
    expect tab.is_visible(damaged_save_notice) == (text != save)
  }
}
