import test_tabs { BrowserTab, css, open_tab }
import ../helpers { chalk, classic }

with test_tabs

fn star_count(tab: BrowserTab) -> Int {
  faint = tab.attribute(css(".faint-stars"), "d") else ""
  tab.count(css(".bright-star")) + faint.bytes.count(byte => byte == 'M')
}

fn marked(tab: BrowserTab) -> Text { tab.texts(css(".word:has(.marked)")).join(" ") }

test "the count, the stars and the squares' tallies all add up" {
  tab = open_tab(classic)
  expect tab.texts(css(".notebook h2")) == ["591 of 591 misunderstandings left"]
  expect star_count(tab) == 591
  chalk(tab, "muffin sofa")
  expect tab.texts(css(".notebook h2")) == ["143 of 591 misunderstandings left"]
  expect tab.texts(css(".tally")) == ["389 ★", "59 ★"]
  expect star_count(tab) == 143
  expect (tab.attribute(css(".falling-stars"), "d") else "").bytes.count(byte => byte == 'M') == 59
  expect tab.has_text(css(".more"), "…and 138 more.")
}

test "the list runs out as the last misunderstandings go" {
  tab = open_tab("/?lesson=1")
  chalk(tab, "acorn")
  expect tab.texts(css(".notebook li")) == ["if it would fit under my hat"]
  expect tab.texts(css(".more")) == ["Pick some to mark the words that rule them all out."]
  chalk(tab, "sofa")
  expect tab.texts(css(".notebook h2")) == ["1 of 8 misunderstandings left"]
  expect tab.is_visible("His guess is the last one. Any word with a yellow dot will do it.")
}

test "he really does try the next one on the list" {
  tab = open_tab(classic)
  chalk(tab, "muffin sofa")
  expect tab.texts(css(".notebook li")) == [
    "if it would fit under my hat",
    "if it has at least six letters",
    "if it has an I",
    "if it has a U",
  ]
  chalk(tab, "bell")
  expect tab.texts(css(".guess strong")) == ["if it would fit under my hat"]
}

test "picking a misunderstanding marks the words that rule it out, until one does" {
  tab = open_tab(classic)
  chalk(tab, "muffin sofa")
  tab.click("if it has a U")
  expect tab.texts(css(".forbidden .word:has(.marked)")).join(" ")
    == "cactus drum emu iguana octopus puddle pup sausage soup trumpet tuba turnip walrus"
  expect tab.count(css(".allowed .word:has(.marked)")) == 11
  tab.click("if it has a U")
  expect tab.count(css(".marked")) == 0
  tab.click("if it has a U")
  chalk(tab, "drum")
  expect tab.count(css(".marked")) == 0
}

test "a pick counts again when its misunderstanding comes back to the list" {
  tab = open_tab(classic)
  chalk(tab, "muffin sofa")
  tab.click("if it has a U")
  at_first = marked(tab)
  expect tab.count(css(".marked")) == 24
  chalk(tab, "drum")
  expect marked(tab) == ""
  chalk(tab, "drum")
  expect marked(tab) == at_first
}

test "the marks go when the misunderstanding drops off the list" {
  tab = open_tab(classic)
  chalk(tab, "muffin sofa")
  tab.click("if it has a U")
  expect tab.count(css(".marked")) == 24
  tab.click("Wash it all away")
  expect not tab.is_visible("if it has a U")
  expect tab.count(css(".marked")) == 0
}

test "the marks go when the misunderstanding becomes his guess" {
  tab = open_tab(classic)
  chalk(tab, "muffin sofa")
  tab.click("if it would fit under my hat")
  expect tab.count(css(".marked")) == 28
  chalk(tab, "bell")
  expect tab.texts(css(".guess strong")) == ["if it would fit under my hat"]
  expect tab.count(css(".marked")) == 0
}

test "“Hardest to rule out” has the four that the fewest words rule out" {
  tab = open_tab(classic)
  chalk(tab, "muffin sofa")
  tab.click("Hardest to rule out")
  expect tab.texts(css(".notebook li")) == [
    "if it has an N and it has a double letter (7 words)",
    "if it has a double letter (11 words)",
    "if it would fit under my hat and it has a double letter (11 words)",
    "if it has a double letter and it has no mother (11 words)",
  ]
  expect tab.has_text(css(".more"), "…and 139 more.") and not tab.is_visible("Helped")
}

test "his guess is among the hardest, even when it's the last one" {
  tab = open_tab("/?lesson=1")
  chalk(tab, "acorn sofa")
  expect tab.count(css(".notebook li")) == 0
  tab.click("Hardest to rule out")
  expect tab.texts(css(".notebook .phrase")) == tab.texts(css(".guess strong"))
  tab.click(css(".notebook li button"))
  expect tab.texts(css(".word:has(.marked)")) == tab.texts(css(".word.mistaken"))
}

test "a lesson opens on what's next up his sleeve" {
  tab = open_tab(classic)
  for open in 0..3 {
    tab.click("Hardest to rule out")
    expect tab.texts(css("[aria-selected=true]")) == ["Hardest to rule out"]
    match open {
      0 => tab.reload()
      1 => tab.click("Lesson 2: Seeing double")
      else => tab.fire_event(css("body"), "pagehide")
    }

    expect tab.texts(css("[aria-selected=true]")) == ["Next up his sleeve"]
  }
}

const no_one_word = "No one word rules out all of these."

test "with several picks, the marks are on the words that rule out all that are still listed" {
  tab = open_tab(classic)
  chalk(tab, "muffin sofa")
  tab.click("Hardest to rule out")
  hardest = tab.texts(css(".notebook li"))
  for at in [0, 2, 3] { tab.click(hardest[at]) }
  expect marked(tab) == "eel otter parrot" and not tab.is_visible(no_one_word)
  tab.click(hardest[1])
  expect marked(tab) == "" and tab.is_visible(no_one_word)
  chalk(tab, "otter")
  expect tab.texts(css(".notebook li")).filter(it => hardest.has(it)) == [hardest[1]]
  expect marked(tab) == "apple bee cheese giraffe goose igloo kazoo kettle llama pizza puddle"
  expect not tab.is_visible(no_one_word) and not tab.is_visible("Helped")
}

test "a pick in one list doesn't count while the other is chosen" {
  tab = open_tab(classic)
  chalk(tab, "muffin sofa")
  tab.click("if it has a U")
  tab.click("if it has an I")
  both = marked(tab)
  expect both == "balloon bell eel egg noon otter parrot spoon toot iguana turnip"
  tab.click("Hardest to rule out")
  expect marked(tab) == "" and not tab.is_visible(no_one_word)
  tab.click("if it has a double letter (11 words)")
  expect tab.count(css(".marked")) == 11
  tab.click("Next up his sleeve")
  expect marked(tab) == both
}
