import test_tabs { css, open_tab, wait }
import ../helpers { chalk, classic }
import ../rules/words { Word }
import ./handwriting { caption_in, tick_or_cross_in, writing_in }

with test_tabs

test "each of the sixty words is chalked as it's spelled" {
  tab = open_tab(classic)
  var written = List<Text>()
  for heap in [".heap.allowed", ".heap.forbidden"] {
    for at, name in tab.texts(css("{heap} .word")) {
      written.push(writing_in(tab, "{heap} .word:nth-child({at + 1})"))
      expect written.last() == name
    }
  }

  expect written.sorted() == Word.all.map(word => Text(word.name))
}

test "the title and the report are chalked as they're spelled" {
  tab = open_tab("/")
  chalk(tab, "banana acorn")
  expect writing_in(tab, "h1") == "teaching the visitor hopscotch"
  expect writing_in(tab, ".report h2") == "lesson learned"
}

test "an allowed word has a tick, and a forbidden one has a cross" {
  tab = open_tab(classic)
  chalk(tab, "muffin pizza")
  (first, second) = (".court li:nth-child(1) .allowed", ".court li:nth-child(2) .forbidden")
  expect (tick_or_cross_in(tab, first), writing_in(tab, first)) == ("✓", "muffin")
  expect (tick_or_cross_in(tab, second), writing_in(tab, second)) == ("✗", "pizza")
  expect tick_or_cross_in(tab, ".heap.allowed h3") == "✓"
    and tick_or_cross_in(tab, ".heap.forbidden h3") == "✗"
}

test "each test square has its own word, and then says what he did there" {
  tab = open_tab(classic)
  chalk(tab, "muffin sofa")
  lane = List.filled_by(5, at => ".lane > :nth-child({at + 1})")
  expect lane.map(square => writing_in(tab, "{square} .test-word")).join(" ")
    == "balloon egg onion kitten giraffe"
  expect tab.count(css(".caption")) == 0
  wait(7s)
  expect lane.map(square => caption_in(tab, square))
    == ["missed me", "hop", "splosh", "missed me", "skip"]
}

test "a word's letters run from left to right, each clear of the last and all inside its drawing" {
  set_time_limit(120s)
  tab = open_tab(classic)
  for heap in [".heap.allowed", ".heap.forbidden"] {
    for at in 0..tab.count(css("{heap} .word")) {
      drawing = "{heap} .word:nth-child({at + 1}) .chalk"
      frame = tab.bounding_box(css(drawing))
      var edge = frame.x
      for letter in tab.bounding_boxes(css("{drawing} path")) {
        expect letter.x >= edge and letter.width > 0.0
        edge = letter.x + letter.width
      }

      expect edge <= frame.x + frame.width
    }
  }
}

// A page test can't ask what color something is, so this reads the style sheets.
const page_styles: [u8] = embed "../../style.css"
const lane_styles: [u8] = embed "lane.css"

test "allowed words are green and forbidden ones are pink, in the lane too" {
  expect page_styles.contains(`.allowed { --tone: var(--green-chalk) }`)
  expect page_styles.contains(`.forbidden { --tone: var(--pink-chalk) }`)
  expect lane_styles.contains(
    `.outcome-landed, .passed.outcome-missed { --tone: var(--green-chalk) }`
  )
  expect lane_styles.contains(
    `.outcome-leapt, .passed.outcome-splashed { --tone: var(--pink-chalk) }`
  )
}
