// Plays in two tabs, and checks what he says against what the player has just seen happen.
import random
import test_tabs { BrowserTab, css, open_tab, wait }
import ./helpers { behind_the_back_of, chalk, guess, spoken, squares }
import ./remarks { remark_on }
import ./rules/words { Word }

with test_tabs

type Happening = chalked | rubbed_out(Text) | missed

const second_thoughts: List<Text> = [
  "Then it's perfectly clear:",
  "Ah, silly me. Of course:",
  "I see it now. Surely:",
  "Do forgive me. I meant to say:",
  "This time I'm quite certain:",
]

// His first line and his lead-in, as README.md gives them.
fn lines_after(tab: BrowserTab, happening: Happening, has_guess_changed: Bool) -> List<Text> {
  words = squares(tab)
  last = words.last() else return [
    "Good evening! I'm new to this planet. May I play?",
    "Until you chalk an example, I shall assume:",
  ]

  remark = remark_on(Word.from_name(last) else panic("it isn't a word"))
  match happening {
    :missed => [remark, "Where was I? Ah, yes:"]
    :rubbed_out(word) => [
      "No more {word.upper_ascii()}? I shall forget that I saw it.",
      if has_guess_changed { "Then I must think again:" } else { "No matter. I still think:" },
    ]
    :chalked if not has_guess_changed => [remark, "It's just as I thought:"]
    :chalked if tab.is_visible(css(".report")) => [remark, "Oh! Now it dawns on me:"]
    :chalked => [remark, second_thoughts[(words.size - 1) % 5]]
  }
}

// With few words, many picks are rub-outs, and the squares often come back to what they were.
const few_words: List<Text> = ["muffin", "sofa", "bell", "tuba", "acorn", "banana"]

test "through a game in two tabs, what he says is about what just happened" {
  set_time_limit(120s)
  number = each(1..=12)
  var dice = random.new(number)
  (tab, other) = (open_tab("/?lesson={number}"), open_tab("/?lesson={number}"))
  neighbor = open_tab("/?secret=has_o")
  for _ in 0..24 {
    (words, guess_before, said_before) = (squares(tab), guess(tab), spoken(tab))
    word = few_words[dice.below(few_words.size)]
    var happening = Happening.missed
    match dice.below(14) {
      0 => tab.reload()
      1 => {
        tab.click("Lesson {if number == 1 { "2: Seeing double" } else { "1: First steps" }}")
        tab.back()
      }
      2 if not words.is_empty() => tab.click("Wash it all away")
      3 if not words.is_empty() => {
        tab.click("Wash it all away")
        tab.click("Put them back")
        expect squares(tab) == words and guess(tab) == guess_before
      }
      4 | 5 => {
        other.reload()
        chalk(other, if dice.below(2) == 0 { word } else { "{word} {word}" })
      }
      6 => {
        behind_the_back_of(tab, it => chalk(it, "wig"))
        chalk(tab, word)
      }
      7 => {
        // A move in some other lesson is nothing to him.
        chalk(neighbor, word)
        wait(100ms)
        expect spoken(tab) == said_before
        continue
      }
      else => {
        chalk(tab, word)
        happening = if words.has(word) { :rubbed_out(word) } else { :chalked }
      }
    }

    wait(100ms)
    expect spoken(tab)[..2] == lines_after(tab, happening, guess(tab) != guess_before)
  }
}
