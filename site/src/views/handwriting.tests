// Reads the chalk on the page by its strokes, as a player does, and not by the text that's there
// for screen readers.
import test_tabs { BrowserTab, css }

// Each of these was checked by eye. If you redraw one, look at a screenshot before you change it
// here.
table reading_of(strokes: Str) -> Str {
  "M0 14L5 0L10 14M2 9.5H8.4"              => "a"
  "M0 14V0C9 0 9 6.5 2 6.5C10.5 6.5 10.5 14 0 14" => "b"
  "M9 2C5 -2 0 1 0 7S5 16 9 12"            => "c"
  "M0 0V14C12 14 12 0 0 0"                 => "d"
  "M7 0L0 .3V14L7.4 13.7M0 7H6"            => "e"
  "M7.4 0L0 .3V14M0 7H6"                   => "f"
  "M9 2C5 -2 0 1 0 7C0 16 10 16 10 8H5.5"  => "g"
  "M0 0V14M8 0V14M0 7.2L8 6.8"             => "h"
  "M0 0H4M2 0V14M0 14H4"                   => "i"
  "M7 0V10C7 15.5 0 15.5 0 10.5"           => "j"
  "M0 0V14M8 0L0 8M2.5 6L8.4 14"           => "k"
  "M0 0V14L7 13.7"                         => "l"
  "M0 14L1 0L6 10L11 0L12 14"              => "m"
  "M0 14V0L9 14V0"                         => "n"
  "M5.5 0C-1.5 0 -2 14 5 14S11.5 0 4.5 .3" => "o"
  "M0 14V0C10.5 -.5 10.5 8.5 0 8"          => "p"
  "M0 14V0C10 -.5 10 7.5 1.5 7.5L8.4 14"   => "r"
  "M7.6 1.5C3 -2.5 -4 3.5 4 7S4.5 16.5 0 12.3" => "s"
  "M0 .3L9 0M4.5 .2V14"                    => "t"
  "M0 0V9C0 15.7 9 15.7 9 9V0"             => "u"
  "M0 0L5 14L10 0"                         => "v"
  "M0 0L3.5 14L7 3L10.5 14L14 0"           => "w"
  "M0 0H8L0 14H8.4"                        => "z"
  ""                                       => " "
  "M-6 0L-2 5L7 -6"                        => "✓"
  "M-5 -5L5 5M5 -5L-5 5"                   => "✗"
  else                                     => "?"
}

fn strokes_at(tab: BrowserTab, selector: Str) -> Text {
  tab.attribute(css(selector), "d") else panic("{selector} has no strokes")
}

// What's chalked inside the one element that the selector matches.
pub fn writing_in(tab: BrowserTab, selector: Str) -> Text {
  letters = "{selector} .lettering path"
  List
    .filled_by(tab.count(css(letters)), at => {
      Text(reading_of(strokes_at(tab, "{letters}:nth-child({at + 1})")))
    })
    .join("")
}

// The words of a caption, each of which is chalked by itself.
pub fn caption_in(tab: BrowserTab, selector: Str) -> Text {
  words = "{selector} .caption-word"
  List
    .filled_by(tab.count(css(words)), at => writing_in(tab, "{words}:nth-child({at + 1})"))
    .join(" ")
}

pub fn tick_or_cross_in(tab: BrowserTab, selector: Str) -> Text {
  reading_of(strokes_at(tab, "{selector} .tick-or-cross path"))
}
