// A secret and some saves for the tests to share. The saves are written by hand, and never by the
// page's own encoder, so the tests notice if the format changes.
import ./rule { Rule, has }
import ./topic { Topic }

// Lesson 1. BANANA and ACORN are a shortest way to teach it.
pub const vowel_first = Rule.just(has(:vowel_first))
pub const first_steps = Topic("First steps", vowel_first)

// A slate with these words. `more` has its other fields, as in `"best":2`.
pub fn slate_text(words: Str, more: Str = "") -> Text {
  quoted = words.words().map(word => "\"{word}\"").join(",")
  court = `"court":{"words":[` + quoted + "]}"
  if more.is_empty() { "\{{court}}" } else { "\{{court},{more}}" }
}

// A save with each of these slates under its secret's code.
pub fn save_text(slates: [(Text, Text)]) -> Text {
  `{"slates":{` + slates.map(((code, slate)) => "\"{code}\":{slate}").join(",") + "}}"
}

expect save_text([("double", slate_text("ant bee", more: `"best":2`)), ("even", slate_text(""))])
  == `{"slates":{"double":{"court":{"words":["ant","bee"]},"best":2},"even":{"court":{"words":[]}}}}`
