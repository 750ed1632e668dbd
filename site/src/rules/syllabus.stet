// The twelve lessons, from the easiest to the hardest.
import ./misunderstandings { misunderstandings_of }
import ./plan { shortest_lesson }
import ./rule { Rule, has, lacks }

// `fewest` is the number of words in the shortest lesson that teaches the secret.
pub data Topic { title: Text, secret: Rule, fewest: Int }

pub fn Topic.new(title: Str, secret: Rule) -> Topic {
  Topic { title, secret, fewest: shortest_lesson(misunderstandings_of(secret)).size }
}

// As a constant, this is searched when the site is built, and not each time that it loads.
pub const syllabus: List<Topic> = [
  Topic("First steps", :just(has(:vowel_first))),
  Topic("Seeing double", :just(has(:double))),
  Topic("A hard landing", :just(lacks(:vowel_last))),
  Topic("Bookends", :just(has(:same_ends))),
  Topic("Both feet", :both(has(:short), has(:vowel_first))),
  Topic("Either foot", :either(has(:vowel_first), has(:vowel_last))),
  Topic("The playground classic", :both(has(:double), lacks(:vowel_last))),
  Topic("In other words", :both(has(:even), lacks(:short))),
  Topic("Keep it under your hat", :both(has(:same_ends), lacks(:one_vowel))),
  Topic("There and back", :just(has(:mirror))),
  Topic("Neither, nor", :both(lacks(:has_e), lacks(:double))),
  Topic("The final exam", :either(has(:short), has(:mirror))),
]

pub const most_hats = 3

// How many times the visitor tips his hat for a lesson that succeeded.
pub fn Topic.hats_for(self, word_count: Int) -> Int {
  if word_count <= @fewest { most_hats } else if word_count <= @fewest + 2 { 2 } else { 1 }
}
