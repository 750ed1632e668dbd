// The twelve lessons, from the easiest to the hardest.
import ./rule { has, lacks }
import ./topic { Topic }

// As a constant, this is searched when the site is built, and not each time that it loads.
pub const syllabus: List<Topic> = [
  Topic("First steps", :just(has(:vowel_first))),
  Topic("Seeing double", :just(has(:double))),
  Topic("A hard landing", :just(lacks(:vowel_last))),
  Topic("Bookends", :just(has(:same_ends))),
  Topic("Both feet", :both(has(:short), has(:vowel_first))),
  Topic("Either foot", :either(has(:vowel_first), has(:vowel_last))),
  Topic("The playground classic", :both(has(:double), lacks(:vowel_last))),
  Topic("In other words", :both(has(:even), lacks(:short))),
  Topic("Keep it under your hat", :both(has(:same_ends), lacks(:one_vowel))),
  Topic("There and back", :just(has(:mirror))),
  Topic("Neither, nor", :both(lacks(:has_e), lacks(:double))),
  Topic("The final exam", :either(has(:short), has(:mirror))),
]
