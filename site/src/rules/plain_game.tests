// The game as the help describes it, played slowly and from the phrases. It shares the tables of
// words and features with the real one, and nothing else.
import ./english { words_allowed }
import ./features { Feature }
import ./words { Word }

// `mistakes` has a bit for each word on which the phrase and the secret disagree.
data Idea { phrase: Text, mistakes: u64 }

// All that he might say, in the order that he thinks of it, up to the first that's right.
pub type PlainVisitor { ideas: List<Idea> }

pub fn PlainVisitor.new(secret: Str) -> PlainVisitor {
  var ideas = List<Idea>()
  for phrase in phrases_by_fuss() {
    mistakes = bits(words_allowed(phrase)) ^ bits(words_allowed(secret))
    ideas.push(Idea { phrase, mistakes })
    if mistakes == 0 { break }
  }

  PlainVisitor { ideas }
}

fn phrases_by_fuss() -> List<Text> {
  clauses = Feature.all.map(it => (it.phrase, Int(it.fuss)))
    + Feature.all.map(it => (it.opposite, Int(it.fuss) + 1))
  var all: List<(Text, Int)> = [("no matter what", 0), ("under no circumstances", 0)]
  for (first, fuss) in clauses {
    all.push(("if {first}", fuss))
    for (second, more) in clauses { all.push(("if {first} and {second}", fuss + 3 + more)) }
    for (second, more) in clauses { all.push(("if {first} or {second}", fuss + 4 + more)) }
  }

  all.sorted_by(it => it.1).map(it => it.0)
}

fn bits(words: [Word]) -> u64 {
  var all: u64 = 0
  for word in words { all |= u64(1) << Int(word) }
  all
}

fn PlainVisitor.first_fit(self, chalked: u64) -> read Idea {
  @ideas.first_where(idea => (idea.mistakes & chalked) == 0) else panic("the secret fits")
}

pub fn PlainVisitor.guess(self, chalked: [Word]) -> Text { @first_fit(bits(chalked)).phrase }

pub fn PlainVisitor.misunderstandings_left(self, chalked: [Word]) -> Int {
  shown = bits(chalked)
  Set.of(@ideas.map(idea => idea.mistakes).filter(it => it != 0 and (it & shown) == 0)).size
}

// The four that the fewest words rule out, each with that number of words.
pub fn PlainVisitor.hardest(self, chalked: [Word]) -> List<(Text, Int)> {
  shown = bits(chalked)
  var found = List<(Text, Int)>(), seen = Set<u64>()
  for word_count in 1..=Word.all.size {
    for idea in @ideas {
      if found.size == 4 { return found }
      is_due = (idea.mistakes & shown) == 0 and idea.mistakes.count_ones() == word_count
      if is_due and not seen.has(idea.mistakes) {
        seen.add(idea.mistakes)
        found.push((idea.phrase, word_count))
      }
    }
  }

  found
}

// What the telescope should show on a word, which is found by picking it and counting again.
pub fn PlainVisitor.figure(self, chalked: [Word], word: Word) -> Text {
  now = @misunderstandings_left(chalked)
  if chalked.has(word) {
    back = @misunderstandings_left(chalked.filter(other => other != word)) - now
    if back == 0 { "spare" } else { "+{back.with_commas()}" }
  } else {
    out = now - @misunderstandings_left(chalked + [word])
    if out == 0 { "" } else { "−{out.with_commas()}" }
  }
}

// What "Rub out spares" should leave, which is found by trying every choice of the words that show
// "spare". A choice has a bit for each that goes, so the larger of two has the last that differs.
pub fn PlainVisitor.tidied(self, chalked: [Word]) -> List<Word> {
  spares = chalked.filter(word => @figure(chalked, word) == "spare")
  stars = @misunderstandings_left(chalked)
  var best: List<Word> = chalked
  for choice in 0..(1 << spares.size) {
    kept = chalked.filter(word => not (spares.find(word) is some(at) and ((choice >> at) & 1) == 1))
    if kept.size <= best.size and @misunderstandings_left(kept) == stars { best = kept }
  }

  best
}

// Tries every choice of one word, then of two, and so on.
pub fn PlainVisitor.fewest_words(self) -> Int {
  var count = 0
  while not @can_learn(0, count, 0) { count += 1 }
  count
}

fn PlainVisitor.can_learn(self, chalked: u64, more: Int, from: Int) -> Bool {
  if more == 0 { return @first_fit(chalked).mistakes == 0 }
  for at in from..Word.all.size {
    if @can_learn(chalked | (u64(1) << at), more - 1, at + 1) { return true }
  }

  false
}
