// The wrong rules that stand between the visitor and a secret. This is the teacher's view of the
// lesson, and the visitor's guess never depends on it.
import ./rule { Rule }
import ./visitor { every_rule }
import ./word_set { WordSet }
import ./words { Word }

// Chalking any one of its `mistakes` rules a misunderstanding out.
pub data Misunderstanding { rule: Rule, mistakes: WordSet }

// Every wrong rule that the visitor would think of before a right one, simplest first. Rules that
// agree on every word count as one.
pub fn misunderstandings_of(secret: Rule) -> List<Misunderstanding> {
  var found = List<Misunderstanding>(), seen = Set<WordSet>()
  for rule in every_rule().sorted_by(rule => rule.fuss()) {
    differences = rule.differences_from(secret)
    if differences.is_empty() { break }
    mistakes = WordSet.of(differences)
    if not seen.has(mistakes) { found.push(Misunderstanding { rule, mistakes }) }
    seen.add(mistakes)
  }

  found
}

pub fn Misunderstanding.survives(self, chalked: [Word]) -> Bool {
  not chalked.any(word => @mistakes.has(word))
}

// How many of them each word rules out, that the words before it hadn't.
pub fn ruled_out_by_each(all: [Misunderstanding], chalked: [Word]) -> List<Int> {
  var counts = List.filled(chalked.size, 0)
  for misunderstanding in all {
    if chalked.find_where(word => misunderstanding.mistakes.has(word)) is some(first) {
      counts[first] += 1
    }
  }

  counts
}
