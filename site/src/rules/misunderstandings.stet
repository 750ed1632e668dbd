// The wrong rules that stand between the visitor and a secret. This is the teacher's view of the
// lesson, and the visitor's guess never depends on it.
import ./lesson { Lesson }
import ./rule { Rule }
import ./visitor { every_rule, fits }
import ./word_set { WordSet }
import ./words { Word }

part proofs/misunderstandings

// Chalking any one of its `mistakes` rules a misunderstanding out.
pub data Misunderstanding { rule: Rule, mistakes: WordSet }

// Every wrong rule that the visitor would think of before a right one, simplest first. Rules that
// agree on every word count as one.
pub fn misunderstandings_of(secret: Rule) -> List<Misunderstanding> {
  // Each is in his way and has its true mistakes, and none that's in his way is left out.
  claim every it in result { is_misunderstanding(it, secret) }
  claim every rule: Rule {
    if is_in_the_way(rule, secret) { is_counted(rule, secret, result) }
  }

  // A lesson succeeds exactly when its words have ruled them all out.
  claim every lesson: Lesson {
    if lesson.secret == secret { lesson.is_learned() == are_ruled_out(result, lesson.words()) }
  }

  claim never panics

  var found = List<Misunderstanding>(), seen = Set<WordSet>()
  rules = rules_by_fuss()
  for at, rule in rules {
    invariant every it in found { is_misunderstanding(it, secret) }
    invariant every done in rules[..at] { not is_right(done, secret) }
    invariant every done in rules[..at] { is_counted(done, secret, found) }
    invariant every set in seen {
      any it in found { it.mistakes == set }
    }

    differences = rule.differences_from(secret)
    if differences.is_empty() {
      prove is_right(rule, secret)
      prove every other: Rule {
        if is_in_the_way(other, secret) { rules[..at].has(other) }
      }

      break
    }

    prove not is_right(rule, secret)
    prove is_in_the_way(rule, secret)
    mistakes = WordSet.of(differences)
    prove are_mistakes_of(mistakes, rule, secret)
    if not seen.has(mistakes) { found.push(Misunderstanding { rule, mistakes }) }
    seen.add(mistakes)
  }

  prove every lesson: Lesson {
    if lesson.secret == secret { lesson.is_learned() == are_ruled_out(found, lesson.words()) }
  } by {
    learned_when_none_is_left(lesson, found)
  }

  found
}

// Every rule, in the order that he thinks of them.
fn rules_by_fuss() -> List<Rule> {
  claim every rule: Rule { result.has(rule) }
  claim every later in 0..result.size {
    every earlier in 0..later { result[earlier].comes_before(result[later]) }
  }

  every_rule().sorted_by(rule => rule.fuss())
}

spec fn is_right(rule: Rule, secret: Rule) -> Bool {
  every word: Word { rule.allows(word) == secret.allows(word) }
}

// He'd think of this rule before any that's right.
spec fn is_in_the_way(rule: Rule, secret: Rule) -> Bool {
  every other: Rule {
    if is_right(other, secret) { rule.comes_before(other) }
  }
}

spec fn are_mistakes_of(words: WordSet, rule: Rule, secret: Rule) -> Bool {
  every word: Word {
    words.has(word) == (rule.allows(word) != secret.allows(word))
  }
}

spec fn is_misunderstanding(it: Misunderstanding, secret: Rule) -> Bool {
  is_in_the_way(it.rule, secret) and are_mistakes_of(it.mistakes, it.rule, secret)
}

spec fn is_counted(rule: Rule, secret: Rule, all: [Misunderstanding]) -> Bool {
  any it in all { are_mistakes_of(it.mistakes, rule, secret) }
}

pub spec fn are_ruled_out(all: [Misunderstanding], chalked: [Word]) -> Bool {
  every it in all {
    any word in chalked { it.mistakes.has(word) }
  }
}

pub fn Misunderstanding.survives(self, chalked: [Word]) -> Bool {
  claim result == every word in chalked { not @mistakes.has(word) }

  not chalked.any(word => @mistakes.has(word))
}

// How many of them each word rules out, that the words before it hadn't.
pub fn ruled_out_by_each(all: [Misunderstanding], chalked: [Word]) -> List<Int> {
  var counts = List.filled(chalked.size, 0)
  for misunderstanding in all {
    if chalked.find_where(word => misunderstanding.mistakes.has(word)) is some(first) {
      counts[first] += 1
    }
  }

  counts
}
