// Why ruling out the misunderstandings is the same as teaching the visitor.
part of misunderstandings

proof fn learned_when_none_is_left(lesson: Lesson, all: [Misunderstanding]) {
  require every it in all { is_misunderstanding(it, lesson.secret) }
  require every rule: Rule {
    if is_in_the_way(rule, lesson.secret) { is_counted(rule, lesson.secret, all) }
  }

  claim lesson.is_learned() == are_ruled_out(all, lesson.words())

  if lesson.is_learned() {
    // He passed over each of them on the way to a right rule, so some example is against it.
    prove every it in all {
      any word in lesson.words() { it.mistakes.has(word) }
    } by {
      prove it.rule.comes_before(lesson.guess)
      prove not fits(it.rule, lesson.examples)
      prove any example in lesson.examples { it.mistakes.has(example.word) }
    }
  } else {
    // Every right rule fits the examples, so his wrong guess comes before them all. That puts it in
    // the list, and no example is against it.
    prove is_in_the_way(lesson.guess, lesson.secret)
    prove is_counted(lesson.guess, lesson.secret, all)
  }
}
