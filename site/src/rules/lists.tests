import ./misunderstandings { misunderstandings_of }
import ./plain_game { PlainVisitor }
import ./rule { Rule }
import ./words { Word }

test "a plain visitor has the same hardest four, in the same order" (
  secret: Rule,
  words: List<Word>,
) {
  set_time_limit(120s)
  (plain, all) = (PlainVisitor(secret.phrase()), misunderstandings_of(secret))
  for count in 0..=min(words.size, 12) {
    chalked = words[..count]
    listed = Listing.hardest.from(all.filter(it => it.survives(chalked)))
    expect listed.map(it => (it.rule.phrase(), it.mistakes.size())) == plain.hardest(chalked)
  }
}
