import ./misunderstandings { misunderstandings_of }
import ./plain_game { PlainVisitor }
import ./rule { Rule }

test "each figure is what a plain visitor's count would change by" (
  secret: Rule,
  picks: List<Word>,
) {
  set_time_limit(120s)
  var court = Court()
  for word in picks { court.chalk(word) }
  (plain, all) = (PlainVisitor(secret.phrase()), misunderstandings_of(secret))
  for word in Word.all {
    expect sighting_of(word, all, court.words).figure() == plain.figure(court.words, word)
  }
}
