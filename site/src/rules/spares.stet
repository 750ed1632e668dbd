// Rubbing out the spare words all at once.
import ./court { Court }
import ./lesson { Lesson }
import ./misunderstandings { Misunderstanding, misunderstandings_of }
import ./rule { Rule }
import ./telescope { sighting_of }
import ./words { Word }

part proofs/spares

// The words on which the telescope shows "spare", in their order.
pub fn spares_among(chalked: [Word], all: [Misunderstanding]) -> List<Word> {
  claim every word: Word {
    result.has(word) == (sighting_of(word, all, chalked) is :spare)
  }

  chalked.filter(word => sighting_of(word, all, chalked) is :spare)
}

// Two words may each be spare only while the other is there, so each is looked at again in its
// turn, and the earlier one stays. `shown` has those that the player saw as spare, and no other
// goes, even if another tab has changed the squares since.
pub fn without_spares(court: Court, shown: [Word], all: [Misunderstanding]) -> Court {
  // Only words that showed "spare" go. None is added, and those that stay keep their order.
  claim every word in court.words { result.words.has(word) or shown.has(word) }
  claim result.words == court.words.filter(word => result.words.has(word))

  // Any of them that stays is no longer spare.
  claim every word in shown { not is_spare(word, all, result.words) }

  // No star comes back.
  claim every it in all { it.survives(result.words) == it.survives(court.words) }

  // No other choice that does all that is better.
  claim every rival: List<Word> {
    if is_safe_choice(rival, court.words, shown, all) {
      is_as_good(result.words, rival, court.words)
    }
  }

  claim never panics

  var tidied = court
  last_first = shown.reversed()
  for at, word in last_first {
    invariant tidied.words == court.words.filter(other => tidied.words.has(other))
    invariant every done in last_first[..at] { not is_spare(done, all, tidied.words) }
    invariant every it in all { it.survives(tidied.words) == it.survives(court.words) }

    proof spare_means(word, all, tidied.words)
    spec before = tidied.words
    if sighting_of(word, all, tidied.words) is :spare {
      tidied.rub_out(word)
      proof order_is_kept(court.words, before, tidied.words, word)
    }
  }

  tidied
}

// Keeping just these of the chalked words takes only some of `shown`, and brings back no star.
spec fn is_safe_choice(
  kept: [Word],
  chalked: [Word],
  shown: [Word],
  all: [Misunderstanding],
) -> Bool {
  (every word in chalked { kept.has(word) or shown.has(word) }) and every it in all {
    it.survives(chalked.filter(word => kept.has(word))) == it.survives(chalked)
  }
}

// It leaves fewer of the chalked words. Or it leaves as many, and rubs out the last on which the
// two differ, if there is one.
spec fn is_as_good(kept: [Word], rival: [Word], chalked: [Word]) -> Bool {
  rival_size = chalked.count(word => rival.has(word))
  kept.size < rival_size
    or (kept.size == rival_size and every at, word in chalked {
      if kept.has(word) and not rival.has(word) {
        any later in at + 1..chalked.size { kept.has(chalked[later]) != rival.has(chalked[later]) }
      }
    })
}

// It's chalked, and whatever it rules out, another chalked word rules out too.
spec fn is_spare(word: Word, all: [Misunderstanding], chalked: [Word]) -> Bool {
  chalked.has(word) and every it in all {
    if it.mistakes.has(word) {
      any other in chalked { other != word and it.mistakes.has(other) }
    }
  }
}

// After a press in a tab that shows the squares as they are, no word is spare.
pub proof fn no_spare_is_left(court: Court, all: [Misunderstanding], word: Word) {
  spec tidied = without_spares(court, spares_among(court.words, all), all)
  claim sighting_of(word, all, tidied.words) is not :spare

  spare_means(word, all, court.words)
  spare_means(word, all, tidied.words)
}

// Whatever the tab showed, he unlearns nothing.
pub proof fn tidying_does_no_harm(secret: Rule, court: Court, shown: [Word]) {
  spec tidied = without_spares(court, shown, misunderstandings_of(secret))
  claim Lesson(secret, tidied.words).is_learned() == Lesson(secret, court.words).is_learned()
}
