// Rubbing out the spare words all at once.
import ./court { Court }
import ./lesson { Lesson }
import ./misunderstandings { Misunderstanding, misunderstandings_of }
import ./rule { Rule }
import ./telescope { sighting_of }
import ./words { Word }

part proofs/spares

// The words on which the telescope shows "spare", in their order.
pub fn spares_among(chalked: [Word], all: [Misunderstanding]) -> List<Word> {
  claim every word: Word {
    result.has(word) == (sighting_of(word, all, chalked) is :spare)
  }

  chalked.filter(word => sighting_of(word, all, chalked) is :spare)
}

// Two words may each be spare only while the other is there, so this takes as many as can go
// together. `shown` has those that the player saw as spare, and no other goes, even if another tab
// has changed the squares since.
pub fn without_spares(court: Court, shown: [Word], all: [Misunderstanding]) -> Court {
  // Only words that showed "spare" go. None is added, and those that stay keep their order.
  claim every word in court.words { result.words.has(word) or shown.has(word) }
  claim result.words == court.words.filter(word => result.words.has(word))

  // Any of them that stays is no longer spare.
  claim every word in shown { not is_spare(word, all, result.words) }

  // No star comes back.
  claim every it in all { it.survives(result.words) == it.survives(court.words) }

  // No other choice that does all that is better.
  claim every rival: Court {
    if is_choice(rival, court, shown) and has_same_stars(rival, court, all) {
      is_no_worse(result, rival, court)
    }
  }

  claim never panics

  put_out = all.filter(it => not it.survives(court.words))
  choices = choices_of(court, shown)
  var best = court
  for at, choice in choices {
    invariant every it in put_out { not it.survives(best.words) }
    invariant every done in choices[..at] {
      if every it in put_out { not it.survives(done.words) } { is_no_worse(best, done, court) }
    }

    invariant best == court or any done in 0..at { choices[done] == best }

    if choice.words.size < best.words.size and not put_out.any(it => it.survives(choice.words)) {
      best = choice
    }
  }

  prove every word in shown { not is_spare(word, all, best.words) } by {
    a_spare_could_go(best, court, shown, all, word)
  }

  best
}

// Every way to rub out some of `shown`, which is at most 4,096. Of any two, the earlier is the one
// that rubs out the last word on which they differ.
fn choices_of(court: Court, shown: [Word]) -> List<Court> {
  claim every choice in result { is_choice(choice, court, shown) }
  claim every choice: Court {
    if is_choice(choice, court, shown) {
      any it in result { it.words == choice.words }
    }
  }

  claim are_in_order(result, court.words)
  claim never panics

  var choices: List<Court> = [court]
  for at, word in court.words {
    invariant every choice in choices { is_choice(choice, court, shown) }
    invariant every choice in choices {
      every later in at..court.words.size { choice.words.has(court.words[later]) }
    }

    invariant every choice: Court {
      if is_choice(choice, court, shown) {
        any it in choices { agree_on(court.words[..at], it.words, choice.words) }
      }
    }

    invariant are_in_order(choices, court.words)

    if shown.has(word) {
      prove every choice in choices { is_choice(without(choice, word), court, shown) } by {
        is_still_a_choice(choice, court, shown, word)
      }

      choices = choices.map(choice => without(choice, word)) + choices
    }
  }

  prove every choice: Court {
    if is_choice(choice, court, shown) {
      any it in choices { it.words == choice.words }
    }
  } by {
    is_listed(choice, choices, court, shown)
  }

  choices
}

fn without(start: Court, word: Word) -> Court {
  var court = start
  court.rub_out(word)
  court
}

// It's the court, less some of `shown`.
spec fn is_choice(choice: Court, court: Court, shown: [Word]) -> Bool {
  choice.words == court.words.filter(word => choice.words.has(word))
    and every word in court.words { choice.words.has(word) or shown.has(word) }
}

spec fn has_same_stars(choice: Court, court: Court, all: [Misunderstanding]) -> Bool {
  every it in all { it.survives(choice.words) == it.survives(court.words) }
}

spec fn is_no_worse(one: Court, other: Court, court: Court) -> Bool {
  one.words.size < other.words.size
    or (one.words.size == other.words.size and wins_a_tie(one.words, other.words, court.words))
}

// The last of the words on which they differ, if there is one, isn't one that the first keeps.
spec fn wins_a_tie(one: [Word], other: [Word], words: [Word]) -> Bool {
  every at, word in words {
    if one.has(word) and not other.has(word) {
      any later in at + 1..words.size { one.has(words[later]) != other.has(words[later]) }
    }
  }
}

// It's chalked, and whatever it rules out, another chalked word rules out too.
spec fn is_spare(word: Word, all: [Misunderstanding], chalked: [Word]) -> Bool {
  chalked.has(word) and every it in all {
    if it.mistakes.has(word) {
      any other in chalked { other != word and it.mistakes.has(other) }
    }
  }
}

// After a press in a tab that shows the squares as they are, no word is spare.
pub proof fn no_spare_is_left(court: Court, all: [Misunderstanding], word: Word) {
  spec tidied = without_spares(court, spares_among(court.words, all), all)
  claim sighting_of(word, all, tidied.words) is not :spare

  spare_means(word, all, court.words)
  spare_means(word, all, tidied.words)
}

// Whatever the tab showed, he unlearns nothing.
pub proof fn tidying_does_no_harm(secret: Rule, court: Court, shown: [Word]) {
  spec tidied = without_spares(court, shown, misunderstandings_of(secret))
  claim Lesson(secret, tidied.words).is_learned() == Lesson(secret, court.words).is_learned()
}
