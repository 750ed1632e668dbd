// The lemmas for rubbing out the spares.
part of spares

proof fn spare_means(word: Word, all: [Misunderstanding], chalked: [Word]) {
  claim (sighting_of(word, all, chalked) is :spare) == is_spare(word, all, chalked)
}

proof fn order_is_kept(first: [Word], before: [Word], after: [Word], word: Word) {
  require every other: Word { after.has(other) == (other != word and before.has(other)) }
  claim first.filter(it => before.has(it)).filter(it => it != word)
    == first.filter(it => after.has(it))

  if first.size > 0 { order_is_kept(first[..first.size - 1], before, after, word) }
}

spec fn agree_on(words: [Word], one: [Word], other: [Word]) -> Bool {
  every word in words { one.has(word) == other.has(word) }
}

spec fn are_in_order(choices: [Court], words: [Word]) -> Bool {
  every later in 0..choices.size {
    every earlier in 0..later {
      wins_a_tie(choices[earlier].words, choices[later].words, words)
    }
  }
}

proof fn is_still_a_choice(choice: Court, court: Court, shown: [Word], word: Word) {
  require is_choice(choice, court, shown) and shown.has(word)
  claim is_choice(without(choice, word), court, shown)

  order_is_kept(court.words, choice.words, without(choice, word).words, word)
}

// So a choice that leaves a spare isn't the best.
proof fn a_spare_could_go(
  choice: Court,
  court: Court,
  shown: [Word],
  all: [Misunderstanding],
  word: Word,
) {
  require is_choice(choice, court, shown) and has_same_stars(choice, court, all) and shown.has(word)

  spec better = without(choice, word)
  claim if is_spare(word, all, choice.words) {
    is_choice(better, court, shown)
      and has_same_stars(better, court, all)
      and better.words.size < choice.words.size
  }

  is_still_a_choice(choice, court, shown, word)
}

// Two choices that keep the same words are the same, since both keep the court's order.
proof fn is_listed(choice: Court, choices: [Court], court: Court, shown: [Word]) {
  require is_choice(choice, court, shown) and every it in choices { is_choice(it, court, shown) }
  require any it in choices { agree_on(court.words, it.words, choice.words) }
  claim any it in choices { it.words == choice.words }

  prove every it in choices {
    if agree_on(court.words, it.words, choice.words) { it.words == choice.words }
  } by {
    filter_same(court.words, word => it.words.has(word), word => choice.words.has(word))
  }
}
