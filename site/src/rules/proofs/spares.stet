// The lemmas for rubbing out the spares.
part of spares

proof fn spare_means(word: Word, all: [Misunderstanding], chalked: [Word]) {
  claim (sighting_of(word, all, chalked) is :spare) == is_spare(word, all, chalked)
}

proof fn order_is_kept(first: [Word], before: [Word], after: [Word], word: Word) {
  require every other: Word { after.has(other) == (other != word and before.has(other)) }
  claim first.filter(it => before.has(it)).filter(it => it != word)
    == first.filter(it => after.has(it))

  if first.size > 0 { order_is_kept(first[..first.size - 1], before, after, word) }
}
