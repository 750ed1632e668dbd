// A set of words as bits, for the search in plan.stet. It's in two halves because a u64 is slow in
// JavaScript.
import ./words { Word, every_word }

const half = 32

pub type WordSet { low: u32 = 0, high: u32 = 0 }

pub fn WordSet.of(words: [Word]) -> WordSet {
  claim every word: Word { result.has(word) == words.has(word) }

  var set = WordSet {}
  for word in words { set.add(word) }
  set
}

pub fn WordSet.add(edit self, word: Word) {
  claim every other: Word { @has(other) == (other == word or (old self).has(other)) }

  at = Int(word)
  if at < half { @low |= u32(1) << at } else { @high |= u32(1) << (at - half) }
}

pub fn WordSet.has(self, word: Word) -> Bool {
  at = Int(word)
  bits = if at < half { @low >> at } else { @high >> (at - half) }
  (bits & 1) == 1
}

pub fn WordSet.size(self) -> Int { @low.count_ones() + @high.count_ones() }

pub fn WordSet.without(self, other: WordSet) -> WordSet {
  claim every word: Word { result.has(word) == (@has(word) and not other.has(word)) }

  WordSet { low: @low & ~other.low, high: @high & ~other.high }
}

pub fn WordSet.words(self) -> List<Word> {
  claim every word: Word { result.has(word) == @has(word) }

  every_word().filter(word => @has(word))
}
