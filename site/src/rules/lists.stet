// The notebook's two lists of misunderstandings, and the words that are marked for those picked.
import ./misunderstandings { Misunderstanding }
import ./words { Word, every_word }

pub const most_listed = 4

pub table Listing | title: Str {
  next            | "Next up his sleeve"
  hardest         | "Hardest to rule out"
}

// `left` is in the order that he thinks of them.
pub fn Listing.from(self, left: [Misunderstanding]) -> List<Misunderstanding> {
  match self {
    // The first is his guess, which he has already said.
    :next => left[min(left.size, 1)..min(left.size, most_listed + 1)]
    :hardest => hardest_of(left)
  }
}

// Those that the fewest words rule out. The sort is stable, so ties stay in his order.
fn hardest_of(left: [Misunderstanding]) -> List<Misunderstanding> {
  claim result.size == min(left.size, 4)
  claim every it in result { left.has(it) }
  claim every at in 1..result.size { result[at - 1].mistakes.size() <= result[at].mistakes.size() }
  claim every other in left {
    result.has(other) or every it in result { it.mistakes.size() <= other.mistakes.size() }
  }

  var hardest = left.sorted_by(it => it.mistakes.size())
  hardest.truncate(most_listed)
  hardest
}

// The words that would each rule out all of those that are picked. With no picks, none is marked.
pub fn marked_for(picked: [Misunderstanding]) -> List<Word> {
  claim every word: Word {
    result.has(word) == (not picked.is_empty() and every it in picked { not it.survives([word]) })
  }

  if picked.is_empty() { return [] }
  every_word().filter(word => picked.all(it => it.mistakes.has(word)))
}
