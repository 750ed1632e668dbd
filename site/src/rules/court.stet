// The hopscotch squares, and the words that are chalked in them.
import json { Json }
import ./words { Word }

pub const square_count = 12

// The score is the number of words, so no word may take up two squares.
pub type Court { pub readonly words: List<Word> }
  claim @words.size <= square_count
  // allow(slow-guard): there are only twelve squares.
  claim every later in 0..@words.size {
    every earlier in 0..later { @words[earlier] != @words[later] }
  }

pub Court is Json

pub fn Court.new() -> Court { Court { words: [] } }

pub fn Court.is_full(self) -> Bool { @words.size == square_count }

// Does nothing if the word is already there, or if no square is free.
pub fn Court.chalk(edit self, word: Word) {
  spec is_refused = old @words.has(word) or old @words.size == square_count
  claim @words == if is_refused { old @words } else { old @words + [word] }

  if not @words.has(word) and not @is_full() { @words.push(word) }
}

// The other words close up, and stay in their order.
pub fn Court.rub_out(edit self, word: Word) {
  claim @words == (old @words).filter(other => other != word)
  claim every other: Word {
    @words.has(other) == (other != word and old @words.has(other))
  }

  if @words.find(word) is some(at) { _ = @words.remove(at) }
}
