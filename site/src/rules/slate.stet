// What's remembered about one secret between visits.
import json { Json }
import ./court { Court }
import ./lesson { Lesson }
import ./rule { Rule }
import ./words { Word }

// `best` is the fewest words that the player has taught the secret with.
//
// `stamp` changes whenever the squares do, so a tab that has slept through some moves can tell.
// It's only ever compared, so it may wrap.
pub type Slate {
  pub readonly court: Court = Court(),
  pub readonly best: Size? = none,
  pub readonly stamp: u32 = 0,
}

pub Slate is Json

pub fn Slate.new() -> Slate { Slate {} }

// What a wash took, and the stamp that it left on the slate.
pub data Washed { court: Court, stamp: u32 }

pub type Move = chalk(Word) | rub_out(Word) | wash | put_back(Washed)

pub fn Slate.play(edit self, secret: Rule, move: Move) {
  // A move does what it says to the twelve squares, and nothing more.
  spec before = old @court.words
  claim match move {
    :chalk(word) => if before.has(word) or before.size == 12 {
      @court.words == before
    } else {
      @court.words == before + [word]
    }
    :rub_out(word) => @court.words == before.filter(other => other != word)
    :wash => @court.words.is_empty()
    :put_back(washed) => if before.is_empty() and old @stamp == washed.stamp {
      @court.words == washed.court.words
    } else {
      @court.words == before
    }
  }

  // Only a lesson that succeeds is scored, and the best score is never lost. Washing and putting
  // back don't touch it.
  claim if move is not (:wash | :put_back(_)) and Lesson(secret, @court.words).is_learned() {
    @best == some(min(@court.words.size, (old @best) else @court.words.size))
  } else {
    @best == old @best
  }

  // The stamp changes just when the squares do.
  claim (@stamp == old @stamp) == (@court.words == before)

  word_count = @court.words.size
  match move {
    :chalk(word) => @court.chalk(word)
    :rub_out(word) => @court.rub_out(word)
    :wash => @court = Court()
    :put_back(washed) => if word_count == 0 and @stamp == washed.stamp { @court = washed.court }
  }

  if @court.words.size != word_count { @stamp = @stamp +% 1 }
  if move is (:chalk(_) | :rub_out(_)) and Lesson(secret, @court.words).is_learned() {
    @best = min(@court.words.size, @best else @court.words.size)
  }
}
