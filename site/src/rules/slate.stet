// What's remembered about one secret between visits.
import json { Json }
import ./court { Court }
import ./lesson { Lesson }
import ./rule { Rule }
import ./words { Word }

// `best` is the fewest words that the player has taught the secret with.
//
// `stamp` changes whenever the squares do, so a tab that has slept through some moves can tell.
// It's only ever compared, so it may wrap.
pub type Slate {
  pub readonly court: Court = Court(),
  pub readonly best: Size? = none,
  pub readonly stamp: u32 = 0,
}

pub Slate is Json

pub fn Slate.new() -> Slate { Slate {} }

pub type Move = chalk(Word) | rub_out(Word) | wash

pub fn Slate.play(edit self, secret: Rule, move: Move) {
  // A move does what it says to the twelve squares, and nothing more.
  spec before = old @court.words
  claim match move {
    :chalk(word) => if before.has(word) or before.size == 12 {
      @court.words == before
    } else {
      @court.words == before + [word]
    }
    :rub_out(word) => @court.words == before.filter(other => other != word)
    :wash => @court.words.is_empty()
  }

  // Only a lesson that succeeds is scored, and the best score is never lost.
  claim if Lesson(secret, @court.words).is_learned() {
    @best == some(min(@court.words.size, (old @best) else @court.words.size))
  } else {
    @best == old @best
  }

  // The stamp changes just when the squares do.
  claim (@stamp == old @stamp) == (@court.words == before)

  word_count = @court.words.size
  match move {
    :chalk(word) => @court.chalk(word)
    :rub_out(word) => @court.rub_out(word)
    :wash => @court = Court()
  }

  if @court.words.size != word_count { @stamp = @stamp +% 1 }
  if Lesson(secret, @court.words).is_learned() {
    @best = min(@court.words.size, @best else @court.words.size)
  }
}
