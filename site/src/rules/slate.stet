// What's remembered about one secret between visits.
import json { Json }
import ./court { Court }
import ./lesson { Lesson }
import ./misunderstandings { misunderstandings_of }
import ./spares { without_spares }
import ./topic { Topic }
import ./words { Word }

// `best` is the fewest words that the player has taught the secret with.
//
// `is_helped` says that the squares have had a hint or the telescope since they were last emptied.
//
// `stamp` changes whenever the squares do, so a tab that has slept through some moves can tell.
// It's only ever compared, so it may wrap.
pub type Slate {
  pub readonly court: Court = Court(),
  pub readonly best: Size? = none,
  pub readonly stamp: u32 = 0,
  pub readonly is_helped: Bool = false,
  pub readonly has_rosette: Bool = false,
}
  // A rosette is for good.
  claim every method { @has_rosette or not old @has_rosette }

pub Slate is Json

pub fn Slate.new() -> Slate { Slate {} }

// What a wash took, and the stamp that it left on the slate.
pub data Washed { court: Court, is_helped: Bool, stamp: u32 }

// `rub_out_spares` has the words that showed "spare" in the tab that makes the move.
pub type Move = chalk(Word) | rub_out(Word) | rub_out_spares(List<Word>) | wash | put_back(Washed)

// The player has asked for a hint, or turned the telescope on.
pub fn Slate.help(edit self) {
  claim @is_helped_version_of(old self)

  @is_helped = true
}

pub spec fn Slate.is_helped_version_of(self, other: Slate) -> Bool {
  self == Slate { ..other, is_helped: true }
}

// `is_telescope_on` is about the tab that makes the move.
pub fn Slate.play(edit self, topic: Topic, move: Move, is_telescope_on: Bool) {
  // A move does what it says to the twelve squares, and nothing more.
  spec before = old @court.words
  claim match move {
    :chalk(word) => if before.has(word) or before.size == 12 {
      @court.words == before
    } else {
      @court.words == before + [word]
    }
    :rub_out(word) => @court.words == before.filter(other => other != word)
    :rub_out_spares(shown) =>
      @court.words == without_spares(old @court, shown, misunderstandings_of(topic.secret)).words
    :wash => @court.words.is_empty()
    :put_back(washed) => if before.is_empty() and old @stamp == washed.stamp {
      @court.words == washed.court.words
    } else {
      @court.words == before
    }
  }

  // Only a lesson that succeeds is scored, and the best score is never lost. Washing and putting
  // back don't touch it.
  claim if move is not (:wash | :put_back(_)) and Lesson(topic.secret, @court.words).is_learned() {
    @best == some(min(@court.words.size, (old @best) else @court.words.size))
  } else {
    @best == old @best
  }

  // The stamp changes just when the squares do.
  claim (@stamp == old @stamp) == (@court.words == before)

  // A move under the telescope is helped. Otherwise help ends only as the last word goes, and comes
  // back only with helped words that are put back.
  claim @is_helped
    == (is_telescope_on
      or (old @is_helped and (before.is_empty() or not @court.words.is_empty()))
      or (move is :put_back(washed) and washed.is_helped and @court.words != before))

  // The rosette is earned by a word that's really chalked or rubbed out, with no help, so that the
  // squares hold a shortest lesson.
  claim @has_rosette
    == (old @has_rosette
      or (move is (:chalk(_) | :rub_out(_) | :rub_out_spares(_))
        and @court.words != before
        and not (old @is_helped or is_telescope_on)
        and Lesson(topic.secret, @court.words).is_learned()
        and @court.words.size == topic.fewest))

  // Helped squares never earn it.
  claim if old @is_helped or @is_helped { @has_rosette == old @has_rosette }

  claim never panics

  word_count = @court.words.size
  is_unaided = not @is_helped and not is_telescope_on
  match move {
    :chalk(word) => @court.chalk(word)
    :rub_out(word) => @court.rub_out(word)
    :rub_out_spares(shown) =>
      @court = without_spares(@court, shown, misunderstandings_of(topic.secret))
    :wash => @court = Court()
    :put_back(washed) => if word_count == 0 and @stamp == washed.stamp { @court = washed.court }
  }

  if @court.words.size != word_count {
    @stamp = @stamp +% 1
    if @court.words.is_empty() { @is_helped = false }
    if move is :put_back(washed) and washed.is_helped { @is_helped = true }
  }

  if is_telescope_on { @is_helped = true }
  is_scored = move is (:chalk(_) | :rub_out(_) | :rub_out_spares(_))
  if is_scored and Lesson(topic.secret, @court.words).is_learned() {
    @best = min(@court.words.size, @best else @court.words.size)
    has_moved = @court.words.size != word_count
    if is_unaided and has_moved and @court.words.size == topic.fewest { @has_rosette = true }
  }
}
