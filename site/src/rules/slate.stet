// What's remembered about one secret between visits.
import json { Json }
import ./court { Court }
import ./lesson { Lesson }
import ./misunderstandings { misunderstandings_of }
import ./rule { Rule }
import ./spares { without_spares }
import ./topic { Topic }
import ./words { Word }

// `best` is the fewest words that the player has taught the secret with.
//
// `is_helped` says that the squares have had a hint or the telescope since they were last emptied.
//
// `stamp` changes whenever the squares do, so a tab that has slept through some moves can tell.
// It's only ever compared, so it may wrap.
pub type Slate {
  pub readonly court: Court = Court(),
  pub readonly best: Size? = none,
  pub readonly stamp: u32 = 0,
  pub readonly is_helped: Bool = false,
  pub readonly has_rosette: Bool = false,
}
  // A rosette is for good.
  claim every method { @has_rosette or not old @has_rosette }

pub Slate is Json

pub fn Slate.new() -> Slate { Slate {} }

// What a wash took, and the stamp that it left on the slate.
pub data Washed { court: Court, is_helped: Bool, stamp: u32 }

// `rub_out_spares` has the words that showed "spare" in the tab that makes the move.
pub type Move = chalk(Word) | rub_out(Word) | rub_out_spares(List<Word>) | wash | put_back(Washed)

fn Move.is_scored(self) -> Bool { self is :chalk(_) | :rub_out(_) | :rub_out_spares(_) }

// The player has asked for a hint, or turned the telescope on.
pub fn Slate.help(edit self) {
  claim @is_helped_version_of(old self)

  @is_helped = true
}

pub spec fn Slate.is_helped_version_of(self, other: Slate) -> Bool {
  self == Slate { ..other, is_helped: true }
}

// `is_telescope_on` is about the tab that makes the move.
pub fn Slate.play(edit self, topic: Topic, move: Move, is_telescope_on: Bool) {
  // A move does what it says to the twelve squares, and nothing more.
  spec before = old @court.words
  claim match move {
    :chalk(word) => if before.has(word) or before.size == 12 {
      @court.words == before
    } else {
      @court.words == before + [word]
    }
    :rub_out(word) => @court.words == before.filter(other => other != word)
    :rub_out_spares(shown) =>
      @court.words == without_spares(old @court, shown, misunderstandings_of(topic.secret)).words
    :wash => @court.words.is_empty()
    :put_back(washed) => if before.is_empty() and old @stamp == washed.stamp {
      @court.words == washed.court.words
    } else {
      @court.words == before
    }
  }

  // Only a lesson that succeeds is scored, and the best score is never lost. Washing and putting
  // back don't touch it.
  claim if move is not (:wash | :put_back(_)) and Lesson(topic.secret, @court.words).is_learned() {
    @best == some(min(@court.words.size, (old @best) else @court.words.size))
  } else {
    @best == old @best
  }

  // The stamp changes just when the squares do.
  claim (@stamp == old @stamp) == (@court.words == before)

  // A move under the telescope is helped. Otherwise help ends only as the last word goes, and comes
  // back only with helped words that are put back.
  claim @is_helped
    == (is_telescope_on
      or (old @is_helped and (before.is_empty() or not @court.words.is_empty()))
      or (move is :put_back(washed) and washed.is_helped and @court.words != before))

  // The rosette is earned by a word that's really chalked or rubbed out, with no help, so that the
  // squares hold a shortest lesson.
  claim @has_rosette
    == (old @has_rosette
      or (move is (:chalk(_) | :rub_out(_) | :rub_out_spares(_))
        and @court.words != before
        and not (old @is_helped or is_telescope_on)
        and Lesson(topic.secret, @court.words).is_learned()
        and @court.words.size == topic.fewest))

  // Helped squares never earn it.
  claim if old @is_helped or @is_helped { @has_rosette == old @has_rosette }

  claim never panics

  // Each field is worked out from the slate as it was, so their order doesn't matter.
  court = @court_after(move, topic.secret)
  has_moved = court != @court
  lesson = if move.is_scored() { Lesson(topic.secret, court.words) } else { none }
  earns_rosette =
    has_moved and not is_telescope_on and lesson is some(it) and @is_worth_a_rosette(topic, it)
  self = Slate {
    court,
    best: @best_after(lesson),
    stamp: if has_moved { @stamp +% 1 } else { @stamp },
    is_helped: is_telescope_on or if has_moved { @passes_on_help(move, court) } else { @is_helped },
    has_rosette: @has_rosette or earns_rosette,
  }
}

fn Slate.court_after(self, move: Move, secret: Rule) -> Court {
  var court = @court
  match move {
    :chalk(word) => court.chalk(word)
    :rub_out(word) => court.rub_out(word)
    :rub_out_spares(shown) => court = without_spares(court, shown, misunderstandings_of(secret))
    :wash => court = Court()
    :put_back(washed) => if court.words.is_empty() and @stamp == washed.stamp {
      court = washed.court
    }
  }

  court
}

// `lesson` is none after a move that isn't scored.
fn Slate.best_after(self, lesson: Lesson?) -> Size? {
  if lesson is some(it) and it.is_learned() {
    min(it.examples.size, @best else it.examples.size)
  } else {
    @best
  }
}

// Whether a move that changes the squares to `court` leaves them with help from before.
fn Slate.passes_on_help(self, move: Move, court: Court) -> Bool {
  not court.words.is_empty() and (@is_helped or (move is :put_back(washed) and washed.is_helped))
}

// Whether the lesson would earn the rosette, if it were chalked on this slate.
pub fn Slate.is_worth_a_rosette(self, topic: Topic, lesson: Lesson) -> Bool {
  not @is_helped and topic.is_shortest(lesson)
}
