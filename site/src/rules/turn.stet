// A move as it's remembered by the tab that made it. Other tabs know only the slate.
import ./court { Court }
import ./lesson { Lesson }
import ./slate { Move, Slate, Washed }
import ./topic { Topic }

// `shown` is what the tab had in its squares, and `before` is what the save had. They differ if the
// tab had missed another's move.
pub data Turn { move: Move, shown: Court, before: Slate, after: Slate }

// False once any tab has moved again, even if the squares have come back to what they were. Help
// isn't a move.
pub fn Turn.is_latest_on(self, slate: Slate) -> Bool {
  @after.stamp == slate.stamp and @after.court == slate.court
}

// Whether the move accounts for all that changed before the visitor's eyes.
pub fn Turn.was_seen(self) -> Bool { @shown == @before.court }

// What there is to put back, if the move washed some words away.
pub fn Turn.washed(self) -> Washed? {
  claim (result is not none) == (@move is :wash and not @before.court.words.is_empty())

  if @move is not :wash or @before.court.words.is_empty() { return none }
  Washed { court: @before.court, is_helped: @before.is_helped, stamp: @after.stamp }
}

// What may come between a wash and putting back, and which of the two are under the telescope.
pub data Looks { is_on_for_wash: Bool, is_helped_between: Bool, is_on_for_put_back: Bool }

// This isn't a `spec fn`, since the prover can't tell that listing the misunderstandings fits in
// memory.
fn washed_and_put_back(topic: Topic, start: Slate, looks: Looks) -> Slate {
  var slate = start
  slate.play(topic, :wash, looks.is_on_for_wash)
  wash = Turn { move: :wash, shown: start.court, before: start, after: slate }
  if looks.is_helped_between { slate.help() }
  if wash.is_latest_on(slate) and wash.washed() is some(washed) {
    slate.play(topic, :put_back(washed), looks.is_on_for_put_back)
  }

  slate
}

// Washing and putting back leaves the squares, his guess and the best score as they were, whatever
// help comes between. It earns no rosette, washes off no help, and adds none.
pub proof fn a_wash_is_undone(topic: Topic, start: Slate, looks: Looks) {
  spec end = washed_and_put_back(topic, start, looks)
  claim end.court.words == start.court.words and end.best == start.best
  claim Lesson(topic.secret, end.court.words).guess == Lesson(topic.secret, start.court.words).guess
  claim end.has_rosette == start.has_rosette
  claim if start.is_helped { end.is_helped }
  claim if not (looks.is_on_for_wash or looks.is_helped_between or looks.is_on_for_put_back) {
    end.is_helped == start.is_helped
  }
}
