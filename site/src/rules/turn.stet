// A move as it's remembered by the tab that made it. Other tabs know only the slate.
import ./court { Court }
import ./lesson { Lesson }
import ./rule { Rule }
import ./slate { Move, Slate, Washed }

// `shown` is what the tab had in its squares, and `before` is what the save had. They differ if the
// tab had missed another's move.
pub data Turn { move: Move, shown: Court, before: Court, after: Slate }

// False once any tab has moved again, even if the squares have come back to what they were.
pub fn Turn.is_latest_on(self, slate: Slate) -> Bool { @after == slate }

// Whether the move accounts for all that changed before the visitor's eyes.
pub fn Turn.was_seen(self) -> Bool { @shown == @before }

// What there is to put back, if the move washed some words away.
pub fn Turn.washed(self) -> Washed? {
  claim (result is not none) == (@move is :wash and not @before.words.is_empty())

  if @move is not :wash or @before.words.is_empty() { return none }
  Washed { court: @before, stamp: @after.stamp }
}

spec fn washed_and_put_back(secret: Rule, start: Slate) -> Slate {
  var slate = start
  slate.play(secret, :wash)
  wash = Turn { move: :wash, shown: start.court, before: start.court, after: slate }
  if wash.washed() is some(washed) { slate.play(secret, :put_back(washed)) }
  slate
}

// Washing and putting back leaves the squares, his guess and the best score as they were.
pub proof fn a_wash_is_undone(secret: Rule, start: Slate) {
  spec end = washed_and_put_back(secret, start)
  claim end.court.words == start.court.words and end.best == start.best
  claim Lesson(secret, end.court.words).guess == Lesson(secret, start.court.words).guess
}
