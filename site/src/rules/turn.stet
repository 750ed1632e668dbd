// A move as it's remembered by the tab that made it. Other tabs know only the slate.
import ./court { Court }
import ./slate { Move, Slate }

// `shown` is what the tab had in its squares, and `before` is what the save had. They differ if the
// tab had missed another's move.
pub data Turn { move: Move, shown: Court, before: Court, after: Slate }

// False once any tab has moved again, even if the squares have come back to what they were.
pub fn Turn.is_latest_on(self, slate: Slate) -> Bool { @after == slate }

// Whether the move accounts for all that changed before the visitor's eyes.
pub fn Turn.was_seen(self) -> Bool { @shown == @before }
