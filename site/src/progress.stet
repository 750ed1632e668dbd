// What the browser keeps for each secret: its squares, best score, help and rosette. Every tab
// shares the one save. rules/save.stet reads it, and backup.stet brings it back after a crash.
import storage
import ./backup
import ./rules/rule { Rule }
import ./rules/save { Progress, read_save, save_key }
import ./rules/slate { Move, Slate }
import ./rules/syllabus { syllabus }
import ./rules/topic { Topic }
import ./rules/turn { Turn }

live saved =
  storage.slot(save_key, Progress {}, from_text: read_save, on.outside_change: catch_up())

// What the page shows. It's the save, except that a slate that's smudged while the page is open
// stays as it was.
var known = @saved.value

// Follows every change to the save, whichever tab made it.
fn catch_up() {
  var newest = @saved.value
  newest.mend(@known)
  @known = newest
  backup.back_up()
}

// Changes the newest save, which may have moves that this tab has missed, or damage that it can
// mend.
fn change<R: Owned>(make_change: pure fn(edit Progress) -> R) -> R {
  known_so_far = @known
  answer = @saved.change(it => {
    it.mend(known_so_far)
    make_change(edit it)
  })

  catch_up()
  answer
}

// The save couldn't be split into lessons when the page loaded, so none of it is used.
pub live is_lost = @saved.is_unreadable and @saved.found is none

pub live is_partly_lost = not @known.smudged.is_empty()

pub fn slate_of(secret: Rule) -> Slate { @known.slate_of(secret) }

pub fn play(topic: Topic, move: Move, is_telescope_on: Bool) -> Turn {
  shown = slate_of(topic.secret).court
  change(it => {
    before = it.slate_of(topic.secret)
    it.play(topic, move, is_telescope_on)
    Turn { move, shown, before, after: it.slate_of(topic.secret) }
  })
}

pub fn help(secret: Rule) { change(it => it.help(secret)) }

pub fn first_untaught_lesson() -> Int {
  (syllabus.find_where(topic => slate_of(topic.secret).best is none) else 0) + 1
}
