// The player's squares and best scores, which the browser keeps.
import storage
import ./backup { save_key }
import ./rules/rule { Rule }
import ./rules/save { Progress, read_save }
import ./rules/slate { Move, Slate }
import ./rules/syllabus { syllabus }
import ./rules/topic { Topic }
import ./rules/turn { Turn }

live saved =
  storage.slot(save_key, Progress {}, from_text: read_save, on.outside_change: catch_up())

// This is the save, except that a slate that's smudged while the page is open stays as it was.
var known = @saved.value

fn catch_up() {
  var newest = @saved.value
  newest.mend(@known)
  @known = newest
  backup.back_up()
}

// The save couldn't be split into lessons when the page loaded, so none of it is used.
pub live is_lost = @saved.is_unreadable and @saved.found is none

pub live is_partly_lost = not @known.smudged.is_empty()

pub fn slate_of(secret: Rule) -> Slate { @known.slate_of(secret) }

pub fn play(topic: Topic, move: Move, is_telescope_on: Bool) -> Turn {
  (shown, secret) = (@known, topic.secret)
  turn = @saved.change(it => {
    it.mend(shown)
    before = it.slate_of(secret)
    it.play(topic, move, is_telescope_on)
    Turn { move, shown: shown.slate_of(secret).court, before, after: it.slate_of(secret) }
  })

  catch_up()
  turn
}

pub fn help(secret: Rule) {
  shown = @known
  @saved.change(it => {
    it.mend(shown)
    it.help(secret)
  })

  catch_up()
}

pub fn first_untaught_lesson() -> Int {
  (syllabus.find_where(topic => slate_of(topic.secret).best is none) else 0) + 1
}
