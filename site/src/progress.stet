// The player's squares and best scores, which the browser keeps.
import json { Json }
import storage
import ./rules/slate { Move, Slate }
import ./rules/rule { Rule }
import ./rules/syllabus { syllabus }
import ./rules/turn { Turn }

// The slates are kept by each secret's code, so they don't depend on the lessons' order.
data Progress { slates: Map<Text, Slate> = Map() }
Progress is Json

live saved = storage.slot("hopscotch", Progress {})

// If any part of the save can't be read when the page loads, none of it is used.
pub live is_lost = @saved.is_unreadable and @saved.found is none

pub fn slate_of(secret: Rule) -> Slate { @saved.value.slates.get(secret.code()) else Slate() }

pub fn play(secret: Rule, move: Move) -> Turn {
  shown = slate_of(secret).court
  @saved.change(it => {
    edit slate = it.slates.get_or_insert(secret.code(), Slate())
    before = slate.court
    slate.play(secret, move)
    Turn { move, shown, before, after: slate }
  })
}

pub fn first_untaught_lesson() -> Int {
  (syllabus.find_where(topic => slate_of(topic.secret).best is none) else 0) + 1
}
