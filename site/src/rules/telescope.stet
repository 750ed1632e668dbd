// What the telescope shows: how picking each word would change the count of misunderstandings.
import ./court { Court }
import ./misunderstandings { Misunderstanding }
import ./words { Word }

// The first two are for a word that isn't chalked, and the others for one that is.
pub type Sighting = puts_out(Size) | useless | brings_back(Size) | spare

// What it shows on every word.
pub type Sightings = Map<Word, Sighting>

pub fn sighting_of(word: Word, all: [Misunderstanding], chalked: [Word]) -> Sighting {
  claim (result is :brings_back(_) | :spare) == chalked.has(word)
  claim (result is :useless | :spare) == (result.change() == 0)

  // Either way, the stars at stake are those that this word rules out and no other one does.
  others = chalked.filter(other => other != word)
  at_stake = all.count(it => it.mistakes.has(word) and it.survives(others))
  if chalked.has(word) {
    if at_stake == 0 { :spare } else { :brings_back(at_stake) }
  } else {
    if at_stake == 0 { :useless } else { :puts_out(at_stake) }
  }
}

spec fn Sighting.change(self) -> Int {
  match self {
    :puts_out(count) => -count
    :brings_back(count) => count
    :useless | :spare => 0
  }
}

spec fn after_picking(word: Word, start: Court) -> Court {
  var court = start
  if court.words.has(word) { court.rub_out(word) } else { court.chalk(word) }
  court
}

// Chalking or rubbing out a word changes the count by exactly what the telescope gives for it.
pub proof fn sightings_come_true(word: Word, all: [Misunderstanding], court: Court) {
  require court.words.has(word) or not court.is_full()
  claim all.count(it => it.survives(after_picking(word, court).words))
    == all.count(it => it.survives(court.words)) + sighting_of(word, all, court.words).change()
}

pub fn Sighting.figure(self) -> Text {
  match self {
    :puts_out(count) => "−{count.with_commas()}"
    :useless => ""
    :brings_back(count) => "+{count.with_commas()}"
    :spare => "spare"
  }
}

// The figure, for someone who can't see it.
pub fn Sighting.description(self) -> Text {
  match self {
    :puts_out(count) => "Chalking it would put out {count.with_noun("star", "stars")}."
    :useless => ""
    :brings_back(count) => "Rubbing it out would bring back {count.with_noun("star", "stars")}."
    :spare => "It's spare: rubbing it out would bring back no stars."
  }
}
