// The language that both the secret and the visitor's guesses are phrased in.
import ./features { Feature }
import ./words { Word, every_word }

// A clause asks for a word to have a feature, or to lack it.
pub data Clause { feature: Feature, is_wanted: Bool }

pub type Rule = anything | nothing | just(Clause) | both(Clause, Clause) | either(Clause, Clause)

pub fn has(feature: Feature) -> Clause { Clause { feature, is_wanted: true } }

pub fn lacks(feature: Feature) -> Clause { Clause { feature, is_wanted: false } }

pub fn Clause.holds_for(self, word: Word) -> Bool { @feature.is_in(word) == @is_wanted }

pub fn Rule.allows(self, word: Word) -> Bool {
  match self {
    :anything => true
    :nothing => false
    :just(clause) => clause.holds_for(word)
    :both(first, second) => first.holds_for(word) and second.holds_for(word)
    :either(first, second) => first.holds_for(word) or second.holds_for(word)
  }
}

// The words that one of the rules allows and the other forbids.
pub fn Rule.differences_from(self, other: Rule) -> List<Word> {
  claim every word: Word { result.has(word) == (@allows(word) != other.allows(word)) }

  every_word().filter(word => @allows(word) != other.allows(word))
}

// Two rules mean the same if no word tells them apart, however they're phrased.
pub fn Rule.agrees_with(self, other: Rule) -> Bool {
  claim result == every word: Word { @allows(word) == other.allows(word) }

  Word.all.all(word => @allows(word) == other.allows(word))
}

pub const opposite_fuss = 1
pub const and_fuss = 3
pub const or_fuss = 4

pub fn Clause.fuss(self) -> Int {
  Int(@feature.fuss) + if @is_wanted { 0 } else { opposite_fuss }
}

// This is what "simplest" means: the less fuss, the simpler the rule.
pub fn Rule.fuss(self) -> Int {
  match self {
    :anything | :nothing => 0
    :just(clause) => clause.fuss()
    :both(first, second) => first.fuss() + and_fuss + second.fuss()
    :either(first, second) => first.fuss() + or_fuss + second.fuss()
  }
}

// The fixed order that settles ties. Clauses go as the table of features does, and then their
// opposites do.
pub spec fn Clause.place(self) -> Int {
  Int(@feature) + if @is_wanted { 0 } else { Feature.all.size }
}

// Rules go by their first clause, then alone before "and" before "or", and then by their second.
pub spec fn Rule.place(self) -> (Int, Int, Int) {
  match self {
    :anything => (-2, 0, 0)
    :nothing => (-1, 0, 0)
    :just(clause) => (clause.place(), 0, 0)
    :both(first, second) => (first.place(), 1, second.place())
    :either(first, second) => (first.place(), 2, second.place())
  }
}

// The visitor thinks of the simpler rule first, and of the earlier one if they're equally simple.
pub spec fn Rule.comes_before(self, other: Rule) -> Bool {
  @fuss() < other.fuss() or (@fuss() == other.fuss() and @place() < other.place())
}

pub fn Clause.phrase(self) -> Str {
  if @is_wanted { @feature.phrase } else { @feature.opposite }
}

// The words that complete "A word is allowed …".
pub fn Rule.phrase(self) -> Text {
  match self {
    :anything => "no matter what"
    :nothing => "under no circumstances"
    :just(clause) => "if {clause.phrase()}"
    :both(first, second) => "if {first.phrase()} and {second.phrase()}"
    :either(first, second) => "if {first.phrase()} or {second.phrase()}"
  }
}

fn Clause.code(self) -> Text {
  if @is_wanted { @feature.name } else { "not-{@feature.name}" }
}

// A name for the rule that's fit for an address, such as "double-and-not-vowel_last".
pub fn Rule.code(self) -> Text {
  match self {
    :anything => "anything"
    :nothing => "nothing"
    :just(clause) => clause.code()
    :both(first, second) => "{first.code()}-and-{second.code()}"
    :either(first, second) => "{first.code()}-or-{second.code()}"
  }
}

pub fn every_clause() -> List<Clause> {
  claim every clause: Clause { result.has(clause) }
  claim every at, clause in result { clause.place() == at }

  Feature.all.map(has) + Feature.all.map(lacks)
}
