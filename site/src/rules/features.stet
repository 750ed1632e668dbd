// The things that can be noticed about a word, from which every rule is built.
import ./words { Word }

// `fuss` is how complicated the visitor finds a feature. Among equals he thinks of the earlier rows
// first, which is why he's so quick to suspect that the game is about lunch.
pub table Feature | fuss: u8 | phrase: Str                               | opposite: Str {
  food            | 1        | "I could eat it"                          | "I couldn't eat it"
  animal          | 1        | "it has a mother"                         | "it has no mother"
  small           | 1        | "it would fit under my hat"               | "it wouldn't fit under my hat"
  noisy           | 1        | "it makes a din"                          | "it keeps fairly quiet"
  short           | 1        | "it has at most four letters"             | "it has at least five letters"
  long            | 1        | "it has at least six letters"             | "it has at most five letters"
  vowel_first     | 1        | "it starts with a vowel"                  | "it starts with a consonant"
  vowel_last      | 1        | "it ends in a vowel"                      | "it ends in a consonant"
  has_a           | 2        | "it has an A"                             | "it has no A"
  has_e           | 2        | "it has an E"                             | "it has no E"
  has_i           | 2        | "it has an I"                             | "it has no I"
  has_o           | 2        | "it has an O"                             | "it has no O"
  has_u           | 2        | "it has a U"                              | "it has no U"
  has_l           | 2        | "it has an L"                             | "it has no L"
  has_n           | 2        | "it has an N"                             | "it has no N"
  has_r           | 2        | "it has an R"                             | "it has no R"
  has_t           | 2        | "it has a T"                              | "it has no T"
  double          | 2        | "it has a double letter"                  | "it has no double letter"
  one_vowel       | 3        | "it has just one vowel"                   | "it has more than one vowel"
  vowel_pair      | 3        | "it has two vowels side by side"          | "it has no vowels side by side"
  repeat          | 3        | "it uses some letter more than once"      | "its letters are all different"
  same_ends       | 3        | "it starts and ends with the same letter" | "its first and last letters differ"
  even            | 4        | "it has an even number of letters"        | "it has an odd number of letters"
  early           | 4        | "it starts with a letter from A to M"     | "it starts with a letter from N to Z"
  zigzag          | 4        | "its vowels and consonants take turns"    | "its vowels and consonants don't take turns"
  mirror          | 9        | "it reads the same backwards"             | "it reads differently backwards"
}

// The visitor also notices what words mean, but a secret is only ever about spelling.
pub fn Feature.is_spelling(self) -> Bool { self is not (:food | :animal | :small | :noisy) }

pub fn Feature.is_in(self, word: Word) -> Bool {
  claim never panics

  letters = word.name.bytes
  (first, last) = (letters[0], letters[letters.size - 1])
  match self {
    :food => word.is_food
    :animal => word.is_animal
    :small => word.is_small
    :noisy => word.is_noisy
    :short => letters.size <= 4
    :long => letters.size >= 6
    :vowel_first => is_vowel(first)
    :vowel_last => is_vowel(last)
    :has_a => letters.has('a')
    :has_e => letters.has('e')
    :has_i => letters.has('i')
    :has_o => letters.has('o')
    :has_u => letters.has('u')
    :has_l => letters.has('l')
    :has_n => letters.has('n')
    :has_r => letters.has('r')
    :has_t => letters.has('t')
    :double => any_neighbors(letters, (left, right) => left == right)
    :one_vowel => letters.count(is_vowel) == 1
    :vowel_pair => any_neighbors(letters, (left, right) => is_vowel(left) and is_vowel(right))
    :repeat => letters.any(letter => letters.count(other => other == letter) > 1)
    :same_ends => first == last
    :even => letters.size % 2 == 0
    :early => first <= 'm'
    :zigzag => not any_neighbors(letters, (left, right) => is_vowel(left) == is_vowel(right))
    :mirror => letters == letters.reversed()
  }
}

fn is_vowel(letter: u8) -> Bool { letter is 'a' | 'e' | 'i' | 'o' | 'u' }

fn any_neighbors(letters: [u8], are_alike: fn(u8, u8) -> Bool) -> Bool {
  for at in 1..letters.size {
    if are_alike(letters[at - 1], letters[at]) { return true }
  }

  false
}
