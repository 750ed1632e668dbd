// Reads a rule's phrase as a player would. It goes by the English and the spelling alone, so don't
// have it call the features or the rules that it's here to check.
import ./words { Word }

// The words that are allowed, given the end of "A word is allowed …".
pub fn words_allowed(phrase: Str) -> List<Word> {
  if phrase == "no matter what" { return Word.all }
  if phrase == "under no circumstances" { return [] }
  condition = phrase.strip_prefix("if ") else panic("can't read \"{phrase}\"")
  if words_of_which(condition) is some(words) { return words }
  if halves(condition, " and ") is some((first, second)) {
    return first.filter(word => second.has(word))
  }

  (first, second) = halves(condition, " or ") else panic("can't read \"{phrase}\"")
  Word.all.filter(word => first.has(word) or second.has(word))
}

// Some clauses have an "and" of their own, so this tries each place where the joint might be.
fn halves(condition: Str, joint: Str) -> (List<Word>, List<Word>)? {
  parts = condition.split_text(joint).list()
  for at in 1..parts.size {
    first = words_of_which(parts[..at].join(joint)) else continue
    second = words_of_which(parts[at..].join(joint)) else continue
    return (first, second)
  }

  none
}

// The words of which a clause is true, or none if it isn't a clause.
fn words_of_which(clause: Str) -> List<Word>? {
  var words = List<Word>()
  for word in Word.all {
    if try is_true_of(clause, word) { words.push(word) }
  }

  words
}

fn is_true_of(clause: Str, word: Word) -> Bool? {
  letters = word.name.upper_ascii().bytes.map(letter => letter)
  shape = letters.map(letter => if "AEIOU".has(letter) { "V" } else { "c" }).join("")
  (first, last) = (letters[0], letters[letters.size - 1])
  match clause.words().list() {
    ["it", "has", "a" | "an", letter] if letter.size == 1 => return letters.has(letter[0])
    ["it", "has", "no", letter] if letter.size == 1 => return not letters.has(letter[0])
    ["it", "has", "at", "most", number, "letters"] => return letters.size <= try value_of(number)
    ["it", "has", "at", "least", number, "letters"] => return letters.size >= try value_of(number)
    ["it", "starts", "with", "a", "letter", "from", low, "to", high] =>
      return low[0] <= first <= high[0]
    else => {}
  }

  match clause {
    "I could eat it" => word.is_food
    "I couldn't eat it" => not word.is_food
    "it has a mother" => word.is_animal
    "it has no mother" => not word.is_animal
    "it would fit under my hat" => word.is_small
    "it wouldn't fit under my hat" => not word.is_small
    "it makes a din" => word.is_noisy
    "it keeps fairly quiet" => not word.is_noisy
    "it starts with a vowel" => shape.starts_with("V")
    "it starts with a consonant" => shape.starts_with("c")
    "it ends in a vowel" => shape.ends_with("V")
    "it ends in a consonant" => shape.ends_with("c")
    "it has a double letter" => letters.any(it => letters.contains([it, it]))
    "it has no double letter" => letters.all(it => not letters.contains([it, it]))
    "it has just one vowel" => shape.replace("c", "") == "V"
    "it has more than one vowel" => shape.replace("c", "").starts_with("VV")
    "it has two vowels side by side" => shape.contains("VV")
    "it has no vowels side by side" => not shape.contains("VV")
    "it uses some letter more than once" => Set.of(letters).size < letters.size
    "its letters are all different" => Set.of(letters).size == letters.size
    "it starts and ends with the same letter" => first == last
    "its first and last letters differ" => first != last
    "it has an even number of letters" => letters.size is 2 | 4 | 6 | 8
    "it has an odd number of letters" => letters.size is 1 | 3 | 5 | 7
    "its vowels and consonants take turns" => "VcVcVcVcV".contains(shape)
    "its vowels and consonants don't take turns" => not "VcVcVcVcV".contains(shape)
    "it reads the same backwards" => letters.reversed() == letters
    "it reads differently backwards" => letters.reversed() != letters
    else => none
  }
}

fn value_of(number: Str) -> Int? {
  ["zero", "one", "two", "three", "four", "five", "six", "seven"].find_where(it => it == number)
}
