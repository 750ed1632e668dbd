// The whole vocabulary. A word's name is its spelling, and no word has a Y, so that nobody has to
// wonder whether that's a vowel.
//
// The columns say what the visitor has read about each thing in his guidebook: whether it's food,
// an animal, small enough for his hat, or noisy.
pub table Word | is_food: Bool | is_animal: Bool | is_small: Bool | is_noisy: Bool {
  acorn        | false         | false           | true           | false
  alarm        | false         | false           | false          | true
  ant          | false         | true            | true           | false
  apple        | true          | false           | true           | false
  attic        | false         | false           | false          | false
  balloon      | false         | false           | false          | false
  banana       | true          | false           | true           | false
  banjo        | false         | false           | false          | true
  bee          | false         | true            | true           | true
  bell         | false         | false           | true           | true
  bib          | false         | false           | true           | false
  cactus       | false         | false           | false          | false
  cheese       | true          | false           | true           | false
  drum         | false         | false           | false          | true
  eel          | false         | true            | false          | false
  egg          | true          | false           | true           | false
  emu          | false         | true            | false          | false
  engine       | false         | false           | false          | true
  ewe          | false         | true            | false          | true
  frog         | false         | true            | true           | true
  giraffe      | false         | true            | false          | false
  goose        | false         | true            | false          | true
  igloo        | false         | false           | false          | false
  iguana       | false         | true            | false          | false
  jam          | true          | false           | true           | false
  kazoo        | false         | false           | true           | true
  kettle       | false         | false           | false          | true
  kitten       | false         | true            | true           | true
  level        | false         | false           | false          | false
  llama        | false         | true            | false          | false
  muffin       | true          | false           | true           | false
  newt         | false         | true            | true           | false
  noon         | false         | false           | false          | false
  oboe         | false         | false           | false          | true
  octopus      | false         | true            | false          | false
  onion        | true          | false           | true           | false
  ostrich      | false         | true            | false          | false
  otter        | false         | true            | false          | false
  owl          | false         | true            | false          | true
  parrot       | false         | true            | false          | true
  pie          | true          | false           | true           | false
  pizza        | true          | false           | false          | false
  puddle       | false         | false           | false          | false
  pup          | false         | true            | true           | true
  radar        | false         | false           | false          | false
  sausage      | true          | false           | true           | false
  snail        | false         | true            | true           | false
  sock         | false         | false           | true           | false
  sofa         | false         | false           | false          | false
  soup         | true          | false           | false          | false
  spinach      | true          | false           | true           | false
  spoon        | false         | false           | true           | false
  toad         | false         | true            | true           | true
  toot         | false         | false           | false          | true
  trumpet      | false         | false           | false          | true
  tuba         | false         | false           | false          | true
  turnip       | true          | false           | true           | false
  walrus       | false         | true            | false          | true
  wig          | false         | false           | true           | false
  window       | false         | false           | false          | false
}

pub fn every_word() -> List<Word> {
  claim every word: Word { result.has(word) }

  Word.all
}
