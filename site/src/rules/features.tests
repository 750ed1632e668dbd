fn words_with(feature: Feature) -> Text {
  Word.all.filter(word => feature.is_in(word)).map(word => word.name).join(" ")
}

test "there are sixty words, in order, of three to seven letters and with no Y" {
  names = Word.all.map(word => word.name)
  expect names.size == 60 and names == names.sorted()
  expect names.all(name => 3 <= name.size <= 7 and not name.has('y'))
}

test "each pattern picks out the words that it describes" {
  expect words_with(:double)
    == "apple attic balloon bee bell cheese eel egg giraffe goose igloo "
      + "kazoo kettle kitten llama muffin noon otter parrot pizza puddle spoon toot"
  expect words_with(:one_vowel) == "ant bell bib drum egg frog jam newt owl pup sock wig"
  expect words_with(:vowel_pair)
    == "balloon bee cheese eel goose igloo iguana kazoo noon oboe "
      + "onion pie sausage snail soup spoon toad toot"
  expect words_with(:same_ends) == "bib engine ewe level noon pup radar toot trumpet window"
  expect words_with(:mirror) == "bib ewe level noon pup radar toot"
  expect words_with(:zigzag) == "banana bib emu ewe jam level pup radar sofa tuba wig"
}

// Each row has a word that only just has the feature, and one that only just lacks it.
const near_misses: List<(Feature, Word, Word)> = [
  (:food, :soup, :spoon),
  (:animal, :newt, :egg),
  (:small, :sock, :sofa),
  (:noisy, :tuba, :turnip),
  (:short, :bell, :apple),
  (:long, :banana, :banjo),
  (:vowel_first, :owl, :bee),
  (:vowel_last, :emu, :eel),
  (:has_a, :tuba, :turnip),
  (:has_e, :pie, :pizza),
  (:has_i, :igloo, :goose),
  (:has_o, :banjo, :banana),
  (:has_u, :emu, :ewe),
  (:has_l, :owl, :newt),
  (:has_n, :noon, :toot),
  (:has_r, :otter, :kettle),
  (:has_t, :ant, :acorn),
  (:repeat, :cactus, :ostrich),
  (:even, :walrus, :snail),
  (:early, :muffin, :newt),
]

test "the features that aren't patterns tell near misses apart" {
  for (feature, with_it, without_it) in near_misses {
    expect feature.is_in(with_it) and not feature.is_in(without_it)
  }
}
