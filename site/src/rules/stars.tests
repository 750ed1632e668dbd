import ./word_set { WordSet }

fn stars_after(chalked: [Word]) -> Stars {
  all = [Word.ant, :bee, :ant, :wig].map(word => Misunderstanding {
    rule: :nothing,
    mistakes: WordSet.of([word]),
  })

  Stars(all, chalked)
}

test "each star keeps its place, and only those that the last word put out are falling" {
  expect stars_after([]).lit == [0, 1, 2, 3] and stars_after([]).falling == []
  expect stars_after([:bee, :ant]).lit == [3] and stars_after([:bee, :ant]).falling == [0, 2]
  expect stars_after([:bee, :sofa]).lit == [0, 2, 3] and stars_after([:bee, :sofa]).falling == []
}
