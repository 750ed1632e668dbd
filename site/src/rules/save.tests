test "a damaged save is split where JSON says, however it's spaced or quoted" {
  save = read_save(` { "slates" : { "a" : "},\"" , "b" : { "best" : 2 } } , "more" : 1 } `)
    else panic("it should be split")
  expect save.slates.keys() == ["b"] and save.slates.get("b")?.best == 2
  expect save.smudged == Set.of(["a"])
}
