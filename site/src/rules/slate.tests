import ./fixtures { first_steps }

fn best_after(moves: [Move]) -> Int? {
  var slate = Slate()
  for move in moves { slate.play(first_steps, move, false) }
  slate.best
}

test "the best is the fewest words that have ever done it" {
  expect best_after([:chalk(:banana), :chalk(:wig)]) is none
  expect best_after([:chalk(:wig), :chalk(:banana), :chalk(:acorn)]) == 3
  expect best_after([:chalk(:wig), :chalk(:banana), :chalk(:acorn), :rub_out(:wig)]) == 2
  expect best_after([:chalk(:banana), :chalk(:acorn), :chalk(:wig), :wash]) == 2
}
