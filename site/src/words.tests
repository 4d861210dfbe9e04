// The page keeps room for the longest of the words that change, so that the slots stay in place.

test "no advice is longer than the one that room is kept for" {
  inches = [-99.0, -0.5, 0.0, 0.5, 99.0]
  var advices: List<Advice> = [
    :time_a_peg, :time_another_peg, :mind_the_clue, :rule_out(9999), :toss_it,
  ]
  for balance in inches {
    for spread in inches { advices.push(:steer(balance, spread)) }
  }

  drillings = each(0, 1)
  expect advices.map(advice => advice_text(advice, drillings).size).max() == longest_advice().size
}

test "no count of the loadings that fit is longer than the one that room is kept for" {
  allowed = each(36, 81, 5040)
  var sizes = List<Int>()
  for left in 1..=allowed {
    for (timings, drillings) in [(0, 0), (1, 0), (0, 1), (1, 1)] {
      sizes.push(suspects(left, allowed, timings, drillings).size)
    }
  }

  expect sizes.max() == longest_suspects(allowed).size
}
