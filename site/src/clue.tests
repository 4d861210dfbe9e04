test "the counts are those worked out by hand" {
  // There are 9, 36 and 84 ways to choose one, two and three slots.
  expect Clue { plugs: 1 }.loadings().size == 9 * 9
  expect Clue { plugs: 2 }.loadings().size == 36 * 81
  expect Clue { plugs: 2, lead: 7 }.loadings().size == 36 * 6
  expect Clue { plugs: 2, lead: 18 }.loadings().size == 36
  expect Clue { plugs: 3, lead: 15 }.loadings().size == 84 * 61
}

test "a clue that can't be met allows nothing" {
  expect Clue { plugs: 2, lead: 1 }.loadings().is_empty()
  expect Clue { plugs: 2, lead: 19 }.loadings().is_empty()
  expect Clue { plugs: 10 }.loadings().is_empty()
}

test "no loading is listed twice" {
  loadings = Clue { plugs: 3, lead: 12 }.loadings()
  expect Set.of(loadings).size == loadings.size
}

test "a loading needs both the number of plugs and their weight" {
  clue = Clue { plugs: 2, lead: 7 }
  expect clue.allows([0, 3, 0, 0, 0, 0, 0, 0, 4])
  expect not clue.allows([0, 3, 0, 0, 0, 0, 0, 0, 5])
  expect not clue.allows([0, 7, 0, 0, 0, 0, 0, 0, 0])
  expect not clue.allows([1, 2, 0, 0, 0, 0, 0, 0, 4])
}
