import ./caber

test "the clue gives the number of plugs, and their weight if there's more than one" {
  expect doctor([0, 0, 0, 0, 0, 9, 0, 0, 0]).clue == Clue { plugs: 1 }
  expect doctor([4, 0, 0, 0, 8, 0, 0, 0, 0]).clue == Clue { plugs: 2, lead: 12 }
  expect doctor([5, 6, 0, 0, 0, 7, 0, 0, 0]).clue == Clue { plugs: 3, lead: 18 }
}

test "a twin can be sent with a weight that no level deals" {
  twins: List<Loading> = [[1, 0, 0, 0, 0, 0, 0, 0, 1], [9, 9, 9, 0, 0, 0, 0, 0, 0]]
  twin = each(twins)
  expect doctor(twin).hidden == twin
}

test "a twin with no plugs, or more than three, can't be sent" {
  twins: List<Loading> = [loading.bare(), [1, 2, 3, 4, 0, 0, 0, 0, 0], [9, 9, 9, 9, 9, 9, 9, 9, 9]]
  expect doctor(each(twins)) fails Refusal.wrong_number_of_plugs
}

test "a twin that swings just like another loading can't be sent" {
  twin: Loading = [5, 0, 0, 0, 5, 5, 0, 0, 0]
  double: Loading = [2, 5, 0, 0, 0, 8, 0, 0, 0]
  expect caber.body_of(twin) == caber.body_of(double)
  expect doctor(twin) fails Refusal.unfair(:swings_like([2, 5, 0, 0, 0, 8, 0, 0, 0]))
}

test "a twin can be sent if every wrong answer parts from it by two feet, and not if one falls short" {
  // puzzle.tests measures these at 24.032 and 23.998 inches.
  expect doctor([0, 0, 0, 0, 0, 7, 8, 5, 0]).clue == Clue { plugs: 3, lead: 20 }
  expect doctor([2, 0, 0, 0, 2, 0, 0, 0, 8]) fails Refusal.unfair(:tumbles_like_another)
}
