import ./helpers { narrowest_parting }

test "a loading that swings just like another is never dealt" {
  // Slots 1, 5 and 6 have the same sum, and sum of squares, as slots 2, 3 and 7.
  one: Loading = [5, 0, 0, 0, 5, 5, 0, 0, 0]
  double: Loading = [0, 5, 5, 0, 0, 0, 5, 0, 0]
  expect Peg.all.all(peg => caber.time(one, peg) == caber.time(double, peg))
  expect first_fair(Clue { plugs: 3, lead: 15 }, [one, double]) is none
}

test "the dealer passes over unfair and disallowed loadings" {
  unfair: Loading = [5, 0, 0, 0, 5, 5, 0, 0, 0]
  too_light: Loading = [1, 1, 1, 0, 0, 0, 0, 0, 0]
  fair: Loading = [9, 5, 1, 0, 0, 0, 0, 0, 0]
  expect first_fair(Clue { plugs: 3, lead: 15 }, [unfair, too_light, fair])?.hidden == fair
}

test "a log isn't dealt if a wrong answer would tumble within inches of it" {
  clue = Clue { plugs: 2 }
  hidden: Loading = [2, 7, 0, 0, 0, 0, 0, 0, 0]
  expect clue.loadings().all(other => other == hidden or are_told_apart(hidden, other))
  expect narrowest_parting(clue, hidden) < 6.0
  expect first_fair(clue, [hidden]) is none
}

// The least change to the toss would move one of these across the line, and so swap some log.
test "the closest calls are dealt if they part by two feet, and not if they fall just short" {
  calls: List<(Clue, Loading, F64)> = [
    (Clue { plugs: 2 }, [0, 0, 0, 0, 0, 0, 0, 1, 2], 23.963),
    (Clue { plugs: 2 }, [0, 3, 0, 0, 0, 0, 0, 0, 8], 24.087),
    (Clue { plugs: 3, lead: 12 }, [2, 0, 0, 0, 2, 0, 0, 0, 8], 23.998),
    (Clue { plugs: 3, lead: 20 }, [0, 0, 0, 0, 0, 7, 8, 5, 0], 24.032),
  ]

  (clue, hidden, inches) = each(calls)
  expect narrowest_parting(clue, hidden).is_near(inches, 0.001)
  expect (first_fair(clue, [hidden]) is not none) == (inches >= 24.0)
}
