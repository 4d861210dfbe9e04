test "a loading that swings just like another is never dealt" {
  // Slots 1, 5 and 6 have the same sum, and sum of squares, as slots 2, 3 and 7.
  one: Loading = [5, 0, 0, 0, 5, 5, 0, 0, 0]
  double: Loading = [0, 5, 5, 0, 0, 0, 5, 0, 0]
  expect Peg.all.all(peg => caber.time(one, peg) == caber.time(double, peg))
  expect first_fair(Clue { plugs: 3, lead: 15 }, [one, double]) is none
}

test "the dealer passes over unfair and disallowed loadings" {
  unfair: Loading = [5, 0, 0, 0, 5, 5, 0, 0, 0]
  too_light: Loading = [1, 1, 1, 0, 0, 0, 0, 0, 0]
  fair: Loading = [9, 5, 1, 0, 0, 0, 0, 0, 0]
  expect first_fair(Clue { plugs: 3, lead: 15 }, [unfair, too_light, fair])?.hidden == fair
}

test "every clue that a level can give has a fair loading, so dealing can't fail" {
  level = each(Level.all)
  leads: List<Int?> = if level.totals.is_empty() {
    [none]
  } else {
    level.totals.map(it => some(it))
  }

  for lead in leads {
    clue = Clue { plugs: level.plugs, lead }
    expect first_fair(clue, clue.loadings()) is not none
  }
}

test "each level deals varied logs of its own kind" {
  level = each(Level.all)
  puzzles = [1, 2, 3, 4, 5].map(number => deal(level, number))
  expect Set.of(puzzles.map(puzzle => puzzle.hidden)).size == 5
  expect puzzles.all(puzzle => loading.plug_count(puzzle.hidden) == level.plugs)
  expect puzzles.all(puzzle => (puzzle.clue.lead is none) == (level is :novice | :open))
}
