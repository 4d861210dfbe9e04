import ./clue { Clue }
import ./helpers { narrowest_parting }
import ./loading

test "each level deals varied logs of its own kind" {
  (level, order) = (each(Level.all), each(Order.all))
  puzzles = [1, 2, 3, 4, 5].map(number => deal(level, number, order))
  expect Set.of(puzzles.map(puzzle => puzzle.hidden)).size == 5
  expect puzzles.all(puzzle => loading.plug_count(puzzle.hidden) == level.plugs)
  expect puzzles.all(puzzle => (puzzle.clue.lead is none) == (level is :novice | :open))
}

test "every wrong answer parts from a dealt log by two feet or more" {
  set_time_limit(120s)
  dealt = deal(each(Level.all), each(1..=10), each(Order.all))
  expect narrowest_parting(dealt.clue, dealt.hidden) >= 24.0
}

// A save holds only a log's number, so a change to the dealing would swap logs in the middle of
// play.
test "each level's first log stays the same" {
  order = each(Order.all)
  expect deal(:novice, 1, order).hidden == [0, 0, 0, 0, 7, 0, 0, 0, 0]
  expect deal(:amateur, 1, order).hidden == [0, 0, 0, 0, 0, 5, 4, 0, 0]
  expect deal(:open, 1, order).hidden == [0, 6, 0, 7, 0, 0, 0, 0, 0]
  expect deal(:champion, 1, order).hidden == [7, 0, 0, 0, 1, 0, 0, 0, 6]
}

test "Novice deals its 81 loadings once each, and then starts over" {
  logs = List.filled_by(162, i => deal(:novice, i + 1, :new_order).hidden)
  expect logs[..81].sorted() == Clue { plugs: 1 }.loadings().sorted()
  expect logs[81..] == logs[..81]
}

test "each level starts over after its last fair log" {
  set_time_limit(120s)
  (level, count) = each((Level.amateur, 1965), (Level.open, 1375), (Level.champion, 16_870))
  for number in [1, 2, count] {
    expect deal(level, number + count, :new_order) == deal(level, number, :new_order)
  }
}

test "the dealer accepts whichever log comes up" (level: Level, number: u32) {
  set_time_limit(120s)
  expect deal(level, Int(number) + 1, :new_order).clue.plugs == level.plugs
}
