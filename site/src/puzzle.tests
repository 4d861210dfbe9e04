import codec
import sha256

test "a loading that swings just like another is never dealt" {
  // Slots 1, 5 and 6 have the same sum, and sum of squares, as slots 2, 3 and 7.
  one: Loading = [5, 0, 0, 0, 5, 5, 0, 0, 0]
  double: Loading = [0, 5, 5, 0, 0, 0, 5, 0, 0]
  expect Peg.all.all(peg => caber.time(one, peg) == caber.time(double, peg))
  expect first_fair(Clue { plugs: 3, lead: 15 }, [one, double]) is none
}

test "the dealer passes over unfair and disallowed loadings" {
  unfair: Loading = [5, 0, 0, 0, 5, 5, 0, 0, 0]
  too_light: Loading = [1, 1, 1, 0, 0, 0, 0, 0, 0]
  fair: Loading = [9, 5, 1, 0, 0, 0, 0, 0, 0]
  expect first_fair(Clue { plugs: 3, lead: 15 }, [unfair, too_light, fair])?.hidden == fair
}

test "every clue that a level can give has a fair loading, so dealing can't fail" {
  level = each(Level.all)
  for clue in level.clues() { expect first_fair(clue, clue.loadings()) is not none }
}

test "each level deals varied logs of its own kind" {
  (level, order) = (each(Level.all), each(Order.all))
  puzzles = [1, 2, 3, 4, 5].map(number => deal(level, number, order))
  expect Set.of(puzzles.map(puzzle => puzzle.hidden)).size == 5
  expect puzzles.all(puzzle => loading.plug_count(puzzle.hidden) == level.plugs)
  expect puzzles.all(puzzle => (puzzle.clue.lead is none) == (level is :novice | :open))
}

// This follows every rival through every frame, as the page would draw it.
fn narrowest_parting(clue: Clue, hidden: Loading) -> F64 {
  heave = toss.perfect_heave(caber.body_of(hidden))
  own = toss.flight(caber.body_of(hidden), heave)
  rivals = clue.loadings().filter(other => other != hidden)
  gaps = rivals.map(rival => toss.widest_gap(own, toss.flight(caber.body_of(rival), heave)))
  gaps.min() else panic("a clue allows more than one loading")
}

test "every wrong answer parts from a dealt log by two feet or more" {
  set_time_limit(120s)
  dealt = deal(each(Level.all), each(1..=10), each(Order.all))
  expect narrowest_parting(dealt.clue, dealt.hidden) >= 24.0
}

test "a log isn't dealt if a wrong answer would tumble within inches of it" {
  clue = Clue { plugs: 2 }
  hidden: Loading = [2, 7, 0, 0, 0, 0, 0, 0, 0]
  expect clue.loadings().all(other => other == hidden or are_told_apart(hidden, other))
  expect narrowest_parting(clue, hidden) < 6.0
  expect first_fair(clue, [hidden]) is none
}

// The least change to the toss would move one of these across the line, and so swap some log.
test "the closest calls are dealt if they part by two feet, and not if they fall just short" {
  calls: List<(Clue, Loading, F64)> = [
    (Clue { plugs: 2 }, [0, 0, 0, 0, 0, 0, 0, 1, 2], 23.963),
    (Clue { plugs: 2 }, [0, 3, 0, 0, 0, 0, 0, 0, 8], 24.087),
    (Clue { plugs: 3, lead: 12 }, [2, 0, 0, 0, 2, 0, 0, 0, 8], 23.998),
    (Clue { plugs: 3, lead: 20 }, [0, 0, 0, 0, 0, 7, 8, 5, 0], 24.032),
  ]

  (clue, hidden, inches) = each(calls)
  expect narrowest_parting(clue, hidden).is_near(inches, 0.001)
  expect (first_fair(clue, [hidden]) is not none) == (inches >= 24.0)
}

test "the old Open log 92 and Champion log 126 part from every wrong answer, with little to spare" {
  dealt = each(deal(:open, 92, :old_order), deal(:champion, 126, :old_order))
  expect 24.0 <= narrowest_parting(dealt.clue, dealt.hidden) < 24.4
}

// A save holds only a log's number, so a change to the dealing would swap logs in the middle of
// play.
test "each level's first log stays the same" {
  order = each(Order.all)
  expect deal(:novice, 1, order).hidden == [0, 0, 0, 0, 7, 0, 0, 0, 0]
  expect deal(:amateur, 1, order).hidden == [0, 0, 0, 0, 0, 5, 4, 0, 0]
  expect deal(:open, 1, order).hidden == [0, 6, 0, 7, 0, 0, 0, 0, 0]
  expect deal(:champion, 1, order).hidden == [7, 0, 0, 0, 1, 0, 0, 0, 6]
}

fn digest_of_logs(level: Level, numbers: [Int]) -> Text {
  logs = numbers.map(number => {
    dealt = deal(level, number, :old_order)
    "{dealt.clue.lead else 0}:{dealt.hidden.map(pounds => "{pounds}").join("")}"
  })

  codec.hex(sha256.sha256(logs.join(" "))).first_bytes(16)
}

table pinned_digest(level: Level) -> Str {
  :novice   => "198122cacb8d99c3"
  :amateur  => "ba294edfc68da9cd"
  :open     => "2204554f26e0a1ad"
  :champion => "2ab291dc073b8bef"
}

// If this fails, players' logs would be swapped. slow/fair_logs.stet looks beyond these.
test "the old order's first hundred logs stay the same, and so do some far ones" {
  set_time_limit(240s)
  level = each(Level.all)
  numbers = List.filled_by(100, i => i + 1) + [126, 256, 257, 1000, 65_537, 1_000_000]
  expect digest_of_logs(level, numbers) == pinned_digest(level)
}

test "Novice deals its 81 loadings once each, and then starts over" {
  logs = List.filled_by(162, i => deal(:novice, i + 1, :new_order).hidden)
  expect logs[..81].sorted() == Clue { plugs: 1 }.loadings().sorted()
  expect logs[81..] == logs[..81]
}

test "each level starts over after its last fair log" {
  set_time_limit(120s)
  (level, count) = each((Level.amateur, 1965), (Level.open, 1375), (Level.champion, 16_870))
  for number in [1, 2, count] {
    expect deal(level, number + count, :new_order) == deal(level, number, :new_order)
  }
}

test "the dealer accepts whichever log comes up" (level: Level, number: u32) {
  set_time_limit(120s)
  expect deal(level, Int(number) + 1, :new_order).clue.plugs == level.plugs
}
