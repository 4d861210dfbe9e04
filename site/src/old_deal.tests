import codec
import sha256
import ./dealer
import ./helpers { narrowest_parting }

test "every clue that a level can give has a fair loading, so dealing can't fail" {
  level = each(Level.all)
  for clue in level.clues() { expect puzzle.first_fair(clue, clue.loadings()) is not none }
}

fn digest_of_logs(level: Level, numbers: [Int]) -> Text {
  logs = numbers.map(number => {
    dealt = dealer.deal(level, number, :old_order)
    "{dealt.clue.lead else 0}:{dealt.hidden.map(pounds => "{pounds}").join("")}"
  })

  codec.hex(sha256.sha256(logs.join(" "))).first_bytes(16)
}

table pinned_digest(level: Level) -> Str {
  :novice   => "198122cacb8d99c3"
  :amateur  => "ba294edfc68da9cd"
  :open     => "2204554f26e0a1ad"
  :champion => "2ab291dc073b8bef"
}

// If this fails, players' logs would be swapped. slow/fair_logs.stet looks beyond these.
test "the old order's first hundred logs stay the same, and so do some far ones" {
  set_time_limit(240s)
  level = each(Level.all)
  numbers = List.filled_by(100, i => i + 1) + [126, 256, 257, 1000, 65_537, 1_000_000]
  expect digest_of_logs(level, numbers) == pinned_digest(level)
}

test "the old Open log 92 and Champion log 126 part from every wrong answer, with little to spare" {
  dealt = each(dealer.deal(:open, 92, :old_order), dealer.deal(:champion, 126, :old_order))
  expect 24.0 <= narrowest_parting(dealt.clue, dealt.hidden) < 24.4
}
