// Offers the dealer every loading that a level's clue allows, and checks that it accepts the same
// ones as ever. A log is the first fair loading in a shuffle, so if one were gained or lost, some
// later log would be swapped in the middle of play. It takes a few minutes:
//
//     stet build slow/fair_logs.stet && tmp/fair_logs
import codec
import parallel
import sha256
import /site/src/clue { Clue }
import /site/src/puzzle { Level }

// How many loadings are fair, and a digest of them in order.
table pinned(level: Level) -> Str {
  :novice   => "81 6bb8acd0e054b1b9"
  :amateur  => "1965 177c3aec25d6a362"
  :open     => "1375 666f3ef037cfc021"
  :champion => "16870 90cd559c33a9a717"
}

fn fair_logs(level: Level) -> Text {
  leads: List<Int?> = if level.totals.is_empty() {
    [none]
  } else {
    level.totals.map(it => some(it))
  }

  var fair = List<Text>()
  for lead in leads {
    clue = Clue { plugs: level.plugs, lead }
    for found in parallel.map(clue.loadings(), hidden => puzzle.first_fair(clue, [hidden])) {
      if found is some(dealt) { fair.push(dealt.hidden.map(pounds => "{pounds}").join("")) }
    }
  }

  "{fair.size} {codec.hex(sha256.sha256(fair.join(" "))).first_bytes(16)}"
}

fn main() -> u8 {
  var status: u8 = 0
  for level in Level.all {
    found = fair_logs(level)
    if found == pinned(level) {
      Console.print("{level.title} is unchanged.")
    } else {
      Console.print("{level.title} has changed from {pinned(level)} to {found}.")
      status = 1
    }
  }

  status
}
