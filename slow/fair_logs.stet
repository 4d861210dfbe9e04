// Offers the dealer every loading that a level's clue allows, and checks that it accepts the same
// ones as ever. If one were gained or lost, logs would be swapped in the middle of play. It takes a
// few minutes:
//
//     stet build slow/fair_logs.stet && tmp/fair_logs
//
// With --write, it also saves what it found in site/src/fair_logs.txt, which the page deals from.
import codec
import io
import parallel
import sha256
import /site/src/deck
import /site/src/level { Level }
import /site/src/puzzle

// How many loadings are fair, and a digest of them in order.
table pinned(level: Level) -> Str {
  :novice   => "81 6bb8acd0e054b1b9"
  :amateur  => "1965 177c3aec25d6a362"
  :open     => "1375 666f3ef037cfc021"
  :champion => "16870 90cd559c33a9a717"
}

fn fair_logs(level: Level, edit listing: Text) -> Text {
  var fair = List<Text>()
  for clue in level.clues() {
    puzzles = parallel.map(clue.loadings(), hidden => puzzle.first_fair(clue, [hidden]))
    listing.add(deck.line_for(clue, puzzles.map(found => found is not none)))
    for found in puzzles {
      if found is some(dealt) { fair.push(dealt.hidden.map(pounds => "{pounds}").join("")) }
    }
  }

  "{fair.size} {codec.hex(sha256.sha256(fair.join(" "))).first_bytes(16)}"
}

fn main() -> u8 {
  var status: u8 = 0, listing = ""
  for level in Level.all {
    found = fair_logs(level, edit listing)
    if found == pinned(level) {
      Console.print("{level.title} is unchanged.")
    } else {
      Console.print("{level.title} has changed from {pinned(level)} to {found}.")
      status = 1
    }
  }

  if Env.args().any(arg => arg == "--write") { io.save("site/src/fair_logs.txt", listing) }
  status
}
