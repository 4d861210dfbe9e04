// How logs were dealt before there was a deck. Each was drawn by itself, and so some repeated. Only
// an old save's log in play needs this, and any change would swap that log.
import random
import ./clue { Clue }
import ./level { Level }
import ./puzzle { Puzzle }

pub fn draw(level: Level, number: Int) -> Puzzle {
  var rng = random.stream(number, Int(level))
  clue = Clue { plugs: level.plugs, lead: rng.choice(level.totals) }
  var proposals = clue.loadings()
  rng.shuffle(edit proposals)
  puzzle.first_fair(clue, proposals) else panic("every level's clues allow a fair loading")
}
