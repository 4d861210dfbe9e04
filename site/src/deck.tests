import sha256

// These were pinned before there was a list, and slow/fair_logs.stet holds the dealer to the same.
table pinned_fair_logs(level: Level) -> Str {
  :novice   => "81 6bb8acd0e054b1b9"
  :amateur  => "1965 177c3aec25d6a362"
  :open     => "1375 666f3ef037cfc021"
  :champion => "16870 90cd559c33a9a717"
}

// This works out each clue's loadings just once.
fn spelled(level: Level, cards: [Card]) -> List<Text> {
  loadings = Map.of(level.clues(), clue => (clue, clue.loadings()))
  cards.map(card => {
    allowed = loadings.get(card.clue) else panic("a card has one of its level's clues")
    allowed[card.place].map(pounds => "{pounds}").join("")
  })
}

fn digest(logs: [Text]) -> Text {
  "{logs.size} {codec.hex(sha256.sha256(logs.join(" "))).first_bytes(16)}"
}

test "the list has all of a level's fair logs, and no others" {
  level = each(Level.all)
  expect digest(spelled(level, fair_cards(level))) == pinned_fair_logs(level)
}

test "a line reads back, with its first loading in the lowest bit" {
  verdicts = [true, false, true, false, false, false, false, false, true]
  line = line_for(Clue { plugs: 2, lead: 7 }, verdicts)
  expect read_line(line.trim()) == ("2-plug-7-lb", [5, 1])
}

test "a level's deck has each of its fair logs once" {
  level = each(Level.all)
  logs = spelled(level, shuffled(level))
  expect logs.sorted() == spelled(level, fair_cards(level)).sorted()
  expect Set.of(logs).size == logs.size
}

table pinned_order(level: Level) -> Str {
  :novice   => "81 488b9ba03977c7a3"
  :amateur  => "1965 0e744ce67fb85b1d"
  :open     => "1375 7e3f9a638374fc25"
  :champion => "16870 976bea8760a4a3fe"
}

// A save holds only a log's number, so if this fails, players' logs would be swapped.
test "the whole order stays the same" {
  level = each(Level.all)
  expect digest(spelled(level, shuffled(level))) == pinned_order(level)
}

// Stepping through the list by any fixed stride would give one step every time.
test "no step from one log to the next is common" {
  level = each(Level.all)
  (listed, cards) = (fair_cards(level), shuffled(level))
  ranks = Map.of(List.filled_by(listed.size, i => i), i => (listed[i], i))
  places = cards.map(card => ranks.get(card) else panic("every card is listed"))
  var steps = Map<Int, Int>()
  for i in 1..places.size {
    steps.get_or_insert((places[i] - places[i - 1]).floor_mod(places.size), 0) += 1
  }

  expect steps.all((_, times) => times < 10)
}
