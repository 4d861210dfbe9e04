// Each level's fair logs, and the order that they come in. Finding them takes minutes, so
// slow/fair_logs.stet has listed them ahead of time. The list only proposes, and the dealer still
// checks each log that it deals.
import codec
import random
import ./clue { Clue }
import ./level { Level }
import ./loading { Loading }

// A line has a clue's name, and then in base64 a bit for each of its loadings, set if that's fair.
const listing: Str = embed "fair_logs.txt"
const fair_bits = Map.of(listing.lines(), read_line)

fn read_line(line: Str) -> (Text, List<u8>) {
  (name, some(bits)) = line.cut(' ') else panic("a line has a name and its bits")
  (name, codec.from_base64(bits) else panic("the bits are in base64"))
}

fn name_of(clue: Clue) -> Text {
  if clue.lead is some(lead) { "{clue.plugs}-plug-{lead}-lb" } else { "{clue.plugs}-plug" }
}

// Makes a clue's line, given whether each of its loadings is fair.
pub fn line_for(clue: Clue, verdicts: [Bool]) -> Text {
  var bits = List.filled(verdicts.size.ceil_div(8), u8(0))
  for place, is_fair in verdicts {
    if is_fair { bits[place / 8] |= 1 << (place % 8) }
  }

  "{name_of(clue)} {codec.base64(bits)}\n"
}

// A card names a log by its place among its clue's loadings, so that only that clue's have to be
// worked out.
pub data Card { clue: Clue, place: Int }

pub fn Card.loading(self) -> Loading { @clue.loadings()[@place] }

fn fair_cards(level: Level) -> List<Card> {
  claim every card in result { level.clues().has(card.clue) }
  claim result.all_distinct(card => card)

  var cards = List<Card>()
  clues = level.clues()
  for done, clue in clues {
    invariant every card in cards { clues[..done].has(card.clue) }

    bits = fair_bits.get(name_of(clue)) else panic("every clue is listed")
    for place in 0..bits.size * 8 {
      invariant every card in cards {
        clues[..done].has(card.clue) or (card.clue == clue and card.place < place)
      }

      invariant cards.all_distinct(card => card)

      if (bits[place / 8] >> (place % 8)) & 1 == 1 { cards.push(Card { clue, place }) }
    }
  }

  cards
}

// These were the first logs before there was a deck, so they stay on top of it.
table first_card(level: Level) -> Card {
  :novice   => Card { clue: Clue { plugs: 1 }, place: 42 }
  :amateur  => Card { clue: Clue { plugs: 2, lead: 9 }, place: 143 }
  :open     => Card { clue: Clue { plugs: 2 }, place: 419 }
  :champion => Card { clue: Clue { plugs: 3, lead: 14 }, place: 4466 }
}

// A change to this order would swap logs in the middle of play.
fn shuffled(level: Level) -> List<Card> {
  claim is_permutation(result, fair_cards(level)) and not result.is_empty()
  claim result.all_distinct(card => card)

  var cards = fair_cards(level), rng = random.stream(0, Int(level))
  rng.shuffle(edit cards)
  first = cards.find(first_card(level)) else panic("a level's first log is fair")
  cards.swap(0, first)
  cards
}

// Logs are numbered from 1, and after the last card the deck starts over.
pub fn card(level: Level, number: Int) -> Card {
  claim fair_cards(level).has(result) and level.clues().has(result.clue)

  cards = shuffled(level)
  cards[(number - 1).floor_mod(cards.size)]
}

pub spec fn size(level: Level) -> Int { fair_cards(level).size }

pub proof fn cards_come_round(level: Level, one: Int, other: Int) {
  claim if card(level, one) returns first {
    if card(level, other) returns second {
      (first == second) == ((one - other).floor_mod(size(level)) == 0)
    }
  }
}
