// Gives the log that has some number in a level.
import json { Json }
import ./deck
import ./level { Level }
import ./old_deal
import ./puzzle { Puzzle }

// The new order goes through a level's deck. The old one is kept for the logs that were in play
// when the order changed. Saves hold these two names.
pub type Order = old_order | new_order

pub Order is Json

// In each order, a level and a number always give the same log, so friends can compare notes.
pub fn deal(level: Level, number: Int, order: Order) -> Puzzle {
  claim result.clue.plugs == level.plugs and level.plugs > 0
  claim if result.clue.lead is some(lead) {
    level.totals.has(lead)
  } else {
    level.totals.is_empty()
  }

  match order {
    :old_order => old_deal.draw(level, number)
    :new_order => take_from_deck(level, number)
  }
}

fn take_from_deck(level: Level, number: Int) -> Puzzle {
  claim result.clue == deck.card(level, number).clue
  claim result.hidden == deck.card(level, number).loading()

  card = deck.card(level, number)
  puzzle.first_fair(card.clue, [card.loading()]) else panic("only fair logs are listed")
}

// No log comes round again until every other in its level's deck has been dealt, and then it does.
pub proof fn no_log_repeats_early(level: Level, one: Int, other: Int) {
  claim if deal(level, one, :new_order) returns first {
    if deal(level, other, :new_order) returns second {
      (first.hidden == second.hidden) == ((one - other).floor_mod(deck.size(level)) == 0)
    }
  }

  deck.cards_come_round(level, one, other)
}

// A log with its place in its level, so that nothing can be played or scored against the wrong one.
pub type Deal {
  pub readonly level: Level,
  pub readonly number: Int,
  pub readonly order: Order,
  pub readonly puzzle: Puzzle,
}
  claim identical(@puzzle, deal(@level, @number, @order))

pub fn Deal.new(level: Level, number: Int, order: Order) -> Deal {
  claim result.level == level and result.number == number and result.order == order

  Deal { level, number, order, puzzle: deal(level, number, order) }
}
