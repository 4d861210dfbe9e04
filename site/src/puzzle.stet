// Dealing a log. The dealer is offered loadings, and uses one only if its pegs tell it apart from
// every other loading that its clue allows, and its toss would show each of them up.
import json { Json }
import random
import ./caber { Peg }
import ./clue { Clue }
import ./deck
import ./loading { Loading }
import ./toss

// Two times are told apart if they differ by this many milliseconds, which is easy to see on a
// stopwatch that shows thousandths.
const clear_difference = 10

// A level's clue gives one of its `totals` as the weight of the lead, or keeps that secret if it
// has none.
pub table Level | title: Str | plugs: Int | totals: [Int] {
  novice        | "Novice"   | 1          | []
  amateur       | "Amateur"  | 2          | [7, 8, 9, 10, 11, 12, 13, 14, 15]
  open          | "Open"     | 2          | []
  champion      | "Champion" | 3          | [12, 13, 14, 15, 16, 17, 18, 19, 20, 21]
}

pub Level is Json

pub fn Level.next(self) -> Level? { Level.all.get(Int(self) + 1) }

pub fn Level.clues(self) -> List<Clue> {
  claim every clue in result {
    clue.plugs == @plugs
      and if clue.lead is some(lead) { @totals.has(lead) } else { @totals.is_empty() }
  }

  claim result.all_distinct(clue => clue)

  if @totals.is_empty() { return [Clue { plugs: @plugs }] }
  @totals.map(lead => Clue { plugs: @plugs, lead })
}

pub type Puzzle { pub readonly clue: Clue, pub readonly hidden: Loading }
  claim @clue.allows(@hidden)
  // Every other allowed loading is at least a hundredth of a second out, from some peg.
  claim every other: Loading {
    if @clue.allows(other) and other != @hidden {
      any peg in Peg.all {
        (caber.time(@hidden, peg) - caber.time(other, peg)).abs() >= 10
      }
    }
  }
  // And if it were tossed, it would be seen to part ways.
  claim every other: Loading {
    if @clue.allows(other) and other != @hidden {
      toss.part_ways(caber.body_of(@hidden), caber.body_of(other))
    }
  }

pub spec fn differ_clearly(one: Loading, other: Loading) -> Bool {
  opaque

  any peg in Peg.all { (caber.time(one, peg) - caber.time(other, peg)).abs() >= 10 }
}

pub spec fn is_fair(clue: Clue, hidden: Loading) -> Bool {
  clue.allows(hidden) and every other: Loading {
    if clue.allows(other) and other != hidden {
      differ_clearly(hidden, other) and toss.part_ways(caber.body_of(hidden), caber.body_of(other))
    }
  }
}

fn are_told_apart(one: Loading, other: Loading) -> Bool {
  claim result == differ_clearly(one, other)

  Peg.all.any(peg => (caber.time(one, peg) - caber.time(other, peg)).abs() >= clear_difference)
}

// Another loading that the clue allows, and that no peg tells from this one.
pub fn lookalike(clue: Clue, hidden: Loading) -> Loading? {
  claim if result is some(other) {
    clue.allows(other) and other != hidden and not differ_clearly(hidden, other)
  } else {
    every other: Loading {
      if clue.allows(other) and other != hidden { differ_clearly(hidden, other) }
    }
  }

  clue.loadings().first_where(other => other != hidden and not are_told_apart(hidden, other))
}

// Makes a puzzle of the first of the proposals that's fair.
pub fn first_fair(clue: Clue, proposals: [Loading]) -> Puzzle? {
  claim if result is some(puzzle) { puzzle.clue == clue and proposals.has(puzzle.hidden) }
  claim (result is none) == every proposal in proposals { not is_fair(clue, proposal) }
  claim if result is some(puzzle) {
    every i, proposal in proposals {
      if is_fair(clue, proposal) { proposals[..=i].has(puzzle.hidden) }
    }
  }

  allowed = clue.loadings()
  hidden = try proposals.first_where(proposal => passes_checks(clue, allowed, proposal))
  Puzzle { clue, hidden }
}

fn passes_checks(clue: Clue, allowed: [Loading], hidden: Loading) -> Bool {
  proved require every other: Loading { allowed.has(other) == clue.allows(other) }
  claim result == is_fair(clue, hidden)

  if not clue.allows(hidden) { return false }
  if not allowed.all(other => other == hidden or are_told_apart(hidden, other)) { return false }
  toss_shows_up(hidden, allowed.filter(other => other != hidden))
}

fn toss_shows_up(hidden: Loading, others: [Loading]) -> Bool {
  claim result
    == every other in others { toss.part_ways(caber.body_of(hidden), caber.body_of(other)) }

  toss.parts_from_all(caber.body_of(hidden), others.map(caber.body_of))
}

// The new order goes through a level's deck. The old one drew each log by itself, and so repeated
// some. It's kept for the logs that were in play when the order changed.
pub type Order = old_order | new_order

pub Order is Json

// In each order, a level and a number always give the same log, so friends can compare notes.
pub fn deal(level: Level, number: Int, order: Order) -> Puzzle {
  claim result.clue.plugs == level.plugs and level.plugs > 0
  claim if result.clue.lead is some(lead) {
    level.totals.has(lead)
  } else {
    level.totals.is_empty()
  }

  match order {
    :old_order => draw_at_random(level, number)
    :new_order => take_from_deck(level, number)
  }
}

fn take_from_deck(level: Level, number: Int) -> Puzzle {
  claim result.clue == deck.card(level, number).clue
  claim result.hidden == deck.card(level, number).loading()

  card = deck.card(level, number)
  first_fair(card.clue, [card.loading()]) else panic("only fair logs are listed")
}

fn draw_at_random(level: Level, number: Int) -> Puzzle {
  var rng = random.stream(number, Int(level))
  clue = Clue { plugs: level.plugs, lead: rng.choice(level.totals) }
  var proposals = clue.loadings()
  rng.shuffle(edit proposals)
  first_fair(clue, proposals) else panic("every level's clues allow a fair loading")
}

// No log comes round again until every other in its level's deck has been dealt, and then it does.
pub proof fn no_log_repeats_early(level: Level, one: Int, other: Int) {
  claim if deal(level, one, :new_order) returns first {
    if deal(level, other, :new_order) returns second {
      (first.hidden == second.hidden) == ((one - other).floor_mod(deck.size(level)) == 0)
    }
  }

  deck.cards_come_round(level, one, other)
}

// A log with its place in its level, so that nothing can be played or scored against the wrong one.
pub type Deal {
  pub readonly level: Level,
  pub readonly number: Int,
  pub readonly order: Order,
  pub readonly puzzle: Puzzle,
}
  claim identical(@puzzle, deal(@level, @number, @order))

pub fn Deal.new(level: Level, number: Int, order: Order) -> Deal {
  claim result.level == level and result.number == number and result.order == order

  Deal { level, number, order, puzzle: deal(level, number, order) }
}
